import text_search
import widgets/combobox { MultiSelect, Option }
import ../desk
import ../rules/ribbons { ConditionId }

const advice = "Pick a condition from the list, or clear the text."

// Text in the field looks like a condition and isn't one, so its `pattern` holds the form back
// until it's blank.
pub view ConditionPicker(label: Str, edit chosen: List<ConditionId>) {
  var search = ""
  live conditions = desk.schedule.conditions

  fn choose(options: [Option]) {
    @chosen = @conditions.keys().filter(id => options.any(option => option.value == "{Int(id)}"))
  }

  <div class="stack tight">
    <label for="conditions">{label}</label>
    <MultiSelect
      id="conditions"
      placeholder="Choose…"
      pattern=" *"
      title={advice}
      chosen={as_options(@conditions.filter((id, _) => @chosen.has(id)))}
      options={as_options(@conditions.filter((_, name) => text_search.contains(name, @search)))}
      no_options="Add more conditions under Setup."
      on.search={@search = value}
      on.change={choose(value)}
    />
    if not @search.is_blank() { <small class="muted">{advice}</small> }
  </div>
}

fn as_options(conditions: Map<ConditionId, Text>) -> List<Option> {
  conditions.map((id, name) => Option { value: "{Int(id)}", label: name })
}
