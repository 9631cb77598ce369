import text_search
import widgets/combobox { Combobox }
import widgets/dialog { AlertDialog }
import widgets/toasts
import ../art/looks { Look, look_for }
import ../desk
import ../rules/entries { Details, Entry, EntryNumber }
import ../rules/ribbons { ClassId }
import ./condition_picker { ConditionPicker }
import ./look_picker { LookPicker }

// The form stays open after each entry, since they come in a pile.
pub view AddEntries(on.close) {
  var number = EntryNumber.of(desk.show.next_number())
  var class = Int(desk.schedule.classes.keys().first() else ClassId(0))
  var details = blank_details()
  var problem = ""

  fn add() {
    tag = @number else return
    entry = Entry(tag, ClassId(@class), @details)
    desk.try_change("Entered No. {tag}", show => show.add_entry(entry)) catch unsaved {
      @problem = unsaved.reason
      return
    }

    toasts.show("Entered {entry.label()}", kind: :success)
    (@number, @details, @problem) = (EntryNumber.of(entry.number + 1), blank_details(), "")
    Window.focus("entry-title")
  }

  <AlertDialog class="roomy" aria-label="Add entries" on.close={on.close()}>
    <h2>"Add entries"</h2>
    <form on.submit={add()}>
      <DetailFields number={edit @number} details={edit @details}>
        <label>
          "Class"
          <select value={edit @class}>
            for id, offered in desk.schedule.classes key id {
              <option value={Int(id)}>{offered.name}</option>
            }
          </select>
        </label>
      </DetailFields>
      if not @problem.is_empty() { <p class="alert danger" role="alert">{@problem}</p> }
      <footer>
        <button type="button" on.click={on.close()}>"Close"</button>
        <button class="primary" disabled={@number is none or not @details.is_complete()}>
          "Add this entry"
        </button>
      </footer>
    </form>
  </AlertDialog>
}

fn blank_details() -> Details { Details { look: look_for(desk.show.entries.size) } }

// The children go beside the number.
pub view DetailFields(edit number: EntryNumber?, edit details: Details, children: view()) {
  // Offering the names that are known keeps one maker from being spelled as two.
  live makers = desk.show.makers()
    .map(maker => maker.name)
    .filter(name => text_search.contains(name, @details.maker))

  <div class="details">
    <div class="stack">
      <label>
        "Title" <input id="entry-title" autofocus autocomplete="off" value={edit @details.title}/>
      </label>
      <div class="stack tight">
        <label for="entry-maker">"Maker"</label>
        <Combobox
          id="entry-maker"
          text={@details.maker}
          options={@makers}
          on.input={@details.maker = value}
          on.pick={@details.maker = value}
        >
          view row(name) { {name} }
        </Combobox>
      </div>
      <div class="pair">
        <label>"Number" <input inputmode="numeric" value={edit @number}/></label>
        children()
      </div>
      <ConditionPicker label="Conditions it meets" chosen={edit @details.conditions}/>
    </div>
    <LookPicker look={edit @details.look}/>
  </div>
}
