import ../desk
import ../rules/critiques { Aspect, Critique, Mark }
import ../rules/entries { Entry, EntryNumber }
import ../rules/judging { set_critique }
import ../typing

// The judge's marks and comments. Each is saved as it's entered, so none is lost if the queue moves
// on.
pub view CritiqueForm(entry: Entry) {
  <div class="critique">
    for aspect in Aspect.all {
      <div class="aspect">
        {aspect.label}
        <div class="segmented" role="group" aria-label={aspect.label}>
          for mark in Mark.all {
            <button
              type="button"
              class="small"
              aria-label="{aspect.label}: {mark.label}"
              aria-pressed={entry.critique.marks.get(aspect) == mark}
              on.click={toggle(entry.number, aspect, mark)}
            >
              {mark.label}
            </button>
          }
        </div>
      </div>
    }
    <label>
      "Judge's comments"
      <textarea
        class={typing.comment_box_class}
        key={entry.id()}
        value={entry.critique.comment}
        on.input={write(entry.number, value)}
      ></textarea>
    </label>
  </div>
}

fn toggle(number: EntryNumber, aspect: Aspect, mark: Mark) {
  desk.change("No. {number}: {aspect.label} mark", show => {
    var critique = show.entry(number).critique
    critique.toggle(aspect, mark)
    set_critique(edit show, number, critique)
  })
}

fn write(number: EntryNumber, comment: Str) {
  desk.change("No. {number}: Comments", show => {
    set_critique(edit show, number, Critique { ..show.entry(number).critique, comment })
  }, merges: true)
}
