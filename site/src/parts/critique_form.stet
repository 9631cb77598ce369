import ../desk
import ../rules/critiques { Aspect, Mark }
import ../rules/entries { Entry, EntryNumber }

// The judge's marks and comments. Each is saved as it's entered, so none is lost if the queue moves
// on.
pub view CritiqueForm(entry: Entry) {
  <div class="critique">
    for aspect in Aspect.all {
      <div class="aspect">
        {aspect.label}
        <div class="segmented" role="group" aria-label={aspect.label}>
          for mark in Mark.all {
            <button
              type="button"
              class="small"
              aria-label="{aspect.label}: {mark.label}"
              aria-pressed={entry.critique.marks.get(aspect) == mark}
              on.click={toggle(entry.number, aspect, mark)}
            >
              {mark.label}
            </button>
          }
        </div>
      </div>
    }
    <label>
      "Judge's comments"
      <textarea
        key={entry.number}
        value={entry.critique.comment}
        on.input={write(entry.number, value)}
      ></textarea>
    </label>
  </div>
}

fn toggle(number: EntryNumber, aspect: Aspect, mark: Mark) {
  desk.change("No. {number}: {aspect.label} mark", show => {
    var entry = show.entry(number)
    entry.critique.toggle(aspect, mark)
    show.put_entry(entry)
  })
}

fn write(number: EntryNumber, comment: Str) {
  desk.change("No. {number}: Comments", show => {
    var entry = show.entry(number)
    entry.critique.comment = comment
    show.put_entry(entry)
  }, merges: true)
}
