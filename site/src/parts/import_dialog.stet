import uploads { FileButton }
import widgets/dialog { AlertDialog }
import ../desk
import ../rules/spreadsheets { unread_columns, with_entries_from }

const example =
  "Title,Maker,Class,Conditions\nOhio Star,Ann Lee,Bed Quilts,Hand quilted; First-time maker"

type Reading = blank | good(words: Text, unread: List<Text>) | bad(Text)

// New classes and conditions are named, since one may be a misspelling of another.
fn try_reading(sheet: Str) -> Reading {
  if sheet.is_blank() { return :blank }
  (trial, unread) = (with_entries_from(desk.show, sheet), unread_columns(sheet)) catch refusal {
    return :bad(refusal.sentence())
  }

  count = trial.entries.size - desk.show.entries.size
  if count == 0 { return :bad("There are no entries below the headings.") }

  classes = trial.schedule.classes.values()[desk.schedule.classes.size..].map(class => class.name)
  conditions = trial.schedule.conditions.values()[desk.schedule.conditions.size..].join(", ")
  var words = "This adds {count.with_noun("entry", "entries")}."
  if not classes.is_empty() { words += " New classes: {classes.join(", ")}." }
  if not conditions.is_empty() { words += " New conditions: {conditions}." }
  :good(words, unread)
}

pub view ImportDialog(on.close) {
  var sheet = ""
  var is_file_unreadable = false
  live reading = try_reading(@sheet)

  action read_file(file: File) {
    restart if running

    text = await Files.read_text(file)
    @is_file_unreadable = text is none
    @sheet = text else ""
  }

  fn accept() {
    text = copy @sheet
    if desk.change("Imported entries", show => show = with_entries_from(copy show, text)) {
      on.close()
    }
  }

  <AlertDialog class="roomy" aria-label="Import entries" on.close={on.close()}>
    <h2>"Import entries"</h2>
    <form on.submit={accept()}>
      <p class="muted">
        "The first row names the columns. Title, Maker and Class are needed, and you can add Number and Conditions."
      </p>
      <label>
        "Paste rows from a spreadsheet"
        <textarea placeholder={example} value={edit @sheet}></textarea>
      </label>
      match @reading {
        :blank => if @is_file_unreadable {
          <p class="alert danger" role="alert">
            "That file can't be read. Save it as “CSV UTF-8”, or paste its rows."
          </p>
        }
        :good(words, unread) => {
          <p class="alert success" role="status">{words}</p>
          if not unread.is_empty() {
            <p class="alert warning" role="alert">
              "These columns won't be read: {unread.join(", ")}."
            </p>
          }
        }
        :bad(problem) => <p class="alert danger" role="alert">{problem}</p>
      }
      <footer>
        <FileButton
          accept=".csv,.tsv,.txt"
          multiple={false}
          on.files={for file in value { read_file(file) }}
        >
          "Choose a CSV file"
        </FileButton>
        <button type="button" on.click={on.close()}>"Cancel"</button>
        <button class="primary" disabled={@reading is not :good(_, _)}>"Add them"</button>
      </footer>
    </form>
  </AlertDialog>
}
