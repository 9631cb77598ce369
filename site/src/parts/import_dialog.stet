import uploads { FileButton }
import widgets/dialog { AlertDialog }
import ../desk
import ../rules/already_entered { LeftOut }
import ../rules/entries { Entry }
import ../rules/importing { Import, import_sheet, with_entries_from }
import ../rules/near_names { NearGroup, near_groups_since }
import ../rules/schedules { Schedule }
import ./near_warning { NearWarning }

const example =
  "Title,Maker,Class,Conditions\nOhio Star,Ann Lee,Bed Quilts,Hand quilted; First-time maker"

data Preview {
  words: Text,
  can_add: Bool,
  unread: List<Text>,
  left_out: List<LeftOut>,
  near_names: List<NearGroup>,
}

type Reading = blank | good(Preview) | bad(Text)

fn try_reading(sheet: Str) -> Reading {
  if sheet.is_blank() { return :blank }
  outcome = import_sheet(desk.show, sheet) catch refusal { return :bad(refusal.sentence()) }
  Import { show: trial, left_out, unread_columns: unread } = outcome
  count = trial.entries.size - desk.show.entries.size
  if count == 0 and left_out.is_empty() { return :bad("There are no entries below the headings.") }

  near_names = near_groups_since(desk.show, trial)
  words = summary(count, desk.schedule, trial.schedule)
  :good(Preview { words, can_add: count > 0, unread, left_out, near_names })
}

// New classes and conditions are named, since one may be a misspelling of another.
fn summary(count: Int, before: Schedule, after: Schedule) -> Text {
  if count == 0 {
    return "Every row is already entered, so there's nothing to add."
  }

  classes =
    after.classes.filter((id, _) => not before.classes.has(id)).map((_, class) => class.name)
  conditions = after.conditions.filter((id, _) => not before.conditions.has(id)).values()
  var words = "This adds {count.with_noun("entry", "entries")}."
  if not classes.is_empty() { words += " New classes: {classes.join(", ")}." }
  if not conditions.is_empty() { words += " New conditions: {conditions.join(", ")}." }
  words
}

pub view ImportDialog(on.close) {
  var sheet = ""
  var is_file_unreadable = false
  live reading = try_reading(@sheet)

  action read_file(file: File) {
    restart if running

    text = await Files.read_text(file)
    @is_file_unreadable = text is none
    @sheet = text else ""
  }

  fn accept() {
    text = copy @sheet
    if desk.change("Imported entries", show => show = with_entries_from(copy show, text)) {
      on.close()
    }
  }

  <AlertDialog class="roomy" aria-label="Import entries" on.close={on.close()}>
    <h2>"Import entries"</h2>
    <form on.submit={accept()}>
      <p class="muted">
        "The first row names the columns. Title, Maker and Class are needed, and you can add Number and Conditions."
      </p>
      <label>
        "Paste rows from a spreadsheet"
        <textarea placeholder={example} value={edit @sheet}></textarea>
      </label>
      match @reading {
        :blank => if @is_file_unreadable {
          <p class="alert danger" role="alert">
            "That file can't be read. Save it as “CSV UTF-8”, or paste its rows."
          </p>
        }
        :good(preview) => <Findings preview={preview}/>
        :bad(problem) => <p class="alert danger" role="alert">{problem}</p>
      }
      <footer>
        <FileButton
          accept=".csv,.tsv,.txt"
          multiple={false}
          on.files={for file in value { read_file(file) }}
        >
          "Choose a CSV file"
        </FileButton>
        <button type="button" on.click={on.close()}>"Cancel"</button>
        <button class="primary" disabled={not (@reading is :good(preview) and preview.can_add)}>
          "Add them"
        </button>
      </footer>
    </form>
  </AlertDialog>
}

view Findings(preview: Preview) {
  differing = preview.left_out.filter(left => left.differs())
  agreeing = preview.left_out.filter(left => not left.differs())

  <div class="stack tight findings">
    <p class="alert" class.success={preview.can_add} role="status">{preview.words}</p>
    if not preview.unread.is_empty() {
      <p class="alert warning" role="alert">
        "These columns won't be read: {preview.unread.join(", ")}."
      </p>
    }
    <NearWarning groups={preview.near_names}/>
    if not differing.is_empty() { <DifferingRows rows={differing}/> }
    if not agreeing.is_empty() {
      <ul class="alert left-out" aria-label="Rows that are left out" tabindex="0">
        for left in agreeing {
          entry = desk.show.entries.get(left.number) else continue
          <li>"Row {left.row} is left out. It's already entered as {entry.label()}."</li>
        }
      </ul>
    }
  </div>
}

view DifferingRows(rows: [LeftOut]) {
  <div class="alert warning differing" role="status">
    <p>
      "These rows are already entered, so they're left out, but they differ from their entries. "
      "If a row is right, change its entry in Entries."
    </p>
    <ul aria-label="Rows that differ from their entries" tabindex="0">
      for left in rows {
        entry = desk.show.entries.get(left.number) else continue
        <li>"Row {left.row}, {entry.title}, has {differences(left, entry)}."</li>
      }
    </ul>
  </div>
}

fn differences(left: LeftOut, entry: Entry) -> Text {
  var parts = List<Text>()
  if left.class is some(class) {
    said = if class.is_empty() { "no class" } else { class }
    parts.push("{said} where No. {entry.number} is in {desk.schedule.class_name(entry.class)}")
  }

  if left.conditions is some(names) {
    entered = desk.schedule.condition_names(entry.conditions)
    parts.push("{quoted(names)} where No. {entry.number} has {quoted(entered)}")
  }

  parts.join(", and ")
}

fn quoted(conditions: [Text]) -> Text {
  if conditions.is_empty() { "no conditions" } else { "“{conditions.join("; ")}”" }
}
