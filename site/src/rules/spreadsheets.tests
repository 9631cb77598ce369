// Each test imports its sheet, and looks at the entries that the rows became.
import ./fixtures { beds, imported, quilt, show_of, with_comma_condition }
import ./importing { with_entries_from }

test "pasted rows may have inch marks and nicknames" {
  show = imported("Title\tMaker\tClass\n\"Oak\" Again\tMary \"Polly\" Lee\tUnder 36\"")
  expect show.entries[8].title == `"Oak" Again` and show.entries[8].maker.name == `Mary "Polly" Lee`
  expect show.schedule.class_name(show.entries[8].class) == `Under 36"`
}

test "a condition may have a comma in its name, or a line of the cell to itself" {
  var show = show_of([])
  show.set_schedule(with_comma_condition())
  for cell in ["Wool, hand dyed; Hand quilted", "Wool, hand dyed\nHand quilted"] {
    entry =
      with_entries_from(show, "Title,Maker,Class,Conditions\nOak,Ann,Beds,\"{cell}\"").entry(101)
    expect show.schedule.condition_names(entry.conditions) == ["Hand quilted", "Wool, hand dyed"]
  }
}

test "a bad row is given the number that the spreadsheet shows, after blank lines too" {
  expect imported("Title,Maker,Class\n\nOak,Ann,Beds\n\nElm,,Beds") fails Refusal.bad_sheet(
    "Row 5: The maker is missing."
  )
}

test "commas in pasted cells don't pass for the separator" {
  row = "\"Oak\" Again\tLee, Ann\tBeds\t\"Hand quilted\nWool, hand dyed\"\r\n"
  show = imported("Title\tMaker\tClass\tConditions\r\n" + row.repeat(each(1..5)))
  expect show.entries[8].maker.name == "Lee, Ann"
}

test "a title that opens with a quotation mark doesn't swallow the rows below it" {
  sheet = [
    "Title\tMaker\tClass",
    "\"Oak Leaves\tAnn Lee\tBed Quilts",
    "Elm\tBo Ray\tBed Quilts",
    "Star 36\"\tCy Fox\tWall Quilts",
  ].join("\n")
  expect imported(sheet) fails Refusal.bad_sheet(
    "Row 2: A cell runs into the next. Look for a quotation mark that isn't closed."
  )

  show = with_entries_from(show_of([]), sheet.replace("\"Oak", "Oak"))
  expect show.entries.map((_, entry) => entry.title) == ["Oak Leaves", "Elm", `Star 36"`]
}

table Phrase | text: Str {
  plain      | "Ohio Star"
  comma      | "Lee, Ann"
  semicolon  | "Red; White"
  inches     | `Under 36"`
  nickname   | `Mary "Polly" Lee`
  quoted     | `"Oak" Again`
  accents    | "Inés’s"
}

table Gap   | text: Str {
  semicolon | "; "
  line      | "\n"
}

data Line {
  has_number: Bool,
  title: Phrase,
  maker: Phrase,
  class: Phrase,
  is_by_hand: Bool,
  is_wool: Bool,
  gap: Gap,
  follows_a_blank: Bool,
}

type Lines = List<Line> where it.size <= 6

fn Line.conditions(self) -> List<Text> {
  var names = List<Text>()
  if @is_by_hand { names.push("Hand quilted") }
  if @is_wool { names.push("Wool, hand dyed") }
  names
}

// A spreadsheet quotes a copied cell only if it has a line break, and a saved one wherever CSV
// does.
type Form = pasted | commas | semicolons

fn Form.add_row(self, edit sheet: Text, cells: [Text]) {
  match self {
    :pasted => sheet += cells
        .map(cell => if cell.has('\n') { "\"{cell}\"" } else { cell })
        .join("\t")
      + "\r\n"
    :commas => csv.add_exact_row(edit sheet, cells, ',')
    :semicolons => csv.add_exact_row(edit sheet, cells, ';')
  }
}

test "each row of a sheet becomes the entry that it describes" (lines: Lines, form: Form) {
  var show = show_of([quilt(7, beds)]), sheet = ""
  show.set_schedule(with_comma_condition())
  form.add_row(edit sheet, ["Number", "Title", "Maker", "Class", "Conditions"])

  // The numbers count down to 8, which is also the first that's free.
  for at, line in lines {
    if line.follows_a_blank { sheet += "\r\n" }
    form.add_row(edit sheet, [
      if line.has_number { "{7 + lines.size - at}" } else { "" },
      line.title.text,
      line.maker.text,
      line.class.text,
      line.conditions().join(line.gap.text),
    ])
  }

  after = with_entries_from(show, sheet)
  expect after.entries.size == 1 + lines.size
  for at, line in lines {
    entry = after.entries.values()[1 + at]
    expect not line.has_number or entry.number == 7 + lines.size - at
    expect entry.title == line.title.text and entry.maker.name == line.maker.text
    expect after.schedule.class_name(entry.class) == line.class.text
    expect after.schedule.condition_names(entry.conditions) == line.conditions()
  }
}

table Marks | before: Str | after: Str {
  bare      | ""          | ""
  unclosed  | `"`         | ""
  inches    | ""          | ` 36"`
  quoted    | `"`         | `"`
  nickname  | ""          | ` "Polly" Lee`
}

// The marks on a row's title, maker and class, and on a note that isn't read.
type Grid = List<(Marks, Marks, Marks, Marks)> where it.size <= 4

test "each pasted line is one entry, or the first with an unclosed quotation mark is named" (
  last_heading: Marks,
  grid: Grid,
) {
  var sheet = "Title\tMaker\tClass\t{last_heading.before}Notes{last_heading.after}"
  var unclosed: List<Int> = if last_heading == :unclosed { [1] } else { [] }
  for at, (title, maker, class, note) in grid {
    cells = [title, maker, class, note]
    sheet += "\n" + cells.map(marks => "{marks.before}Line{at}{marks.after}").join("\t")
    if cells.has(:unclosed) { unclosed.push(at + 2) }
  }

  show = with_entries_from(show_of([]), sheet) catch refusal {
    expect unclosed.first() is some(row) and refusal.sentence().starts_with("Row {row}: ")
    return
  }

  expect unclosed.is_empty() and show.entries.size == grid.size
  for at, entry in show.entries.values() {
    expect entry.title.starts_with("Line{at}") and entry.maker.name.starts_with("Line{at}")
  }
}

test "the last heading doesn't swallow the row below it" {
  sheet = "Title\tMaker\tClass\t\"Notes\nStar 36\"\tCy\tBeds\t\nElm\tBo\tBeds\t"
  expect imported(sheet) fails Refusal.bad_sheet("Row 1: A heading runs onto the next line.")
}

test "two rows that have run together are named before a later fault, whose number they'd upset" {
  sheet = "Title\tMaker\tClass\nOak\tAnn\t\"Beds\nStar 36\"\tCy\tBeds\n\"Elm\tBo\tBeds"
  expect imported(sheet) fails Refusal.bad_sheet(problem) and problem.starts_with("Row 2: ")
}

test "a tab is refused in a row that's otherwise blank, and rows are counted as a spreadsheet does" {
  start = "Title\tMaker\tClass\tNotes\nOak\tAnn\tBeds\t\"Two\nlines\"\n\n"
  expect imported(start + each("\"\t\"", "Elm\tBo\tBeds\t\"A\tnote\"")) fails Refusal.bad_sheet(
    "Row 4: A cell runs into the next. Look for a quotation mark that isn't closed."
  )
}
