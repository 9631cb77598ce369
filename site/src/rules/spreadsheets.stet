// Divides a guild's spreadsheet into rows and cells, whether it's pasted or saved as CSV.
import csv
import ./makers { lookalike_key, tidy }
import ./refusals { Refusal }
import ./schedules { Schedule }

pub type Column = number | title | maker | class | conditions | block | fabrics

fn Column.place_in(self, headings: [Text]) -> Int? {
  headings.find_where(heading => lookalike_key(heading) == @name)
}

// `number` is the one that a spreadsheet shows beside the row.
pub type Row { headings: List<Text>, cells: List<Text>, pub readonly number: Int }

// The rows below the headings, apart from blank ones.
pub fn rows_in(sheet: Str) -> List<Row> {
  separator = separator_in(sheet)

  // A spreadsheet doesn't quote a cell that's copied with an inch mark or a nickname in it.
  repaired = csv.repair(sheet, separator, csv.Leniency { quotes: :allow_stray })
  var reader = csv.reader(repaired, separator)
  var headings = List<Text>(), rows = List<Row>()
  if next_row(edit reader, separator) {
    // The last heading could take in the row below, which nothing would then count.
    if separator == '\t' and reader.row.any(heading => heading.has('\n')) {
      fail bad_row(reader.row_number, "A heading runs onto the next line.")
    }

    headings = reader.row.map(heading => tidy(heading))
  }

  if not [Column.title, :maker, :class].all(needed => needed.place_in(headings) is not none) {
    fail Refusal.bad_sheet("The first row has to name the columns Title, Maker and Class.")
  }

  while next_row(edit reader, separator) {
    if reader.row.all(cell => cell.is_blank()) { continue }
    if reader.row.size > headings.size {
      fail bad_row(
        reader.row_number,
        "There are more cells than columns. Put quotation marks round a cell that has a comma.",
      )
    }

    rows.push(Row { headings, cells: reader.row, number: reader.row_number })
  }

  rows
}

// The headings of the columns that have something in them, but that an import would pass over.
pub fn unread_columns(rows: [Row]) -> List<Text> {
  headings = rows.first()?.headings else return []
  read = Column.all.filter_map(column => column.place_in(headings))
  var unread = List<Text>()
  for at, heading in headings {
    if not read.has(at) and rows.any(row => not (row.cells.get(at) else "").is_blank()) {
      unread.push(if heading.is_empty() { "column {at + 1}" } else { heading })
    }
  }

  unread
}

// Only the headings say how cells are divided, since a title or a name may have commas.
fn separator_in(sheet: Str) -> csv.Separator {
  headings = sheet.trim().cut('\n').0
  guess = csv.guess_separator(headings)

  // An unclosed quotation mark leaves the guess at a comma, even if there's none.
  if headings.has('\t') and not headings.has(guess) { '\t' } else { guess }
}

// A pasted cell that merely opens with a quotation mark is read as a quoted one, and takes in the
// cells and rows up to the next mark. The tabs that it then holds give it away.
fn next_row(edit reader: csv.Reader, separator: csv.Separator) -> Bool {
  has_row = reader.next() catch error {
    if separator == '\t' {
      fail bad_row(reader.row_number, "The quotation marks don't match up.")
    }

    fail Refusal.bad_sheet("The quotation marks on line {error.line} don't match up.")
  }

  if has_row and separator == '\t' and reader.row.any(cell => cell.has('\t')) {
    fail bad_row(
      reader.row_number,
      "A cell runs into the next. Look for a quotation mark that isn't closed.",
    )
  }

  has_row
}

fn bad_row(number: Int, problem: Str) -> Refusal { Refusal.bad_sheet("Row {number}: {problem}") }

pub fn Row.has(self, column: Column) -> Bool { column.place_in(@headings) is not none }

fn Row.as_typed(self, column: Column) -> Text {
  at = column.place_in(@headings) else return ""
  @cells.get(at) else ""
}

pub fn Row.cell(self, column: Column) -> Text { tidy(@as_typed(column)) }

pub fn Row.required(self, column: Column) -> Text {
  cell = @cell(column)
  if cell.is_empty() { fail @bad("The {column.name} is missing.") }
  cell
}

pub fn Row.bad(self, problem: Str) -> Refusal { bad_row(@number, problem) }

// Semicolons and line breaks divide the conditions, and so do commas, unless they're in the name of
// one that the schedule has.
pub fn Row.conditions(self, schedule: Schedule) -> List<Text> {
  var names = List<Text>()
  for part in @as_typed(:conditions).replace("\n", ";").split(';') {
    if schedule.conditions.any((_, known) => lookalike_key(known) == lookalike_key(part)) {
      names.push(part)
    } else {
      for name in part.split(',') { names.push(name) }
    }
  }

  names.filter(name => not tidy(name).is_empty())
}
