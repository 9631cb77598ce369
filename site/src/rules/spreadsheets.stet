// Reads entries from a guild's spreadsheet, whether it's pasted or saved as CSV.
import csv
import ../art/looks { Block, Fabrics, Look, look_for }
import ./entries { Entry, EntryNumber }
import ./makers { Maker, lookalike_key, tidy }
import ./refusals { Refusal }
import ./schedules { Schedule }
import ./shows { Show, only_adds }

// A row that's already entered, and its entry's number. The row's class and conditions are given
// only where they differ from that entry's, and only if it agrees with no other that it matches.
pub data LeftOut {
  key row: Int,
  number: EntryNumber,
  class: Text? = none,
  conditions: List<Text>? = none,
}

pub fn LeftOut.differs(self) -> Bool { @class is not none or @conditions is not none }

// The show with a sheet's entries added, and any classes and conditions that are new.
pub data Import { show: Show, left_out: List<LeftOut> }

pub fn import_sheet(take show: Show, sheet: Str) -> Import {
  claim if succeeds { only_adds(old show, result.show) }

  // Each row becomes one entry, or is listed as left out under a number that was in the show.
  claim if succeeds {
    result.show.entries.size + result.left_out.size == (old show).entries.size + rows_in(sheet).size
      and every left in result.left_out { (old show).entries.has(left.number) }
  }

  rows = rows_in(sheet)
  highest_given =
    rows.filter_map(row => EntryNumber.of(try row.cell(:number).to_int())).max() else 0
  entered = show.entries.map((number, entry) => (number, likeness(entry.title, entry.maker.name)))
  terms = Map.of(show.entries.values(), entry => (entry.number, terms_of(entry, show.schedule)))
  var left_out = List<LeftOut>(), listed = Set<EntryNumber>()
  for row in rows {
    matches = row.matches_in(entered)
    if matches.is_empty() {
      add_row(edit show, row, max(show.next_number(), highest_given + 1))
    } else {
      left = row.left_out_as(matches, listed, terms, show.schedule)
      prove (old show).entries.has(left.number)
      listed.add(left.number)
      left_out.push(left)
    }
  }

  Import { show, left_out }
}

pub fn with_entries_from(take show: Show, sheet: Str) -> Show {
  claim if succeeds { only_adds(old show, result) }

  import_sheet(show, sheet).show
}

// The headings of the columns that have something in them, but that an import would pass over.
pub fn unread_columns(sheet: Str) -> List<Text> {
  rows = rows_in(sheet)
  headings = rows.first()?.headings else return []
  read = Column.all.filter_map(column => column.place_in(headings))
  var unread = List<Text>()
  for at, heading in headings {
    if not read.has(at) and rows.any(row => not (row.cells.get(at) else "").is_blank()) {
      unread.push(if heading.is_empty() { "column {at + 1}" } else { heading })
    }
  }

  unread
}

type Column = number | title | maker | class | conditions | block | fabrics

fn Column.place_in(self, headings: [Text]) -> Int? {
  headings.find_where(heading => lookalike_key(heading) == @name)
}

// `number` is the one that a spreadsheet shows beside the row.
type Row { headings: List<Text>, cells: List<Text>, number: Int }

// The rows below the headings, apart from blank ones.
fn rows_in(sheet: Str) -> List<Row> {
  separator = separator_in(sheet)

  // A spreadsheet doesn't quote a cell that's copied with an inch mark or a nickname in it.
  repaired = csv.repair(sheet, separator, csv.Leniency { quotes: :allow_stray })
  var reader = csv.reader(repaired, separator)
  var headings = List<Text>(), rows = List<Row>()
  if next_row(edit reader, separator) {
    // The last heading could take in the row below, which nothing would then count.
    if separator == '\t' and reader.row.any(heading => heading.has('\n')) {
      fail bad_row(reader.row_number, "A heading runs onto the next line.")
    }

    headings = reader.row.map(heading => tidy(heading))
  }

  if not [Column.title, :maker, :class].all(needed => needed.place_in(headings) is not none) {
    fail Refusal.bad_sheet("The first row has to name the columns Title, Maker and Class.")
  }

  while next_row(edit reader, separator) {
    if reader.row.all(cell => cell.is_blank()) { continue }
    if reader.row.size > headings.size {
      fail bad_row(
        reader.row_number,
        "There are more cells than columns. Put quotation marks round a cell that has a comma.",
      )
    }

    rows.push(Row { headings, cells: reader.row, number: reader.row_number })
  }

  rows
}

// Only the headings say how cells are divided, since a title or a name may have commas.
fn separator_in(sheet: Str) -> csv.Separator {
  headings = sheet.trim().cut('\n').0
  guess = csv.guess_separator(headings)

  // An unclosed quotation mark leaves the guess at a comma, even if there's none.
  if headings.has('\t') and not headings.has(guess) { '\t' } else { guess }
}

// A pasted cell that merely opens with a quotation mark is read as a quoted one, and takes in the
// cells and rows up to the next mark. The tabs that it then holds give it away.
fn next_row(edit reader: csv.Reader, separator: csv.Separator) -> Bool {
  has_row = reader.next() catch error {
    if separator == '\t' {
      fail bad_row(reader.row_number, "The quotation marks don't match up.")
    }

    fail Refusal.bad_sheet("The quotation marks on line {error.line} don't match up.")
  }

  if has_row and separator == '\t' and reader.row.any(cell => cell.has('\t')) {
    fail bad_row(
      reader.row_number,
      "A cell runs into the next. Look for a quotation mark that isn't closed.",
    )
  }

  has_row
}

fn bad_row(number: Int, problem: Str) -> Refusal { Refusal.bad_sheet("Row {number}: {problem}") }

fn Row.as_typed(self, column: Column) -> Text {
  at = column.place_in(@headings) else return ""
  @cells.get(at) else ""
}

fn Row.cell(self, column: Column) -> Text { tidy(@as_typed(column)) }

fn Row.required(self, column: Column) -> Text {
  cell = @cell(column)
  if cell.is_empty() { fail @bad("The {column.name} is missing.") }
  cell
}

fn Row.bad(self, problem: Str) -> Refusal { bad_row(@number, problem) }

// What a row and an entry have in common if they're the same quilt.
data Likeness { title: Text, maker: Text }

fn likeness(title: Str, maker: Str) -> Likeness {
  Likeness { title: lookalike_key(title), maker: lookalike_key(maker) }
}

// The entries that have the row's title and maker, and its number if it gives one.
fn Row.matches_in(self, entered: [(EntryNumber, Likeness)]) -> List<EntryNumber> {
  (own, typed) = (likeness(@cell(:title), @cell(:maker)), @cell(:number))
  entered
    .filter(((number, other)) => other == own and (typed.is_empty() or typed.to_int() == number))
    .map(((number, _)) => number)
}

// A class and conditions, in the form in which an import compares names.
data Terms { class: Text, conditions: Set<Text> }

fn Terms.new(class: Str, conditions: [Text]) -> Terms {
  Terms {
    class: lookalike_key(class),
    conditions: Set.of(conditions.map(name => lookalike_key(name))),
  }
}

fn terms_of(entry: Entry, schedule: Schedule) -> Terms {
  Terms(schedule.class_name(entry.class), schedule.condition_names(entry.conditions))
}

fn Row.left_out_as(
  self,
  matches: [EntryNumber],
  listed: Set<EntryNumber>,
  terms: Map<EntryNumber, Terms>,
  schedule: Schedule,
) -> LeftOut {
  claim matches.has(result.number)

  class = @cell(:class)
  conditions = conditions_in(self, schedule).map(name => tidy(name))
  own = Terms(class, conditions)
  has_conditions = Column.conditions.place_in(@headings) is not none
  choices = matches.map(number => LeftOut {
    row: @number,
    number,
    class: if own.class != terms[number].class { class } else { none },
    conditions: if has_conditions and own.conditions != terms[number].conditions {
      conditions
    } else {
      none
    },
  })

  // A maker may have several quilts with one title, so each row names another while it can.
  left =
    choices.min_by(one => (listed.has(one.number), one.differs())) else panic("the row has a match")
  if choices.all(one => one.differs()) {
    left
  } else {
    LeftOut { row: @number, number: left.number }
  }
}

fn add_row(edit show: Show, row: Row, free_number: Int) {
  claim if succeeds {
    only_adds(old show, show) and show.entries.size == (old show).entries.size + 1
  }

  typed = row.cell(:number)
  number = EntryNumber.of(if typed.is_empty() { free_number } else { typed.to_int() else 0 })
    else fail row.bad("The number has to be from 1 to 999999.")

  var schedule = copy show.schedule
  conditions = conditions_in(row, schedule)
  entry = Entry {
    number,
    title: row.required(:title),
    maker: Maker(row.required(:maker)),
    class: schedule.class_named(row.required(:class)),
    conditions: conditions.map(name => schedule.condition_named(name)),
    look: look_in(row, look_for(number)),
  }

  {
    show.set_schedule(schedule)
    show.add_entry(entry)
  } catch refusal {
    fail row.bad(refusal.sentence())
  }
}

// Semicolons and line breaks divide the conditions, and so do commas, unless they're in the name of
// one that the schedule has.
fn conditions_in(row: Row, schedule: Schedule) -> List<Text> {
  var names = List<Text>()
  for part in row.as_typed(:conditions).replace("\n", ";").split(';') {
    if schedule.conditions.any((_, known) => lookalike_key(known) == lookalike_key(part)) {
      names.push(part)
    } else {
      for name in part.split(',') { names.push(name) }
    }
  }

  names.filter(name => not tidy(name).is_empty())
}

fn look_in(row: Row, usual: Look) -> Look {
  (block, fabrics) = (lookalike_key(row.cell(:block)), lookalike_key(row.cell(:fabrics)))
  Look {
    block: Block.all.first_where(one => lookalike_key(one.label) == block) else usual.block,
    fabrics: Fabrics.all.first_where(set => lookalike_key(set.label) == fabrics) else usual.fabrics,
  }
}
