import ./fixtures { beds, best_hand, board, by_hand, judged, quilt, show_of }

fn read(sheet: Str) -> Show { with_entries_from(show_of([quilt(7, beds)]), sheet) }

test "pasted rows find their class and conditions by name, and add those that are new" {
  show = read(
    "Maker\tTITLE\tClass\tConditions\nAnn\tStars, Again\t beds\thand quilted; Wool\n\t\t\t\nBea\tTiny\tMinis\t"
  )
  expect show.entries.keys() == [7, 8, 9]
  expect show.entries[8].title == "Stars, Again" and show.entries[8].class == beds
  expect show.entries[8].conditions.has(by_hand)
  expect show.schedule.condition_names(show.entries[8].conditions) == ["Hand quilted", "Wool"]
  expect show.schedule.classes.map((_, class) => class.name) == ["Beds", "Walls", "Minis"]
}

test "a sheet may give numbers and pictures" {
  show = read("Number,Title,Maker,Class,Block,Fabrics\n40,Pines,Ann,Beds,pine tree,Forest")
  expect show.entries[40].look == Look { block: :pine, fabrics: :forest }
}

test "a bad sheet is refused, with its row" {
  start = "Number,Title,Maker,Class\n1,Stars,Ann,Beds\n"
  expect read(start + "7,Geese,Bea,Beds") fails Refusal.bad_sheet(
    "Row 3: There's already an entry No. 7."
  )

  expect read(start + "2,Geese,,Beds") fails Refusal.bad_sheet("Row 3: The maker is missing.")
  expect read(start + "B2,Geese,Bea,Beds") fails Refusal.bad_sheet(
    "Row 3: The number has to be from 1 to 999999."
  )

  expect read(start + "2,Geese,Lee, Bea,Beds") fails Refusal.bad_sheet(_)
  expect read(each("", "Stars,Ann,Beds")) fails Refusal.bad_sheet(_)
}

test "an import leaves the ribbons given or withheld" {
  var show = judged([quilt(1, beds, conditions: [by_hand]), quilt(2, beds)])
  show.withhold(:place(beds, 2))
  show.withhold(best_hand)
  expect board(with_entries_from(show, "Title,Maker,Class\nOak,Ann,Beds\nElm,Bea,Minis"))
    == "1 w - | - - | - - - | 1 | w | -"
}

test "pasted rows may have inch marks and nicknames" {
  show = read("Title\tMaker\tClass\n\"Oak\" Again\tMary \"Polly\" Lee\tUnder 36\"")
  expect show.entries[8].title == `"Oak" Again` and show.entries[8].maker.name == `Mary "Polly" Lee`
  expect show.schedule.class_name(show.entries[8].class) == `Under 36"`
}

test "a row with no number doesn't take one that a later row has" {
  show = read("Number,Title,Maker,Class\n,Oak,Ann,Beds\n8,Elm,Bea,Beds")
  expect show.entries[8].title == "Elm" and show.entries[9].title == "Oak"
}

test "a condition may have a comma in its name, or a line of the cell to itself" {
  var show = show_of([])
  show.set_schedule(with_comma_condition())
  for cell in ["Wool, hand dyed; Hand quilted", "Wool, hand dyed\nHand quilted"] {
    entry =
      with_entries_from(show, "Title,Maker,Class,Conditions\nOak,Ann,Beds,\"{cell}\"").entry(101)
    expect show.schedule.condition_names(entry.conditions) == ["Hand quilted", "Wool, hand dyed"]
  }
}

test "a bad row is given the number that the spreadsheet shows, after blank lines too" {
  expect read("Title,Maker,Class\n\nOak,Ann,Beds\n\nElm,,Beds") fails Refusal.bad_sheet(
    "Row 5: The maker is missing."
  )
}

test "commas in pasted cells don't pass for the separator" {
  row = "\"Oak\" Again\tLee, Ann\tBeds\t\"Hand quilted\nWool, hand dyed\"\r\n"
  show = read("Title\tMaker\tClass\tConditions\r\n" + row.repeat(each(1..5)))
  expect show.entries[8].maker.name == "Lee, Ann"
}

test "a title that opens with a quotation mark doesn't swallow the rows below it" {
  sheet = [
    "Title\tMaker\tClass",
    "\"Oak Leaves\tAnn Lee\tBed Quilts",
    "Elm\tBo Ray\tBed Quilts",
    "Star 36\"\tCy Fox\tWall Quilts",
  ].join("\n")
  expect read(sheet) fails Refusal.bad_sheet(
    "Row 2: A cell runs into the next. Look for a quotation mark that isn't closed."
  )

  show = with_entries_from(show_of([]), sheet.replace("\"Oak", "Oak"))
  expect show.entries.map((_, entry) => entry.title) == ["Oak Leaves", "Elm", `Star 36"`]
}

fn with_comma_condition() -> Schedule {
  var schedule = fixtures.small_schedule()
  schedule.condition_named("Wool, hand dyed")
  schedule
}

table Phrase | text: Str {
  plain      | "Ohio Star"
  comma      | "Lee, Ann"
  semicolon  | "Red; White"
  inches     | `Under 36"`
  nickname   | `Mary "Polly" Lee`
  quoted     | `"Oak" Again`
  accents    | "Inés’s"
}

table Gap   | text: Str {
  semicolon | "; "
  line      | "\n"
}

data Line {
  has_number: Bool,
  title: Phrase,
  maker: Phrase,
  class: Phrase,
  is_by_hand: Bool,
  is_wool: Bool,
  gap: Gap,
  follows_a_blank: Bool,
}

type Lines = List<Line> where it.size <= 6

fn Line.conditions(self) -> List<Text> {
  var names = List<Text>()
  if @is_by_hand { names.push("Hand quilted") }
  if @is_wool { names.push("Wool, hand dyed") }
  names
}

// A spreadsheet quotes a copied cell only if it has a line break, and a saved one wherever CSV
// does.
type Form = pasted | commas | semicolons

fn Form.add_row(self, edit sheet: Text, cells: [Text]) {
  match self {
    :pasted => sheet += cells
        .map(cell => if cell.has('\n') { "\"{cell}\"" } else { cell })
        .join("\t")
      + "\r\n"
    :commas => csv.add_exact_row(edit sheet, cells, ',')
    :semicolons => csv.add_exact_row(edit sheet, cells, ';')
  }
}

test "each row of a sheet becomes the entry that it describes" (lines: Lines, form: Form) {
  var show = show_of([quilt(7, beds)]), sheet = ""
  show.set_schedule(with_comma_condition())
  form.add_row(edit sheet, ["Number", "Title", "Maker", "Class", "Conditions"])

  // The numbers count down to 8, which is also the first that's free.
  for at, line in lines {
    if line.follows_a_blank { sheet += "\r\n" }
    form.add_row(edit sheet, [
      if line.has_number { "{7 + lines.size - at}" } else { "" },
      line.title.text,
      line.maker.text,
      line.class.text,
      line.conditions().join(line.gap.text),
    ])
  }

  after = with_entries_from(show, sheet)
  expect after.entries.size == 1 + lines.size
  for at, line in lines {
    entry = after.entries.values()[1 + at]
    expect not line.has_number or entry.number == 7 + lines.size - at
    expect entry.title == line.title.text and entry.maker.name == line.maker.text
    expect after.schedule.class_name(entry.class) == line.class.text
    expect after.schedule.condition_names(entry.conditions) == line.conditions()
  }
}

table Marks | before: Str | after: Str {
  bare      | ""          | ""
  unclosed  | `"`         | ""
  inches    | ""          | ` 36"`
  quoted    | `"`         | `"`
  nickname  | ""          | ` "Polly" Lee`
}

// The marks on a row's title, maker and class, and on a note that isn't read.
type Grid = List<(Marks, Marks, Marks, Marks)> where it.size <= 4

test "each pasted line is one entry, or the first with an unclosed quotation mark is named" (
  last_heading: Marks,
  grid: Grid,
) {
  var sheet = "Title\tMaker\tClass\t{last_heading.before}Notes{last_heading.after}"
  var unclosed: List<Int> = if last_heading == :unclosed { [1] } else { [] }
  for at, (title, maker, class, note) in grid {
    cells = [title, maker, class, note]
    sheet += "\n" + cells.map(marks => "{marks.before}Line{at}{marks.after}").join("\t")
    if cells.has(:unclosed) { unclosed.push(at + 2) }
  }

  show = with_entries_from(show_of([]), sheet) catch refusal {
    expect unclosed.first() is some(row) and refusal.sentence().starts_with("Row {row}: ")
    return
  }

  expect unclosed.is_empty() and show.entries.size == grid.size
  for at, entry in show.entries.values() {
    expect entry.title.starts_with("Line{at}") and entry.maker.name.starts_with("Line{at}")
  }
}

test "the last heading doesn't swallow the row below it" {
  sheet = "Title\tMaker\tClass\t\"Notes\nStar 36\"\tCy\tBeds\t\nElm\tBo\tBeds\t"
  expect read(sheet) fails Refusal.bad_sheet("Row 1: A heading runs onto the next line.")
}

test "two rows that have run together are named before a later fault, whose number they'd upset" {
  sheet = "Title\tMaker\tClass\nOak\tAnn\t\"Beds\nStar 36\"\tCy\tBeds\n\"Elm\tBo\tBeds"
  expect read(sheet) fails Refusal.bad_sheet(problem) and problem.starts_with("Row 2: ")
}

test "a tab is refused in a row that's otherwise blank, and rows are counted as a spreadsheet does" {
  start = "Title\tMaker\tClass\tNotes\nOak\tAnn\tBeds\t\"Two\nlines\"\n\n"
  expect read(start + each("\"\t\"", "Elm\tBo\tBeds\t\"A\tnote\"")) fails Refusal.bad_sheet(
    "Row 4: A cell runs into the next. Look for a quotation mark that isn't closed."
  )
}

test "a sheet that has grown adds only its new row" {
  sheet = "Title,Maker,Class\nOak,Ann Lee,Beds\nElm,Bo Ray,Beds"
  show = with_entries_from(with_entries_from(show_of([]), sheet), sheet + "\nAsh,Cy Fox,Beds")
  expect show.entries.map((_, entry) => entry.title) == ["Oak", "Elm", "Ash"]
}

// `name` is what a person reads, whichever way it's typed.
table Wording | text: Str          | name: Int {
  plain       | "Ann's Oak"        | 1
  retyped     | " ANN’S\u{a0} oak" | 1
  accented    | "Ann's Oák"        | 2
}

type Tag = Int where 101 <= it <= 104
data Listing { tag: Tag?, title: Wording, maker: Wording, is_in_new_class: Bool }
type Listings = List<Listing> where it.size <= 4
type Weeks = List<Listings> where it.size <= 4

fn sheet_of(listings: [Listing], week: Int) -> Text {
  var sheet = "Number,Title,Maker,Class,Conditions"
  for listing in listings {
    number = if listing.tag is some(tag) { "{tag}" } else { "" }
    terms = if listing.is_in_new_class { "Class {week},Condition {week}" } else { "Beds," }
    sheet += "\n{number},{listing.title.text},{listing.maker.text},{terms}"
  }

  sheet
}

// The numbers under which a row has already been entered.
fn Listing.numbers_in(self, entered: Map<Int, Listing>) -> List<Int> {
  entered.keys().filter(number => {
    entered[number].title.name == @title.name
      and entered[number].maker.name == @maker.name
      and (@tag is none or @tag == number)
  })
}

test "week after week, a row is entered just if it wasn't in the show already" (weeks: Weeks) {
  var show = show_of([]), entered = Map<Int, Listing>()
  for week, listings in weeks {
    sheet = sheet_of(listings, week)
    fresh = listings.filter(listing => listing.numbers_in(entered).is_empty())
    tags = fresh.filter_map(listing => listing.tag)
    if tags.any(tag => entered.has(tag)) or Set.of(tags).size < tags.size {
      expect with_entries_from(show, sheet) fails Refusal.bad_sheet(_)
      continue
    }

    Import { show: after, left_out } = import_sheet(show, sheet)
    expect after.entries.size == entered.size + fresh.size
    expect with_entries_from(after, sheet) == after
    for at, listing in listings {
      numbers = listing.numbers_in(entered)
      listed = left_out.filter(left => left.row == at + 2)
      expect listed.size == Int(not numbers.is_empty())
      expect listed.all(left => numbers.has(left.number))
    }

    // A row that's left out brings no class and no condition with it.
    new_terms = Int(fresh.any(listing => listing.is_in_new_class))
    expect after.schedule.classes.size == show.schedule.classes.size + new_terms
    expect after.schedule.conditions.size == show.schedule.conditions.size + new_terms
    for at, entry in after.entries.values()[show.entries.size..] {
      expect entry.title == tidy(fresh[at].title.text)
      expect fresh[at].tag is none or fresh[at].tag == entry.number
      entered[entry.number] = fresh[at]
    }

    show = after
  }
}

fn rows_left_out(show: Show, sheet: Str) -> List<(Int, Int)> {
  import_sheet(show, sheet).left_out.map(left => (left.row, Int(left.number)))
}

test "a maker may have several quilts with one title, and a number tells them apart" {
  headings = "Number,Title,Maker,Class\n"
  first = headings + ",Untitled,Ann Lee,Bed Quilts\n,Untitled,Ann Lee,Miniatures"
  show = with_entries_from(show_of([]), first)
  expect show.entries.keys() == [101, 102]
  expect rows_left_out(show, first) == [(2, 101), (3, 102)]

  second = headings + "101,Untitled,Ann Lee,Bed Quilts\n7,Untitled,Ann Lee,Wall Quilts"
  expect rows_left_out(show, second) == [(2, 101)]
  expect with_entries_from(show, second).entries.keys() == [101, 102, 7]
  expect with_entries_from(show, headings + "101,Ash,Ann Lee,Bed Quilts") fails Refusal.bad_sheet(
    "Row 2: There's already an entry No. 101."
  )
}

test "a row is left out with no class and no number to spare, but not with a bad number" {
  show = show_of([quilt(999_999, beds, "Ann")])
  headings = "Number,Title,Maker,Class\n\n"
  expect rows_left_out(show, headings + ",Quilt 999999,Ann,") == [(3, 999_999)]
  expect import_sheet(show, headings + "B2,Quilt 999999,Ann,Beds") fails Refusal.bad_sheet(_)
}

test "a row that's already entered doesn't hide one that has run into it" {
  sheet = "Title\tMaker\tClass\nQuilt 7\tMaker 7\t\"Beds\nStar 36\"\tCy\tBeds"
  expect read(sheet) fails Refusal.bad_sheet(_)
}

table ClassCell | text: Str {
  beds          | "Beds"
  retyped       | " bEDS"
  walls         | "Walls"
  unknown       | "Minis"
}

table ConditionsCell | text: Str {
  blank              | ""
  one                | "Hand quilted"
  repeated           | "hand  quilted; Hand quilted;"
  two                | "Hand quilted; First-time maker"
  reversed           | "first\u{2010}time maker, HAND QUILTED"
  with_comma         | "wool, hand dyed"
  unknown            | "Hand quilted; Silk"
}

data Cells { class: ClassCell, conditions: ConditionsCell }
type SomeCells = List<Cells> where 1 <= it.size <= 3

fn oaks(rows: [Cells], title: Str, has_conditions: Bool = true) -> Text {
  lines = rows.map(row => "{title}\tAnn\t{row.class.text}\t{row.conditions.text}")
  "Title\tMaker\tClass\t{if has_conditions { "Conditions" } else { "Notes" }}\n{lines.join("\n")}"
}

// What a row says is found by importing it under another title.
test "a left-out row is marked just if it says something that none of its entries does" (
  entered: SomeCells,
  rows: SomeCells,
  has_conditions: Bool,
) {
  var show = show_of([])
  show.set_schedule(with_comma_condition())
  show = with_entries_from(show, oaks(entered, "Oak"))
  Import { show: after, left_out } = import_sheet(show, oaks(rows, "Oak", has_conditions))
  expect after == show and left_out.size == rows.size

  for at, left in left_out {
    said = with_entries_from(show, oaks([rows[at]], "Elm")).entry(show.next_number())
    moved = show.entries.filter((_, entry) => entry.class != said.class)
    changed = show.entries.filter(
      (_, entry) => has_conditions and Set.of(entry.conditions) != Set.of(said.conditions)
    )
    is_new = show.entries.all((number, _) => moved.has(number) or changed.has(number))
    expect left.differs() == is_new
    expect left.class
      == if is_new and moved.has(left.number) { some(tidy(rows[at].class.text)) } else { none }
    expect (left.conditions is not none) == (is_new and changed.has(left.number))
  }
}

test "of a maker's quilts with one title, a corrected row is set beside the one that's left" {
  headings = "Title,Maker,Class\n"
  show = with_entries_from(show_of([]), headings + "Untitled,Ann,Beds\nUntitled,Ann,Minis")
  expect import_sheet(show, headings + "Untitled,Ann,Minis\nUntitled,Ann,Walls").left_out
    == [LeftOut { row: 2, number: 102 }, LeftOut { row: 3, number: 101, class: "Walls" }]
}
