import ./fixtures { beds, imported, quilt, show_of, with_comma_condition }
import ./importing { Import, import_sheet, with_entries_from }
import ./refusals { Refusal }
import ./shows { Show }

test "a sheet that has grown adds only its new row" {
  sheet = "Title,Maker,Class\nOak,Ann Lee,Beds\nElm,Bo Ray,Beds"
  show = with_entries_from(with_entries_from(show_of([]), sheet), sheet + "\nAsh,Cy Fox,Beds")
  expect show.entries.map((_, entry) => entry.title) == ["Oak", "Elm", "Ash"]
}

// `name` is what a person reads, whichever way it's typed.
table Wording | text: Str          | name: Int {
  plain       | "Ann's Oak"        | 1
  retyped     | " ANN’S\u{a0} oak" | 1
  accented    | "Ann's Oák"        | 2
}

type Tag = Int where 101 <= it <= 104
data Listing { tag: Tag?, title: Wording, maker: Wording, is_in_new_class: Bool }
type Listings = List<Listing> where it.size <= 4
type Weeks = List<Listings> where it.size <= 4

fn sheet_of(listings: [Listing], week: Int) -> Text {
  var sheet = "Number,Title,Maker,Class,Conditions"
  for listing in listings {
    number = if listing.tag is some(tag) { "{tag}" } else { "" }
    terms = if listing.is_in_new_class { "Class {week},Condition {week}" } else { "Beds," }
    sheet += "\n{number},{listing.title.text},{listing.maker.text},{terms}"
  }

  sheet
}

// The numbers under which a row has already been entered.
fn Listing.numbers_in(self, entered: Map<Int, Listing>) -> List<Int> {
  entered.keys().filter(number => {
    entered[number].title.name == @title.name
      and entered[number].maker.name == @maker.name
      and (@tag is none or @tag == number)
  })
}

test "week after week, a row is entered just if it wasn't in the show already" (weeks: Weeks) {
  var show = show_of([]), entered = Map<Int, Listing>()
  for week, listings in weeks {
    sheet = sheet_of(listings, week)
    fresh = listings.filter(listing => listing.numbers_in(entered).is_empty())
    tags = fresh.filter_map(listing => listing.tag)
    if tags.any(tag => entered.has(tag)) or Set.of(tags).size < tags.size {
      expect with_entries_from(show, sheet) fails Refusal.bad_sheet(_)
      continue
    }

    Import { show: after, left_out, .. } = import_sheet(show, sheet)
    expect after.entries.size == entered.size + fresh.size
    expect with_entries_from(after, sheet) == after
    for at, listing in listings {
      numbers = listing.numbers_in(entered)
      listed = left_out.filter(left => left.row == at + 2)
      expect listed.size == Int(not numbers.is_empty())
      expect listed.all(left => numbers.has(left.number))
    }

    // A row that's left out brings no class and no condition with it.
    new_terms = Int(fresh.any(listing => listing.is_in_new_class))
    expect after.schedule.classes.size == show.schedule.classes.size + new_terms
    expect after.schedule.conditions.size == show.schedule.conditions.size + new_terms
    for at, entry in after.entries.values()[show.entries.size..] {
      expect entry.title == tidy(fresh[at].title.text)
      expect fresh[at].tag is none or fresh[at].tag == entry.number
      entered[entry.number] = fresh[at]
    }

    show = after
  }
}

fn rows_left_out(show: Show, sheet: Str) -> List<(Int, Int)> {
  import_sheet(show, sheet).left_out.map(left => (left.row, Int(left.number)))
}

test "a maker may have several quilts with one title, and a number tells them apart" {
  headings = "Number,Title,Maker,Class\n"
  first = headings + ",Untitled,Ann Lee,Bed Quilts\n,Untitled,Ann Lee,Miniatures"
  show = with_entries_from(show_of([]), first)
  expect show.entries.keys() == [101, 102]
  expect rows_left_out(show, first) == [(2, 101), (3, 102)]

  second = headings + "101,Untitled,Ann Lee,Bed Quilts\n7,Untitled,Ann Lee,Wall Quilts"
  expect rows_left_out(show, second) == [(2, 101)]
  expect with_entries_from(show, second).entries.keys() == [101, 102, 7]
  expect with_entries_from(show, headings + "101,Ash,Ann Lee,Bed Quilts") fails Refusal.bad_sheet(
    "Row 2: There's already an entry No. 101."
  )
}

test "a row is left out with no class and no number to spare, but not with a bad number" {
  show = show_of([quilt(999_999, beds, "Ann")])
  headings = "Number,Title,Maker,Class\n\n"
  expect rows_left_out(show, headings + ",Quilt 999999,Ann,") == [(3, 999_999)]
  expect import_sheet(show, headings + "B2,Quilt 999999,Ann,Beds") fails Refusal.bad_sheet(_)
}

test "a row that's already entered doesn't hide one that has run into it" {
  sheet = "Title\tMaker\tClass\nQuilt 7\tMaker 7\t\"Beds\nStar 36\"\tCy\tBeds"
  expect imported(sheet) fails Refusal.bad_sheet(_)
}

table ClassCell | text: Str {
  beds          | "Beds"
  retyped       | " bEDS"
  walls         | "Walls"
  unknown       | "Minis"
}

table ConditionsCell | text: Str {
  blank              | ""
  one                | "Hand quilted"
  repeated           | "hand  quilted; Hand quilted;"
  two                | "Hand quilted; First-time maker"
  reversed           | "first\u{2010}time maker, HAND QUILTED"
  with_comma         | "wool, hand dyed"
  unknown            | "Hand quilted; Silk"
}

data Cells { class: ClassCell, conditions: ConditionsCell }
type SomeCells = List<Cells> where 1 <= it.size <= 3

fn oaks(rows: [Cells], title: Str, has_conditions: Bool = true) -> Text {
  lines = rows.map(row => "{title}\tAnn\t{row.class.text}\t{row.conditions.text}")
  "Title\tMaker\tClass\t{if has_conditions { "Conditions" } else { "Notes" }}\n{lines.join("\n")}"
}

// What a row says is found by importing it under another title.
test "a left-out row is marked just if it says something that none of its entries does" (
  entered: SomeCells,
  rows: SomeCells,
  has_conditions: Bool,
) {
  var show = show_of([])
  show.set_schedule(with_comma_condition())
  show = with_entries_from(show, oaks(entered, "Oak"))
  Import { show: after, left_out, .. } = import_sheet(show, oaks(rows, "Oak", has_conditions))
  expect after == show and left_out.size == rows.size

  for at, left in left_out {
    said = with_entries_from(show, oaks([rows[at]], "Elm")).entry(show.next_number())
    moved = show.entries.filter((_, entry) => entry.class != said.class)
    changed = show.entries.filter(
      (_, entry) => has_conditions and Set.of(entry.conditions) != Set.of(said.conditions)
    )
    is_new = show.entries.all((number, _) => moved.has(number) or changed.has(number))
    expect left.differs() == is_new
    expect left.class
      == if is_new and moved.has(left.number) { some(tidy(rows[at].class.text)) } else { none }
    expect (left.conditions is not none) == (is_new and changed.has(left.number))
  }
}

test "of a maker's quilts with one title, a corrected row is set beside the one that's left" {
  headings = "Title,Maker,Class\n"
  show = with_entries_from(show_of([]), headings + "Untitled,Ann,Beds\nUntitled,Ann,Minis")
  expect import_sheet(show, headings + "Untitled,Ann,Minis\nUntitled,Ann,Walls").left_out
    == [LeftOut { row: 2, number: 102 }, LeftOut { row: 3, number: 101, class: "Walls" }]
}
