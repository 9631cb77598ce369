import ./fixtures { beds, best_hand, board, by_hand, imported, judged, quilt }
import ./refusals { Refusal }

test "pasted rows find their class and conditions by name, and add those that are new" {
  show = imported(
    "Maker\tTITLE\tClass\tConditions\nAnn\tStars, Again\t beds\thand quilted; Wool\n\t\t\t\nBea\tTiny\tMinis\t"
  )
  expect show.entries.keys() == [7, 8, 9]
  expect show.entries[8].title == "Stars, Again" and show.entries[8].class == beds
  expect show.entries[8].conditions.has(by_hand)
  expect show.schedule.condition_names(show.entries[8].conditions) == ["Hand quilted", "Wool"]
  expect show.schedule.classes.map((_, class) => class.name) == ["Beds", "Walls", "Minis"]
}

test "a sheet may give numbers and pictures" {
  show = imported("Number,Title,Maker,Class,Block,Fabrics\n40,Pines,Ann,Beds,pine tree,Forest")
  expect show.entries[40].look == Look { block: :pine, fabrics: :forest }
}

test "a bad sheet is refused, with its row" {
  start = "Number,Title,Maker,Class\n1,Stars,Ann,Beds\n"
  expect imported(start + "7,Geese,Bea,Beds") fails Refusal.bad_sheet(
    "Row 3: There's already an entry No. 7."
  )

  expect imported(start + "2,Geese,,Beds") fails Refusal.bad_sheet("Row 3: The maker is missing.")
  expect imported(start + "B2,Geese,Bea,Beds") fails Refusal.bad_sheet(
    "Row 3: The number has to be from 1 to 999999."
  )

  expect imported(start + "2,Geese,Lee, Bea,Beds") fails Refusal.bad_sheet(_)
  expect imported(each("", "Stars,Ann,Beds")) fails Refusal.bad_sheet(_)
}

test "an import leaves the ribbons given or withheld" {
  var show = judged([quilt(1, beds, conditions: [by_hand]), quilt(2, beds)])
  show.withhold(:place(beds, 2))
  show.withhold(best_hand)
  expect board(with_entries_from(show, "Title,Maker,Class\nOak,Ann,Beds\nElm,Bea,Minis"))
    == "1 w - | - - | - - - | 1 | w | -"
}

test "a row with no number doesn't take one that a later row has" {
  show = imported("Number,Title,Maker,Class\n,Oak,Ann,Beds\n8,Elm,Bea,Beds")
  expect show.entries[8].title == "Elm" and show.entries[9].title == "Oak"
}
