// Two tabs on one show. A tab is behind if it hasn't heard of the other's change. A form that's
// left open meanwhile is tried in forms.tests.
import test_tabs { css, open_tab }
import ./helpers {
  add_sheet, call, fall_behind, follow, go_to_contest, on_stage, open_tabs_apart, prefer, question,
  saved_text,
}

with test_tabs

test "two tabs share the show, and neither can undo the other's verdict" {
  (first, second) = (open_tab("/"), open_tab("/"))
  prefer(first, 203)
  prefer(second, 205)
  expect on_stage(first) == [203, 205]
  expect first.is_disabled("Undo") and second.is_enabled("Undo")
}

// Each way of changing the show, as the controls that it takes.
const changes: List<Text> = [
  "Undo",
  "Redo",
  "Prefer No. 204, Low Tide",
  "Withhold this ribbon",
  "Compare these again",
  "Change No. 202; Hold after all…; Hold",
  "Start your own; Replace",
  "Setup; Change the limit; Best of Show counts toward it; Save",
  "Cards; Edit card 301; Color: Good",
]

test "a tab changes only the show that it's showing, and catches up if it's behind" {
  set_time_limit(120s)
  tab = open_tab("/")
  for winner in [203, 205] { prefer(tab, winner) }
  tab.click("Undo")
  seen = saved_text(tab) else panic("nothing was saved")

  // Another tab has given a verdict, or has only put the classes in a new order.
  (beds, walls) = (`[7,{"name":"Bed Quilts","places":3}]`, `[8,{"name":"Wall Quilts","places":3}]`)
  newer = each(seen.replace(`"unseen"`, `"held"`), seen.replace("{beds},{walls}", "{walls},{beds}"))
  expect newer != seen
  fall_behind(tab, newer)
  call(tab, changes[each(0..changes.size)])
  expect saved_text(tab) == newer
  expect tab.is_visible("Another tab had changed the show, so that wasn't saved. Look again.")
  expect tab.is_disabled("Undo") and tab.is_disabled("Redo")
}

test "a tab that has caught up can go on" {
  (tab, other) = open_tabs_apart("/")
  other.click("Setup")
  other.type("Name of the judge", "Pat Amos")
  fall_behind(tab, saved_text(other))
  prefer(tab, 203)
  expect on_stage(tab) == [201, 203]
  prefer(tab, 203)
  expect on_stage(tab) == [204, 205]
}

test "a verdict from a tab that's behind can't contradict one that it hasn't heard of" {
  (tab, other) = open_tabs_apart("/")
  prefer(other, 203)
  fall_behind(tab, saved_text(other))
  prefer(tab, 201)
  expect tab.is_visible("That contradicts an earlier verdict.")
  expect on_stage(tab) == [204, 205]
}

test "a tab that's behind can't pin a ribbon that was withheld in another" {
  (tab, other) = open_tabs_apart("/")
  for winner in [203, 205, 203] {
    prefer(tab, winner)
    prefer(other, winner)
  }

  call(other, "Withhold it")
  fall_behind(tab, saved_text(other))
  call(tab, "Pin the ribbon")
  expect tab.texts(css(".outcome"))[0] == "Withheld by the judge"
  expect tab.is_visible("The judge has withheld that ribbon.")
}

test "Undo in a tab that's behind doesn't erase the verdicts given in another" {
  (tab, other) = open_tabs_apart("/")
  prefer(tab, 203)
  for winner in [203, 205, 205] { prefer(other, winner) }
  fall_behind(tab, saved_text(other))
  tab.click("Undo")
  tab.reload()
  expect question(tab) == "First place to No. 205?"
}

test "a verdict from a tab that's behind doesn't get into next year's show" {
  (tab, other) = open_tabs_apart("/")
  follow(other, "Start your own; Replace; Entries")
  add_sheet(other, ["Number,Title,Maker,Class", "201,Oak,Ann,Bed Quilts", "203,Elm,Bea,Bed Quilts"])
  fall_behind(tab, saved_text(other))
  prefer(tab, 203)
  go_to_contest(tab, "Bed Quilts")
  for _ in 0..2 { call(tab, "Hold") }
  expect question(tab) == "Which does the judge prefer?"
}
