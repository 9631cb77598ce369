import test_tabs { css, open_tab }
import ./helpers { call, fall_behind, on_stage, open_tabs_apart, prefer, saved_text }

with test_tabs

// Each way of changing the show, as the controls that it takes.
const changes: List<Text> = [
  "Undo",
  "Redo",
  "Prefer No. 204, Low Tide",
  "Withhold this ribbon",
  "Compare these again",
  "Change No. 202; Hold after all…; Hold",
  "Start your own; Replace",
  "Setup; Change the limit; Best of Show counts toward it; Save",
  "Cards; Edit card 301; Color: Good",
]

test "a tab changes only the show that it's showing, and catches up if it's behind" {
  set_time_limit(120s)
  tab = open_tab("/")
  for winner in [203, 205] { prefer(tab, winner) }
  tab.click("Undo")
  seen = saved_text(tab) else panic("nothing was saved")

  // Another tab has given a verdict, or has only put the classes in a new order.
  (beds, walls) = (`[7,{"name":"Bed Quilts","places":3}]`, `[8,{"name":"Wall Quilts","places":3}]`)
  newer = each(seen.replace(`"unseen"`, `"held"`), seen.replace("{beds},{walls}", "{walls},{beds}"))
  expect newer != seen
  fall_behind(tab, newer)
  call(tab, changes[each(0..changes.size)])
  expect saved_text(tab) == newer
  expect tab.is_visible("Another tab had changed the show, so that wasn't saved. Look again.")
  expect tab.is_disabled("Undo") and tab.is_disabled("Redo")
}

test "a tab that has caught up can go on" {
  (tab, other) = open_tabs_apart("/")
  other.click("Setup")
  other.type("Name of the judge", "Pat Amos")
  fall_behind(tab, saved_text(other))
  prefer(tab, 203)
  expect on_stage(tab) == [201, 203]
  prefer(tab, 203)
  expect on_stage(tab) == [204, 205]
}

test "while the browser can't save, the judging and Undo go on, and are saved once it can" {
  tab = open_tab("/")
  prefer(tab, 203)
  tab.set_storage_full(true)
  for winner in [205, 203] { prefer(tab, winner) }
  tab.click("Undo")
  prefer(tab, 205)
  tab.set_storage_full(false)
  call(tab, "Pin the ribbon")
  tab.reload()
  expect tab.texts(css(".outcome"))[0] == "No. 205, Crosswalk"
}
