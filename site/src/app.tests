import test_tabs { css, open_tab }
import ./helpers {
  add_sheet, call, fall_behind, follow, go_to_contest, on_stage, open_tabs_apart, prefer, question,
  saved_text,
}

with test_tabs

test "an unknown address offers a way back" {
  expect open_tab("/attic").is_visible("Go to the judging table")
}

test "a mistaken verdict can be undone and redone" {
  tab = open_tab("/")
  expect tab.is_disabled("Undo")
  prefer(tab, 203)
  tab.click("Undo")
  expect on_stage(tab) == [201, 203] and tab.is_visible("Undid “No. 203 over No. 201”")
  tab.click("Redo")
  expect on_stage(tab) == [204, 205]
  tab.press("ctrl+z")
  tab.reload()
  expect on_stage(tab) == [201, 203]
}

test "two tabs share the show, and neither can undo the other's verdict" {
  (first, second) = (open_tab("/"), open_tab("/"))
  prefer(first, 203)
  prefer(second, 205)
  expect on_stage(first) == [203, 205]
  expect first.is_disabled("Undo") and second.is_enabled("Undo")
}

test "a verdict from a tab that's behind can't contradict one that it hasn't heard of" {
  (tab, other) = open_tabs_apart("/")
  prefer(other, 203)
  fall_behind(tab, saved_text(other))
  prefer(tab, 201)
  expect tab.is_visible("That contradicts an earlier verdict.")
  expect on_stage(tab) == [204, 205]
}

test "a tab that's behind can't pin a ribbon that was withheld in another" {
  (tab, other) = open_tabs_apart("/")
  for winner in [203, 205, 203] {
    prefer(tab, winner)
    prefer(other, winner)
  }

  call(other, "Withhold it")
  fall_behind(tab, saved_text(other))
  call(tab, "Pin the ribbon")
  expect tab.texts(css(".outcome"))[0] == "Withheld by the judge"
  expect tab.is_visible("The judge has withheld that ribbon.")
}

test "Undo in a tab that's behind doesn't erase the verdicts given in another" {
  (tab, other) = open_tabs_apart("/")
  prefer(tab, 203)
  for winner in [203, 205, 205] { prefer(other, winner) }
  fall_behind(tab, saved_text(other))
  tab.click("Undo")
  tab.reload()
  expect question(tab) == "First place to No. 205?"
}

test "a verdict from a tab that's behind doesn't get into next year's show" {
  (tab, other) = open_tabs_apart("/")
  follow(other, "Start your own; Replace; Entries")
  add_sheet(other, ["Number,Title,Maker,Class", "201,Oak,Ann,Bed Quilts", "203,Elm,Bea,Bed Quilts"])
  fall_behind(tab, saved_text(other))
  prefer(tab, 203)
  go_to_contest(tab, "Bed Quilts")
  for _ in 0..2 { call(tab, "Hold") }
  expect question(tab) == "Which does the judge prefer?"
}

test "a withheld ribbon stays withheld through Setup, an import and a reload" {
  set_time_limit(120s)
  tab = open_tab("/")
  call(tab, "Withhold this ribbon")
  follow(tab, "Setup; Change the limit; Best of Show counts toward it; Save; Entries")
  add_sheet(tab, ["Title,Maker,Class", "Oak,Ann Lee,Wall Quilts"])
  tab.click("Awards")
  tab.reload()
  expect tab.texts(css(".outcome"))[3..5] == ["Withheld by the judge", "Not yet decided"]
}

test "every screen fits a phone" {
  set_time_limit(120s)
  tab = open_tab("/")
  tab.resize(360, 740)
  for screen in ["Setup", "Entries", "Judging", "Awards", "Cards"] {
    tab.click(screen)
    expect not tab.overflows_horizontally(css("html"))
  }
}

test "on a phone, choosing a contest brings its question into view" {
  set_time_limit(120s)
  tab = open_tab("/")
  tab.resize(360, 740)
  go_to_contest(tab, "Miniatures")
  expect 0.0 < tab.bounding_box(css(".stage h2")).y < 740.0
}

test "random tapping and typing never breaks the page" {
  set_time_limit(180s)
  tab = open_tab(each("/", "/setup", "/entries"))
  tab.run_random_steps(60)
  tab.reload()
  expect tab.count(css(".trouble")) == 0
}
