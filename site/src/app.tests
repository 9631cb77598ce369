import test_tabs { css, open_tab }
import ./helpers { call, follow, go_to_contest, on_stage, prefer, question }

with test_tabs

test "an unknown address offers a way back" {
  expect open_tab("/attic").is_visible("Go to the judging table")
}

test "a mistaken verdict can be undone and redone" {
  tab = open_tab("/")
  expect tab.is_disabled("Undo")
  prefer(tab, 203)
  tab.click("Undo")
  expect on_stage(tab) == [201, 203] and tab.is_visible("Undid “No. 203 over No. 201”")
  tab.click("Redo")
  expect on_stage(tab) == [204, 205]
  tab.press("ctrl+z")
  tab.reload()
  expect on_stage(tab) == [201, 203]
}

test "two tabs share the show, and neither can undo the other's verdict" {
  (first, second) = (open_tab("/"), open_tab("/"))
  prefer(first, 203)
  prefer(second, 205)
  expect on_stage(first) == [203, 205]
  expect first.is_disabled("Undo") and second.is_enabled("Undo")
}

test "a verdict from a tab that's behind can't contradict one that it hasn't heard of" {
  (tab, other) = (open_tab("/"), open_tab("/", browser: "other"))
  prefer(other, 203)
  tab.store(:unsent, "show", other.stored(:unsent, "show"), is_heard: false)
  prefer(tab, 201)
  expect tab.is_visible("That contradicts an earlier verdict.")
  expect on_stage(tab) == [204, 205]
}

test "a tab that's behind can't pin a ribbon that was withheld in another" {
  (tab, other) = (open_tab("/"), open_tab("/", browser: "other"))
  for winner in [203, 205, 203] {
    prefer(tab, winner)
    prefer(other, winner)
  }

  call(other, "Withhold it")
  tab.store(:unsent, "show", other.stored(:unsent, "show"), is_heard: false)
  call(tab, "Pin the ribbon")
  expect tab.texts(css(".outcome"))[0] == "Withheld by the judge"
  expect tab.is_visible("The judge has withheld that ribbon.")
}

test "Undo in a tab that's behind doesn't erase the verdicts given in another" {
  (tab, other) = (open_tab("/"), open_tab("/", browser: "other"))
  prefer(tab, 203)
  for winner in [203, 205, 205] { prefer(other, winner) }
  tab.store(:unsent, "show", other.stored(:unsent, "show"), is_heard: false)
  tab.click("Undo")
  tab.reload()
  expect question(tab) == "First place to No. 205?"
}

test "a verdict from a tab that's behind doesn't get into next year's show" {
  (tab, other) = (open_tab("/"), open_tab("/", browser: "other"))
  follow(other, "Start your own; Replace; Entries; Import")
  other.type(
    "Paste rows from a spreadsheet",
    "Number,Title,Maker,Class\n201,Oak,Ann,Bed Quilts\n203,Elm,Bea,Bed Quilts",
  )
  other.click("Add them")
  tab.store(:unsent, "show", other.stored(:unsent, "show"), is_heard: false)
  prefer(tab, 203)
  go_to_contest(tab, "Bed Quilts")
  for _ in 0..2 { call(tab, "Hold") }
  expect question(tab) == "Which does the judge prefer?"
}

test "a withheld ribbon stays withheld through Setup, an import and a reload" {
  set_time_limit(120s)
  tab = open_tab("/")
  call(tab, "Withhold this ribbon")
  follow(tab, "Setup; Change the limit; Best of Show counts toward it; Save; Entries; Import")
  tab.type("Paste rows from a spreadsheet", "Title,Maker,Class\nOak,Ann Lee,Wall Quilts")
  follow(tab, "Add them; Awards")
  tab.reload()
  expect tab.texts(css(".outcome"))[3..5] == ["Withheld by the judge", "Not yet decided"]
}

test "every screen fits a phone" {
  set_time_limit(120s)
  tab = open_tab("/")
  tab.resize(360, 740)
  for screen in ["Setup", "Entries", "Judging", "Awards", "Cards"] {
    tab.click(screen)
    expect not tab.overflows_horizontally(css("html"))
  }
}

test "on a phone, choosing a contest brings its question into view" {
  set_time_limit(120s)
  tab = open_tab("/")
  tab.resize(360, 740)
  go_to_contest(tab, "Miniatures")
  expect 0.0 < tab.bounding_box(css(".stage h2")).y < 740.0
}

test "random tapping and typing never breaks the page" {
  set_time_limit(180s)
  tab = open_tab(each("/", "/setup", "/entries"))
  tab.run_random_steps(60)
  tab.reload()
  expect tab.count(css(".trouble")) == 0
}
