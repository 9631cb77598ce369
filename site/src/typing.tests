// What becomes of a sentence that's typed without tapping a box first.
import test_tabs { css, open_tab }
import ./helpers { call, go_to_contest, on_stage, prefer, question, type_on }

with test_tabs

test "at a first look, a sentence is that quilt's comment, after a mark or a verdict" {
  set_time_limit(120s)
  tab = open_tab("/")
  go_to_contest(tab, "Miniatures")
  tab.click("Design: Good")
  type_on(tab, "Rich color, with very sharp points throughout.")
  expect tab.texts(css(".standing")) == List.filled(5, Text("Not yet seen"))
  expect tab.value("Judge's comments") == "Rich color, with very sharp points throughout."
  expect tab.attribute("Design: Good", "aria-pressed") == "true"

  tab.click("Hold")
  type_on(tab, "Needs a wider border.")
  expect tab.texts(css(".standing")) == ["Held"] + List.filled(4, Text("Not yet seen"))
  tab.click("Cards")
  expect tab.texts(css("[data-number='301'] .comment"))
    == ["Rich color, with very sharp points throughout."]
  expect tab.texts(css("[data-number='302'] .comment")) == ["Needs a wider border."]
}

test "a sentence does nothing at a pair, at an offer or once a contest has finished" {
  set_time_limit(120s)
  tab = open_tab("/")
  tab.click("Prefer No. 203, First of May")
  type_on(tab, "Wow, what neat points.")
  expect tab.texts(css(".last-change")) == ["Recorded “No. 203 over No. 201”"]
  expect on_stage(tab) == [204, 205]

  for winner in [204, 203] { prefer(tab, winner) }
  type_on(tab, "Wow, what neat points.")
  expect question(tab) == "First place to No. 203?"

  call(tab, "Pin the ribbon")
  prefer(tab, 201)
  for _ in 0..2 { call(tab, "Pin the ribbon") }
  finished = tab.screen()
  type_on(tab, "Wow, what neat points.")
  expect tab.screen() == finished and tab.is_visible("Next: Miniatures")
}
