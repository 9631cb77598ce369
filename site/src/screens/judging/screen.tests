import test_tabs { css, open_tab }
import ../../helpers { call, finish_contest, go_to_contest, on_stage, question, standings }

with test_tabs

test "the running order, the ribbons and the field show where the judging stands" {
  tab = open_tab("/")
  expect tab.texts(css(".progress")) == ["3 of 13 ribbons decided"]
  expect tab.texts(css(".contest small"))[..4]
    == ["Finished", "Head to head", "Hold or release", "Waiting"]
  go_to_contest(tab, "Bed Quilts")
  expect standings(tab)
    == ["Second place", "Held", "Released", "First place", "Released", "Third place", "Released"]
  expect tab.screen().contains("Stars over Cedar Lake")
    and not tab.screen().contains("Alma Whitfield")
}

test "a special award lists only the quilts that meet its conditions" {
  tab = open_tab("/")
  finish_contest(tab)
  go_to_contest(tab, "Best Hand Quilting")
  expect question(tab) == "This one waits its turn"
  expect tab.texts(css(".terms")) == ["Any class · Hand quilted"]
  expect tab.texts(css(".tile b")).join(" ") == "No. 101 No. 104 No. 203 No. 204 No. 301 No. 302"
  expect standings(tab)[..4] == ["Maker at the limit", "Held", "Held", "Maker at the limit"]
}

test "a ribbon that's been pinned can be withheld, and then offered again" {
  tab = open_tab("/")
  go_to_contest(tab, "Bed Quilts")
  tab.click("Change First place")
  call(tab, "Withhold")
  expect tab.is_visible("It would take this ribbon from No. 101, Barn Raising.")
  call(tab, "Pin the ribbon")

  // With a place withheld, nothing in the class passes on without the judge's word.
  expect question(tab) == "Third place to No. 101?"
  call(tab, "Pin the ribbon")
  expect tab.texts(css(".outcome"))
    == ["Withheld by the judge", "No. 104, Stars over Cedar Lake", "No. 101, Barn Raising"]

  tab.click("Change First place")
  tab.click("Offer it again")
  call(tab, "Pin the ribbon")
  expect on_stage(tab) == [104, 101, 106]
}

test "comparing a class again starts from its held quilts" {
  tab = open_tab("/")
  go_to_contest(tab, "Bed Quilts")
  tab.click("Compare these again")
  expect on_stage(tab) == [101, 102] and tab.texts(css(".progress")) == ["0 of 13 ribbons decided"]
}
