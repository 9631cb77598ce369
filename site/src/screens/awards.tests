import test_tabs { css, open_tab }
import ../helpers { finish_show, follow, go_to_contest, lay_out_for_paper }

with test_tabs

test "the awards list each ribbon with its quilt and maker, and say that they aren't final" {
  tab = open_tab("/awards")
  expect tab.texts(css("hgroup p"))
    == ["3 ribbons awarded · 10 to decide · Judged by Marian Holloway"]
  expect tab.texts(css(".outcome"))[..4] == [
    "No. 104, Stars over Cedar Lake",
    "No. 101, Barn Raising",
    "No. 106, Tracks in the Snow",
    "Not yet decided",
  ]
  expect tab.texts(css(".maker")) == ["Alma Whitfield", "Ruth Yoder", "Inés Ortega"]
  expect tab.is_visible("Judging isn't finished, so these awards may still change.")
}

test "each winner is drawn with its own rosette and its own fabrics" {
  tab = open_tab("/awards")
  expect tab.texts(css("main .rosette:not(.faded) text")) == ["1st", "2nd", "3rd"]

  // No. 101 is in Turkey red, and a quilt's second rectangle is its border.
  border = css(".ribbon-line:nth-child(2) .patchwork > rect:nth-child(2)")
  expect tab.attribute(border, "fill") == "#a32330"
}

test "an award is marked while it has a new contender" {
  tab = open_tab("/")
  go_to_contest(tab, "Bed Quilts")
  follow(tab, "Change No. 103; Hold after all…; Hold; Awards")
  expect tab.texts(css(".ribbon-line:first-child .badge")) == ["Has a new contender"]
  expect tab.count(css(".badge")) == 1
}

test "the printed awards have every ribbon as it ended, and none of the controls" {
  set_time_limit(180s)
  tab = open_tab("/")
  go_to_contest(tab, "Bed Quilts")
  follow(tab, "Change No. 101; Disqualify…; Disqualify; Change Third place; Withhold")
  finish_show(tab)
  tab.click("Awards")
  tab.click("Print the awards")
  lay_out_for_paper(tab)
  expect tab.texts(css("hgroup > *"))
    == ["Cedar Valley Quilt Show", "12 ribbons awarded · 1 withheld · Judged by Marian Holloway"]
  expect tab.texts(css(".best-words > *"))
    == ["Best of Show", "Stars over Cedar Lake", "by Alma Whitfield", "No. 104 · Bed Quilts"]
  expect tab.texts(css(".groups h2, .ribbon-words")) == [
    "Bed Quilts",
    "First place No. 104, Stars over Cedar Lake Alma Whitfield",
    "Second place No. 106, Tracks in the Snow Inés Ortega",
    "Third place Withheld by the judge",
    "Wall Quilts",
    "First place No. 201, Midnight Carousel Keiko Mori",
    "Second place No. 203, First of May Priya Raman",
    "Third place No. 204, Low Tide Ruth Yoder",
    "Miniatures",
    "First place No. 301, A Pocketful of Pines Hattie Greene",
    "Second place No. 302, Thimble Stars Ruth Yoder",
    "Third place No. 303, Penny Candy June Okafor",
    "Special awards",
    "Best Hand Quilting No. 203, First of May Priya Raman",
    "Best First Entry No. 205, Crosswalk Marcus Bell",
    "Best Original Design No. 106, Tracks in the Snow Inés Ortega",
  ]
  expect tab.texts(css("a, button, .alert, .badge")).is_empty()
  expect not tab.overflows_horizontally(css("html, .best, .panel"))
}

test "awards that are printed early say so on the paper" {
  set_time_limit(120s)
  tab = open_tab("/awards")
  lay_out_for_paper(tab)
  expect tab.is_visible("Judging isn't finished, so these awards may still change.")
  expect tab.texts(css(".outcome")).count(text => text == "Not yet decided") == 10
}
