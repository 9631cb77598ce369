import test_tabs { css, open_tab }
import ../helpers { go_to_contest }

with test_tabs

test "the awards list each ribbon with its quilt and maker, and say that they aren't final" {
  tab = open_tab("/awards")
  expect tab.texts(css("hgroup p"))
    == ["3 ribbons awarded · 10 to decide · Judged by Marian Holloway"]
  expect tab.texts(css(".outcome"))[..4] == [
    "No. 104, Stars over Cedar Lake",
    "No. 101, Barn Raising",
    "No. 106, Tracks in the Snow",
    "Not yet decided",
  ]
  expect tab.texts(css(".maker")) == ["Alma Whitfield", "Ruth Yoder", "Inés Ortega"]
  expect tab.is_visible("Judging isn't finished, so these awards may still change.")
}

test "each winner is drawn with its own rosette and its own fabrics" {
  tab = open_tab("/awards")
  expect tab.texts(css("main .rosette:not(.faded) text")) == ["1st", "2nd", "3rd"]

  // No. 101 is in Turkey red, and a quilt's second rectangle is its border.
  border = css(".ribbon-line:nth-child(2) .patchwork > rect:nth-child(2)")
  expect tab.attribute(border, "fill") == "#a32330"
}

test "an award is marked while it has a new contender" {
  tab = open_tab("/")
  go_to_contest(tab, "Bed Quilts")
  for step in ["Change No. 103", "Hold after all…", "Hold", "Awards"] { tab.click(step) }
  expect tab.texts(css(".ribbon-line:first-child .badge")) == ["Has a new contender"]
  expect tab.count(css(".badge")) == 1
}
