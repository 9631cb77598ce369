import test_tabs { css, open_tab }

with test_tabs

test "the awards list each ribbon with its quilt and maker, and say that they aren't final" {
  tab = open_tab("/awards")
  expect tab.texts(css("hgroup p"))
    == ["3 ribbons awarded · 10 to decide · Judged by Marian Holloway"]
  expect tab.texts(css(".outcome"))[..4] == [
    "No. 104, Stars over Cedar Lake",
    "No. 101, Barn Raising",
    "No. 106, Tracks in the Snow",
    "Not yet decided",
  ]
  expect tab.texts(css(".maker")) == ["Alma Whitfield", "Ruth Yoder", "Inés Ortega"]
  expect tab.is_visible("Judging isn't finished, so these awards may still change.")
}
