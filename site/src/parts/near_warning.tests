import test_tabs { css }
import ../helpers { add_sheet, lay_out_for_paper, open_form, open_own_show, preview_sheet }

with test_tabs

const sheet: List<Str> = [
  "Number,Title,Maker,Class",
  "1,Oak,Inés Ortega,Bed Quilts",
  "2,Elm,Ines Ortega,Bed Quilts",
  "3,Ash,\"Ortega, Inés\",Bed Quilts",
  "4,Fir,Ann Lee,Bed Quilts",
  "5,Yew,Anne Lee,Bed Quilts",
  "6,Bay,ann lee,Bed Quilts",
]

const group = "Inés Ortega (No. 1) · Ines Ortega (No. 2) · Ortega, Inés (No. 3)"

test "near names are warned of in the preview and in Entries, until they're corrected" {
  set_time_limit(120s)
  tab = open_own_show()
  preview_sheet(tab, sheet)
  expect tab.texts(css("dialog .near-names li")) == [group]
  tab.click("Add them")
  expect tab.texts(css(".near-names li")) == [group]
  expect tab.has_text(css(".near-names"), "each has its own award limit")
  expect tab.texts(css("hgroup p")) == ["6 quilts from 5 makers"]

  for (number, left) in [(2, "Inés Ortega (Nos. 1, 2) · Ortega, Inés (No. 3)"), (3, "")] {
    open_form(tab, number, "Edit details…")
    tab.type("Maker", "Inés Ortega")
    tab.press_in("Title", "enter")
    expect tab.texts(css(".near-names li")).join("") == left
  }

  expect tab.count(css(".near-names")) == 0
}

test "the preview lists only the groups that the sheet adds a name to" {
  set_time_limit(120s)
  tab = open_own_show()
  add_sheet(tab, sheet)
  preview_sheet(tab, ["Title,Maker,Class", "Box,Ines Ortega,Miniatures", "Gum,Lee Anne,Miniatures"])
  expect tab.texts(css("dialog .near-names li")) == ["Anne Lee (No. 5) · Lee Anne (No. 8)"]
}

test "the warning is never on the stage or on paper" {
  set_time_limit(120s)
  tab = open_own_show()
  add_sheet(tab, sheet)
  for screen in ["Judging", "Awards", "Cards"] {
    tab.click(screen)
    expect tab.count(css(".near-names")) == 0
  }

  tab.click("Entries")
  expect tab.is_visible(group)
  lay_out_for_paper(tab)
  expect not tab.is_visible(group)
}
