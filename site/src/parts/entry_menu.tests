import test_tabs { css, open_tab }
import ../helpers {
  call, choose_keeping, finish_contest, finish_show, forecast, go_to_contest, on_stage, open_form,
  prefer, standings,
}

with test_tabs

test "a disqualification does what it forecast, and can be reversed" {
  tab = open_tab("/")
  go_to_contest(tab, "Bed Quilts")
  open_form(tab, 101, "Disqualify…")
  tab.type("Reason, for the maker's card", "Shown here last year.")
  expect forecast(tab) == [
    "Second place, Bed Quilts Passes from No. 101 to No. 106, Tracks in the Snow",
    "Third place, Bed Quilts Passes from No. 106 to No. 102, Monday's Wash",
  ]
  tab.click("Disqualify")
  expect on_stage(tab) == [104, 106, 102]

  tab.click("Cards")
  expect tab.texts(css("[data-number='101'] .disqualified"))
    == ["Disqualified. Shown here last year."]
  expect tab.count(css(".comment-card")) == 18 and tab.count(css("[data-number='101'] .won")) == 0

  tab.click("Judging")
  open_form(tab, 101, "Reinstate…")
  tab.click("Reinstate")
  call(tab, "Pin the ribbon")
  expect on_stage(tab) == [104, 101, 106]
}

test "disqualifying Best of Show reopens it, and leaves the other contests alone" {
  (keeping, standing, pair, barred) = each(
    ("the first she wins", "Maker at the limit", [201, 301], ". The limit bars No. 101 from it."),
    ("her best ribbons", "Held", [101, 201], ""),
  )
  tab = open_tab("/")
  choose_keeping(tab, keeping)
  finish_show(tab)
  go_to_contest(tab, "Bed Quilts")
  open_form(tab, 104, "Disqualify…")
  expect forecast(tab)[3..] == ["Best of Show Leaves No. 104, and goes back to the judge{barred}"]
  tab.click("Disqualify")
  expect tab.texts(css(".progress")) == ["12 of 13 ribbons decided"]

  // No. 101 now leads its class, but its maker has two ribbons, and No. 201 has yet to meet
  // No. 301.
  call(tab, "Next: Best of Show")
  expect standings(tab)[0] == standing and on_stage(tab) == pair
  expect tab.count(css(".stage .barred"), showing: "No. 101") == Int(not barred.is_empty())
  expect not tab.screen().contains("Ruth")
}

test "a moved quilt gives up its place, and is compared in its new class" {
  tab = open_tab("/")
  finish_contest(tab)
  tab.click("Entries")
  open_form(tab, 106, "Move to another class…")
  tab.type(css("dialog select"), "Miniatures")
  expect forecast(tab).size == 1
  tab.type(css("dialog select"), "Wall Quilts")
  expect forecast(tab) == [
    "Third place, Bed Quilts Passes from No. 106 to No. 102, Monday's Wash",
    "First place, Wall Quilts Stays with No. 201 for now, but has a new contender",
  ]
  tab.click("Move")
  tab.click("Judging")
  for winner in [201, 106] { prefer(tab, winner) }
  call(tab, "Pin the ribbon")
  expect on_stage(tab) == [201, 106, 203]
}

test "a dialog that's canceled changes nothing, and its keys don't reach the stage" {
  tab = open_tab("/")
  open_form(tab, 201, "Release after all…")
  tab.press("f9")
  tab.click("Cancel")
  expect on_stage(tab) == [201, 203] and tab.is_disabled("Undo")
}

test "the judge can change a first verdict" {
  tab = open_tab("/")
  open_form(tab, 201, "Release after all…")
  tab.click("Release")
  open_form(tab, 202, "Hold after all…")
  tab.click("Hold")
  expect on_stage(tab) == [202, 203]
}

test "a corrected name is refused if it would put its maker over the limit" {
  set_time_limit(120s)
  tab = open_tab("/")
  finish_contest(tab)
  open_form(tab, 201, "Edit details…")
  tab.type("Maker", "RUTH  YODER")
  expect tab.has_text(css("dialog .alert"), "over the award limit") and tab.is_disabled("Update")
  tab.type("Maker", "Keiko Mori-Lund")
  tab.type("Title", "Carousel")
  tab.click("Update")
  expect tab.texts(css(".outcome"))[0] == "No. 201, Carousel"
}

test "only an entry that hasn't competed can be removed" {
  tab = open_tab("/entries")
  open_form(tab, 305, "Remove…")
  tab.click("Remove")
  expect tab.texts(css("hgroup p")) == ["17 quilts from 11 makers"]
  tab.click("Undo")
  expect tab.count(css("dialog")) == 0
  tab.click("Change No. 102")
  expect not tab.is_visible("Remove…")
}
