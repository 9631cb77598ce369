// Correcting an entry's number, in "Edit details…".
import test_tabs { BrowserTab, css, open_tab }
import ../helpers {
  finish_show, follow, listed_entries, on_stage, open_backup, open_form, open_show_of,
  preview_sheet, saved_text,
}

with test_tabs

const three_quilts: List<Str> = [
  "3,Oak,Ann,Bed Quilts",
  "14,Elm,Bo,Bed Quilts",
  "20,Ash,Cy,Bed Quilts",
]

const oak = "3 | Oak | Ann | Bed Quilts | Not yet seen"
const elm = "14 | Elm | Bo | Bed Quilts | Not yet seen"
const ash = "20 | Ash | Cy | Bed Quilts | Not yet seen"
const corrected_elm = "41 | Elm | Bo | Bed Quilts | Not yet seen"

fn renumber(tab: BrowserTab, from: Int, to: Int) {
  open_form(tab, from, "Edit details…")
  tab.type("Number", "{to}")
  tab.click("Update")
}

// The block and the fabrics that the form has for an entry.
fn picture_of(tab: BrowserTab, number: Int) -> List<Text?> {
  open_form(tab, number, "Edit details…")
  expect tab.value("Number") == "{number}"
  picture = ["Block", "Fabrics"].map(group => {
    tab.attribute(css("[aria-label={group}] [aria-pressed=true]"), "aria-label")
  })

  tab.click("Cancel")
  picture
}

fn expect_elm_at_41(tab: BrowserTab) {
  tab.click("Entries")
  expect listed_entries(tab) == [oak, ash, corrected_elm]
  expect picture_of(tab, 41) == [some("Log cabin"), some("Autumn")]
  tab.click("Add entries")
  expect tab.value("Number") == "42"
  follow(tab, "Close; Cards")
  expect tab.texts(css("[data-number='41'] .names > *")) == ["No. 41 · Bed Quilts", "Elm", "Bo"]
  expect tab.count(css(".comment-card")) == 3
}

test "a corrected number is on every screen, and in a reload and a backup" {
  set_time_limit(180s)
  tab = open_show_of(three_quilts)
  expect picture_of(tab, 14) == [some("Log cabin"), some("Autumn")]
  renumber(tab, 14, 41)
  expect tab.is_visible("Updated No. 41")
  expect_elm_at_41(tab)
  tab.reload()
  expect_elm_at_41(tab)

  follow(tab, "Setup; Save a backup")
  tablet = open_tab("/setup", browser: "tablet")
  open_backup(tablet, tab.downloads()[0].body)
  expect_elm_at_41(tablet)
}

test "a number and a title are one change to undo" {
  set_time_limit(120s)
  tab = open_show_of(three_quilts)
  open_form(tab, 14, "Edit details…")
  tab.type("Number", "41")
  tab.type("Title", "Elm Leaves")
  follow(tab, "Update; Undo")
  expect listed_entries(tab) == [oak, elm, ash]
  tab.click("Redo")
  expect listed_entries(tab) == [oak, ash, "41 | Elm Leaves | Bo | Bed Quilts | Not yet seen"]
}

test "a number that's taken stops the whole form, even if its quilt is disqualified" {
  set_time_limit(120s)
  tab = open_show_of(three_quilts)
  if each(false, true) {
    open_form(tab, 3, "Disqualify…")
    tab.click("Disqualify")
  }

  before = saved_text(tab)
  open_form(tab, 14, "Edit details…")
  tab.type("Number", "3")
  tab.type("Title", "Elm Leaves")
  tab.press_in("Title", "enter")
  expect tab.texts(css("dialog .danger")) == ["There's already an entry No. 3."]
  expect tab.is_disabled("Update")
  tab.click("Cancel")
  expect listed_entries(tab)[1] == elm and saved_text(tab) == before
}

test "only a whole number from 1 to 999999 can be saved" {
  set_time_limit(120s)
  tab = open_show_of(three_quilts)
  open_form(tab, 14, "Edit details…")
  tab.type("Title", "Elm Leaves")
  for typed in ["0", "1000000", "A-12", "", "-4", "4.5"] {
    tab.type("Number", typed)
    tab.press_in("Number", "enter")
    expect tab.is_disabled("Update") and listed_entries(tab) == [oak, elm, ash]
  }

  tab.type("Number", "999999")
  tab.click("Update")
  expect listed_entries(tab) == [oak, ash, "999999 | Elm Leaves | Bo | Bed Quilts | Not yet seen"]
}

test "two numbers are swapped by way of a spare one" {
  set_time_limit(120s)
  tab = open_show_of(three_quilts)
  for (from, to) in [(3, 99), (20, 3), (99, 20)] { renumber(tab, from, to) }
  expect listed_entries(tab) == [
    "3 | Ash | Cy | Bed Quilts | Not yet seen",
    elm,
    "20 | Oak | Ann | Bed Quilts | Not yet seen",
  ]
  tab.click("Judging")
  expect on_stage(tab) == [3] and tab.texts(css(".stage .title")) == ["Ash"]
}

test "an import goes by the numbers as they now are" {
  set_time_limit(120s)
  tab = open_show_of(three_quilts)
  renumber(tab, 14, 41)
  (title, maker) = each(("Yew", "Di"), ("Elm", "Bo"))
  preview_sheet(tab, [
    "Number,Title,Maker,Class",
    "41,Elm,Bo,Bed Quilts",
    "14,{title},{maker},Bed Quilts",
  ])
  expect tab.texts(css(".left-out li"))
    == ["Row 2 is left out. It's already entered as No. 41, Elm."]
  tab.click("Add them")
  expect listed_entries(tab)
    == [oak, "14 | {title} | {maker} | Bed Quilts | Not yet seen", ash, corrected_elm]
}

test "Best of Show's number is corrected after the judging, and no ribbon moves" {
  set_time_limit(180s)
  tab = open_tab("/")
  finish_show(tab)
  tab.click("Awards")
  awards = tab.texts(css("main hgroup, .best-words, .ribbon-line"))
  tab.click("Entries")
  open_form(tab, 104, "Edit details…")
  tab.type("Number", "401")
  expect tab.texts(css(".consequences p")) == ["No ribbon changes hands."]
  follow(tab, "Update; Awards")
  expect tab.texts(css("main hgroup, .best-words, .ribbon-line"))
    == awards.map(line => line.replace("No. 104", "No. 401"))
  expect tab.has_text(css(".best-words"), "No. 401") and tab.count(css("main .alert")) == 0
  tab.click("Cards")
  expect tab.texts(css("[data-number='401'] .won b")) == ["Best of Show", "First place"]
}

// In another tab, Elm becomes No. 41 and Oak takes its old number.
fn pass_on_elms_number() {
  other = open_tab("/entries")
  for (from, to) in [(14, 41), (3, 14)] { renumber(other, from, to) }
}

test "a form that's left open stays with its quilt, and not with the number" {
  set_time_limit(120s)
  (item, button, notice, row) = each(
    (
      "Disqualify…",
      "Disqualify",
      "Disqualified No. 41",
      "41 | Elm | Bo | Bed Quilts | Disqualified",
    ),
    (
      "Move to another class…",
      "Move",
      "Moved No. 41",
      "41 | Elm | Bo | Wall Quilts | Not yet seen",
    ),
  )
  tab = open_show_of(three_quilts)
  open_form(tab, 14, item)
  pass_on_elms_number()
  expect tab.texts(css("dialog h2")) == ["{button} No. 41, Elm"]
  tab.click(button)
  expect listed_entries(tab) == ["14 | Oak | Ann | Bed Quilts | Not yet seen", ash, row]
  expect tab.is_visible(notice)
}

test "a comment card that's left open stays with its quilt" {
  set_time_limit(120s)
  tab = open_show_of(three_quilts)
  follow(tab, each("Cards; Edit card 14", "Change No. 14; Comment card…"))
  pass_on_elms_number()
  expect tab.texts(css("dialog h2")) == ["No. 41, Elm"]
  tab.type("Judge's comments", "Lovely.")
  follow(tab, "Done; Cards")
  expect tab.texts(css("[data-number='41'] .comment")) == ["Lovely."]
  expect tab.texts(css("hgroup p")) == ["3 cards for 3 makers · 2 without a comment"]
}

test "two tabs can't give one number to two quilts, even if one hasn't heard of the other" {
  set_time_limit(120s)
  tab = open_show_of(three_quilts)
  other = open_tab("/entries", browser: "other")
  other.store(:unsent, "show", saved_text(tab))
  open_form(tab, 14, "Edit details…")
  tab.type("Number", "41")
  renumber(other, 3, 41)
  tab.store(:unsent, "show", saved_text(other), is_heard: each(true, false))
  if tab.is_enabled("Update") { tab.click("Update") }
  expect tab.texts(css("dialog .danger")) == ["There's already an entry No. 41."]
  expect saved_text(tab) == saved_text(other)
}
