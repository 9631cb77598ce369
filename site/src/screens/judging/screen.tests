import test_tabs { css, open_tab, wait }
import ../../helpers { call, finish_contest, go_to_contest, on_stage, prefer, question }

with test_tabs

test "the running order, the ribbons and the field show where the judging stands" {
  tab = open_tab("/")
  expect tab.texts(css(".progress")) == ["3 of 13 ribbons decided"]
  expect tab.texts(css(".contest small"))[..4]
    == ["Finished", "Head to head", "Hold or release", "Waiting"]
  go_to_contest(tab, "Bed Quilts")
  expect tab.texts(css(".standing"))
    == ["Second place", "Held", "Released", "First place", "Released", "Third place", "Released"]
  expect tab.screen().contains("Stars over Cedar Lake")
    and not tab.screen().contains("Alma Whitfield")
}

test "a special award lists only the quilts that meet its conditions" {
  tab = open_tab("/")
  finish_contest(tab)
  go_to_contest(tab, "Best Hand Quilting")
  expect question(tab) == "This one waits its turn"
  expect tab.texts(css(".terms")) == ["Any class · Hand quilted"]
  expect tab.texts(css(".tile b")).join(" ") == "No. 101 No. 104 No. 203 No. 204 No. 301 No. 302"
  expect tab.texts(css(".standing"))[..4]
    == ["Maker at the limit", "Held", "Held", "Maker at the limit"]
}

test "a ribbon that's been pinned can be withheld, and then offered again" {
  tab = open_tab("/")
  go_to_contest(tab, "Bed Quilts")
  tab.click("Change First place")
  call(tab, "Withhold")
  expect tab.is_visible("It would take this ribbon from No. 101, Barn Raising.")
  call(tab, "Pin the ribbon")

  // With a place withheld, nothing in the class passes on without the judge's word.
  expect question(tab) == "Third place to No. 101?"
  call(tab, "Pin the ribbon")
  expect tab.texts(css(".outcome"))
    == ["Withheld by the judge", "No. 104, Stars over Cedar Lake", "No. 101, Barn Raising"]

  tab.click("Change First place")
  tab.click("Offer it again")
  call(tab, "Pin the ribbon")
  expect on_stage(tab) == [104, 101, 106]
}

test "comparing a class again starts from its held quilts" {
  tab = open_tab("/")
  go_to_contest(tab, "Bed Quilts")
  tab.click("Compare these again")
  expect on_stage(tab) == [101, 102] and tab.texts(css(".progress")) == ["0 of 13 ribbons decided"]
}

test "the keys give the verdicts that the page shows for them" {
  tab = open_tab("/")
  expect tab.texts(css(".center kbd kbd")) == ["←", "→", "F9"]
  for (key, recorded) in [
    ("right", "No. 203 over No. 201"),
    ("left", "No. 204 over No. 205"),
    ("f2", "No. 204 over No. 205"),
    ("left", "No. 203 over No. 204"),
    ("f8", "No. 203: First place, Wall Quilts"),
    ("f9", "Withheld Second place, Wall Quilts"),
    ("f9", "Withheld Third place, Wall Quilts"),
    ("ctrl+enter", "Withheld Third place, Wall Quilts"),
    ("f2", "No. 301: Held"),
    ("f4", "No. 302: Released"),
  ] {
    tab.press(key)
    wait(1s)
    expect tab.texts(css(".last-change")) == ["Recorded “{recorded}”"]
  }
}

test "a key that's held down gives one verdict" {
  tab = open_tab("/")
  go_to_contest(tab, "Miniatures")
  tab.key_down("f2")
  wait(1s)
  tab.key_repeat("f2")
  expect on_stage(tab) == [302]
}

test "the keys still give verdicts after the Undo button is pressed" {
  tab = open_tab("/")
  for winner in [203, 205] { prefer(tab, winner) }
  tab.click("Undo")
  tab.press("left")
  expect tab.texts(css(".last-change")) == ["Recorded “No. 204 over No. 205”"]
}

test "a key gives its verdict wherever the focus is, and a letter in the comments gives none" {
  tab = open_tab("/")
  go_to_contest(tab, "Miniatures")
  call(tab, "Hold")
  tab.press_in("Judge's comments", "r")
  expect on_stage(tab) == [302]

  tab.click("Undo")
  tab.focus(
    each(
      css(".brand"),
      css("nav a", text: "Judging"),
      css("[aria-label=Redo]"),
      css(".contest[aria-current=true]"),
      css("[aria-label='Color: Good']"),
      css("[aria-label='Change No. 305']"),
      css(".stage"),
      css("textarea"),
    )
  )
  tab.press("f4")
  expect tab.texts(css(".last-change")) == ["Recorded “No. 302: Released”"]
}

test "a key gives no verdict from an open menu, or from another screen" {
  tab = open_tab("/")
  tab.click(each("Change Third place", "Change No. 205", "Setup", "Entries", "Awards", "Cards"))
  for key in ["f9", "left"] { tab.press(key) }
  expect tab.is_disabled("Undo")
}
