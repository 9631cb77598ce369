import test_tabs { css, open_tab, wait }
import ../../helpers { call, go_to_contest, on_stage, prefer }

with test_tabs

test "the keys give the verdicts that the page shows for them" {
  tab = open_tab("/")
  expect tab.texts(css(".center kbd kbd")) == ["←", "→", "F9"]
  for (key, recorded) in [
    ("right", "No. 203 over No. 201"),
    ("left", "No. 204 over No. 205"),
    ("f2", "No. 204 over No. 205"),
    ("left", "No. 203 over No. 204"),
    ("f8", "No. 203: First place, Wall Quilts"),
    ("f9", "Withheld Second place, Wall Quilts"),
    ("f9", "Withheld Third place, Wall Quilts"),
    ("ctrl+enter", "Withheld Third place, Wall Quilts"),
    ("f2", "No. 301: Held"),
    ("f4", "No. 302: Released"),
  ] {
    tab.press(key)
    wait(1s)
    expect tab.texts(css(".last-change")) == ["Recorded “{recorded}”"]
  }
}

test "a key that's held down gives one verdict" {
  tab = open_tab("/")
  go_to_contest(tab, "Miniatures")
  tab.key_down("f2")
  wait(1s)
  tab.key_repeat("f2")
  expect on_stage(tab) == [302]
}

test "the keys still give verdicts after the Undo button is pressed" {
  tab = open_tab("/")
  for winner in [203, 205] { prefer(tab, winner) }
  tab.click("Undo")
  tab.press("left")
  expect tab.texts(css(".last-change")) == ["Recorded “No. 204 over No. 205”"]
}

test "a key gives its verdict wherever the focus is, and a letter in the comments gives none" {
  tab = open_tab("/")
  go_to_contest(tab, "Miniatures")
  call(tab, "Hold")
  tab.press_in("Judge's comments", "r")
  expect on_stage(tab) == [302]

  tab.click("Undo")
  tab.focus(
    each(
      css(".brand"),
      css("nav a", text: "Judging"),
      css("[aria-label=Redo]"),
      css(".contest[aria-current=true]"),
      css("[aria-label='Color: Good']"),
      css("[aria-label='Change No. 305']"),
      css(".stage"),
      css("textarea"),
    )
  )
  tab.press("f4")
  expect tab.texts(css(".last-change")) == ["Recorded “No. 302: Released”"]
}

test "a key gives no verdict from an open menu, or from another screen" {
  tab = open_tab("/")
  tab.click(each("Change Third place", "Change No. 205", "Setup", "Entries", "Awards", "Cards"))
  for key in ["f9", "left"] { tab.press(key) }
  expect tab.is_disabled("Undo")
}
