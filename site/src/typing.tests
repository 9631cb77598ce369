// What becomes of a sentence that's typed without tapping a box first.
import json
import test_tabs { BrowserTab, css, open_tab, wait }
import ./helpers { call, go_to_contest, on_stage, prefer, question, saved_text, standings, type_on }
import ./rules/critiques { Critique }
import ./rules/judging { set_critique }
import ./rules/shows { Show }
import ./sample/sample { sample_show }

with test_tabs

test "at a first look, a sentence is that quilt's comment, after a mark or a verdict" {
  set_time_limit(120s)
  tab = open_tab("/")
  go_to_contest(tab, "Miniatures")
  tab.click("Design: Good")
  type_on(tab, "Rich color, with very sharp points throughout.")
  expect standings(tab) == List.filled(5, Text("Not yet seen"))
  expect tab.value("Judge's comments") == "Rich color, with very sharp points throughout."
  expect tab.attribute("Design: Good", "aria-pressed") == "true"

  tab.click("Hold")
  type_on(tab, "Needs a wider border.")
  expect standings(tab) == ["Held"] + List.filled(4, Text("Not yet seen"))
  tab.click("Cards")
  expect tab.texts(css("[data-number='301'] .comment"))
    == ["Rich color, with very sharp points throughout."]
  expect tab.texts(css("[data-number='302'] .comment")) == ["Needs a wider border."]
}

test "a sentence does nothing at a pair, at an offer or once a contest has finished" {
  set_time_limit(120s)
  tab = open_tab("/")
  tab.click("Prefer No. 203, First of May")
  type_on(tab, "Wow, what neat points.")
  expect tab.texts(css(".last-change")) == ["Recorded “No. 203 over No. 201”"]
  expect on_stage(tab) == [204, 205]

  for winner in [204, 203] { prefer(tab, winner) }
  type_on(tab, "Wow, what neat points.")
  expect question(tab) == "First place to No. 203?"

  call(tab, "Pin the ribbon")
  prefer(tab, 201)
  for _ in 0..2 { call(tab, "Pin the ribbon") }
  finished = tab.screen()
  type_on(tab, "Wow, what neat points.")
  expect tab.screen() == finished and tab.is_visible("Next: Miniatures")
}

// It opens with spaces, and has each letter by itself, capitals, digits, marks and a line break.
const any_sentence = "  w h r p n a b c d e f g i j k l m o q s t u v x y z\nWHRPN 1-9, é®? "

fn saved_show(tab: BrowserTab) -> Show {
  json.decode<Show>(saved_text(tab) else return sample_show())
}

// All that the sentence may change is the comment of the quilt whose card is up, if there's one.
fn expect_only_a_comment(tab: BrowserTab, card: Int?) {
  var expected = saved_show(tab)
  stage = tab.texts(css(".stage"))
  if card is some(number) {
    critique = copy expected.entries[number].critique
    comment = critique.comment + any_sentence
    set_critique(edit expected, number, Critique { ..critique, comment })
  }

  // That's slow enough for a menu to take a space for a press, and not for part of a name.
  tab.set_frame_rate(2)
  type_on(tab, any_sentence, gap: 1500ms)
  expect saved_show(tab) == expected and tab.texts(css(".stage")) == stage
}

test "whatever was last tapped at a first look, a sentence only adds to that quilt's comment" {
  set_time_limit(120s)
  tab = open_tab("/")
  go_to_contest(tab, "Miniatures")
  taps: List<Text> = each(
    [],
    ["Color: Good"],
    ["Hold"],
    ["Release"],
    [css(".stage h2")],
    ["Judging"],
    ["Hold", "Hold", "Undo"],
    ["Hold", "Color: Good", "Undo", "Undo", "Redo"],
    ["Judge's comments", "Color: Good"],
    ["Change First place"],
    ["Change First place", "Withhold"],
    ["Change No. 305"],
    ["Change No. 305", "Disqualify…", "Cancel"],
  )
  for target in taps { call(tab, target) }
  expect_only_a_comment(tab, on_stage(tab)[0])
  expect tab.count(css("[role=menu]")) == 0
}

test "whatever was last tapped at any other question, a sentence does nothing" {
  set_time_limit(120s)
  tab = open_tab("/")
  pair: List<Text> = ["Prefer No. 203, First of May", "Prefer No. 204, Low Tide"]
  taps: List<Text> = each(
    [],
    pair,
    pair + ["Undo"],
    pair + [pair[0]],
    pair + [pair[0], "Withhold it"],
    pair + ["Compare these again"],
    ["Withhold this ribbon"],
    ["Change Second place"],
    ["Change No. 205"],
    [css(".contest .name", text: "Best of Show")],
    [css(".contest .name", text: "Bed Quilts"), "Change First place"],
    [css(".contest .name", text: "Bed Quilts"), "Change First place", "Take it back"],
    pair + ["Awards", "Undo"],
    pair + ["Undo", "Undo", "Cards", "Redo"],
  )
  for target in taps { call(tab, target) }
  expect_only_a_comment(tab, none)
}

test "a sentence in an open comment card changes no mark, and goes to that card" {
  set_time_limit(120s)
  tab = open_tab("/")
  go_to_contest(tab, "Miniatures")
  call(tab, each("Cards; Edit card 305", "Change No. 305; Comment card…"))
  if each(false, true) { tab.click(css("dialog [aria-label='Color: Good']")) }
  expect_only_a_comment(tab, 305)
}

fn tab_to(tab: BrowserTab, target: Str) {
  for _ in 0..80 {
    tab.press("tab")
    if tab.is_focused(target) { return }
  }

  panic("Tab doesn't reach it")
}

test "a button that's reached by Tab answers to Space and Enter, but not within a sentence" {
  set_time_limit(120s)
  (contest, button, recorded) = each(
    ("Miniatures", "Hold", "No. 301: Held"),
    ("Miniatures", "Color: Good", "No. 301: Color mark"),
    ("Wall Quilts", "Prefer No. 203, First of May", "No. 203 over No. 201"),
  )
  tab = open_tab("/")
  go_to_contest(tab, contest)
  var expected = sample_show()
  tab_to(tab, button)
  type_on(tab, "I see.\n")
  if contest == "Miniatures" {
    set_critique(edit expected, 301, Critique { comment: "I see.\n" })
  }

  expect saved_show(tab) == expected
  tab_to(tab, button)
  tab.press(each("space", "enter"))
  expect tab.texts(css(".last-change")) == ["Recorded “{recorded}”"]
}

test "a menu that was tapped still answers to the arrows and Enter" {
  tab = open_tab("/")
  tab.click("Change First place")
  for key in ["down", "enter"] { tab.press(key) }
  expect tab.texts(css(".last-change")) == ["Recorded “Withheld First place, Wall Quilts”"]
}

test "tapping a mark or a verdict leaves the focus in no field, so a tablet shows no keyboard" {
  tab = open_tab("/")
  go_to_contest(tab, "Miniatures")
  for target in ["Design: Good", "Hold", "Release"] {
    tab.focus("Judge's comments")
    tab.tap(target)
    wait(1s)
    expect tab.count(css("textarea:focus, input:focus")) == 0
  }
}

test "comments and verdicts can take turns, from the keyboard alone" {
  set_time_limit(120s)
  tab = open_tab("/")
  go_to_contest(tab, "Miniatures")
  for (comment, key) in [("Neat.", "f2"), ("Wavy.", "f4"), ("Bold.", "f2")] {
    type_on(tab, comment)
    tab.press(key)
  }

  expect standings(tab)[..4] == ["Held", "Released", "Held", "Not yet seen"]
  entries = saved_show(tab).entries
  expect [301, 302, 303].map(number => entries[number].critique.comment)
    == ["Neat.", "Wavy.", "Bold."]
}
