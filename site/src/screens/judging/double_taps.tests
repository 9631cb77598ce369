// However a verdict is given, the stage takes no tap for half a second, and does after a second.
import test_tabs { BrowserTab, css, open_tab, wait }
import ../../helpers {
  call, finish_contest, follow, go_to_contest, on_stage, open_show_of, saved_text,
}

with test_tabs

test "a double tap gives one verdict, and a released quilt doesn't come back" {
  tab = open_tab("/")
  finish_contest(tab)
  call(tab, "Next: Miniatures")
  expect tab.is_visible("If it's held, it also contends for Best Hand Quilting.")
  tab.click("Release")
  call(tab, "Release")
  expect on_stage(tab) == [302] and tab.texts(css(".stage hgroup p")) == ["First look · 4 to see"]
  call(tab, "Release; Hold; Release; Hold")
  expect on_stage(tab) == [303, 305]
}

test "a slow double click gives one verdict, and a click a second later gives another" {
  (gap, recorded) = each((450ms, "No. 203 over No. 201"), (1s, "No. 205 over No. 204"))
  tab = open_tab("/")
  tab.click("Prefer No. 203, First of May")
  wait(gap)
  tab.click("Prefer No. 205, Crosswalk")
  expect tab.texts(css(".last-change")) == ["Recorded “{recorded}”"]
}

fn expect_a_pause(tab: BrowserTab, target: Str) {
  state = (tab.address(), saved_text(tab), tab.texts(css(".stage")))

  // A tap that's ignored doesn't make the pause longer.
  for gap in [0ms, 250ms, 250ms] {
    wait(gap)
    tab.click(target)
    expect (tab.address(), saved_text(tab), tab.texts(css(".stage"))) == state
  }

  wait(500ms)
  tab.click(target)
  expect (tab.address(), saved_text(tab), tab.texts(css(".stage"))) != state
}

test "every control on the stage pauses after each answer, from a first look to the awards" {
  set_time_limit(120s)
  tab = open_show_of(["101,Oak,Ann,Bed Quilts", "102,Elm,Bo,Bed Quilts"])
  follow(tab, "Judging; Hold")
  targets: List<Str> = each(
    [
      "Hold", "Prefer No. 101, Oak", "Pin the ribbon", "Pin the ribbon", "Next: Best of Show",
      "Pin the ribbon", "See the awards",
    ],
    ["Hold", "Withhold this ribbon", "Prefer No. 102, Elm", "Withhold it", "Withhold it"],
    ["Release", "Pin the ribbon"],
  )
  for target in targets { expect_a_pause(tab, target) }
}

test "the stage pauses after a verdict from a key, a menu or a form" {
  set_time_limit(120s)
  tab = open_tab("/")
  steps = each(
    "",
    "Change Third place; Withhold",
    "Change No. 202; Hold after all…; Hold",
    "Change No. 205; Release after all…; Release",
  )
  if steps.is_empty() { tab.press("right") } else { follow(tab, steps) }
  expect_a_pause(tab, "Withhold this ribbon")
}

test "a key has a shorter pause than a tap" {
  (gap, left) = each((250ms, 4), (350ms, 3))
  tab = open_tab("/")
  go_to_contest(tab, "Miniatures")
  tab.press("f2")
  wait(gap)
  tab.press("f2")
  expect tab.texts(css(".stage hgroup p")) == ["First look · {left} to see"]
}
