import test_tabs { css, open_tab }
import ./helpers { go_to_contest }

with test_tabs

test "an unknown address offers a way back" {
  expect open_tab("/attic").is_visible("Go to the judging table")
}

test "every screen fits a phone" {
  set_time_limit(120s)
  tab = open_tab("/")
  tab.resize(360, 740)
  for screen in ["Setup", "Entries", "Judging", "Awards", "Cards"] {
    tab.click(screen)
    expect not tab.overflows_horizontally(css("html"))
  }
}

test "on a phone, choosing a contest brings its question into view" {
  set_time_limit(120s)
  tab = open_tab("/")
  tab.resize(360, 740)
  go_to_contest(tab, "Miniatures")
  expect 0.0 < tab.bounding_box(css(".stage h2")).y < 740.0
}

test "random tapping and typing never breaks the page" {
  set_time_limit(180s)
  tab = open_tab(each("/", "/setup", "/entries"))
  tab.run_random_steps(60)
  tab.reload()
  expect tab.count(css(".trouble")) == 0
}
