import test_tabs { css, open_tab }
import ./helpers { call, go_to_contest, open_show_of }

with test_tabs

test "the example in README.md runs as shown" {
  set_time_limit(120s)
  tab = open_show_of([
    "1,Ohio Star,Ann Lee,Bed Quilts,Hand quilted",
    "2,Log Cabin,Bo Ray,Bed Quilts,Hand quilted",
    "3,Nine Patch,Cy Fox,Bed Quilts,",
    "4,Tulips,Di Park,Wall Quilts,",
  ])
  call(tab, "Judging; Hold; Hold; Release; Prefer No. 1, Ohio Star")
  call(tab, "Pin the ribbon; Pin the ribbon; Next: Wall Quilts")
  call(tab, "Hold; Pin the ribbon; Next: Best of Show")
  call(tab, "Prefer No. 1, Ohio Star; Pin the ribbon; Next: Best Hand Quilting")
  call(tab, "Pin the ribbon; See the awards")
  expect tab.texts(css(".best-words > *"))
    == ["Best of Show", "Ohio Star", "by Ann Lee", "No. 1 · Bed Quilts"]
  expect tab.texts(css(".groups h2, .ribbon-words"))
      .filter(line => not line.ends_with("No eligible quilt"))
    == [
      "Bed Quilts",
      "First place No. 1, Ohio Star Ann Lee",
      "Second place No. 2, Log Cabin Bo Ray",
      "Wall Quilts",
      "First place No. 4, Tulips Di Park",
      "Miniatures",
      "Special awards",
      "Best Hand Quilting No. 2, Log Cabin Bo Ray",
    ]
  tab.click("Cards")
  expect tab.count(css(".comment-card")) == 4 and tab.count(css("[data-number='3']")) == 1
}

test "an unknown address offers a way back" {
  expect open_tab("/attic").is_visible("Go to the judging table")
}

test "every screen fits a phone" {
  set_time_limit(120s)
  tab = open_tab("/")
  tab.resize(360, 740)
  for screen in ["Setup", "Entries", "Judging", "Awards", "Cards"] {
    tab.click(screen)
    expect not tab.overflows_horizontally(css("html"))
  }
}

test "on a phone, choosing a contest brings its question into view" {
  set_time_limit(120s)
  tab = open_tab("/")
  tab.resize(360, 740)
  go_to_contest(tab, "Miniatures")
  expect 0.0 < tab.bounding_box(css(".stage h2")).y < 740.0
}

test "random tapping and typing never breaks the page" {
  set_time_limit(180s)
  tab = open_tab(each("/", "/setup", "/entries"))
  tab.run_random_steps(60)
  tab.reload()
  expect tab.count(css(".trouble")) == 0
}
