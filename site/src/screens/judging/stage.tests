import test_tabs { css, open_tab, wait }
import ../../helpers {
  call, choose_keeping, finish_contest, finish_show, on_stage, prefer, question,
}

with test_tabs

test "the held quilts go head to head, and nothing is asked twice" {
  tab = open_tab("/")
  expect on_stage(tab) == [201, 203]
  expect tab.texts(css(".stage hgroup p")) == ["First place · 4 unbeaten"]
  prefer(tab, 203)
  expect on_stage(tab) == [204, 205]
  prefer(tab, 204)
  prefer(tab, 203)
  expect question(tab) == "First place to No. 203?"
  call(tab, "Pin the ribbon")
  expect on_stage(tab) == [201, 204]
  prefer(tab, 201)
  call(tab, "Pin the ribbon")
  expect question(tab) == "Third place to No. 204?"
  call(tab, "Pin the ribbon")
  expect on_stage(tab) == [203, 201, 204] and tab.is_visible("Next: Miniatures")
}

test "when first place is withheld, the best quilt is offered second" {
  tab = open_tab("/")
  for winner in [203, 204, 203] { prefer(tab, winner) }
  call(tab, "Withhold it")
  expect question(tab) == "Second place to No. 203?"
  tab.click("Awards")
  expect tab.texts(css(".outcome"))[3] == "Withheld by the judge"
  expect tab.texts(css("hgroup p"))
    == ["3 ribbons awarded · 1 withheld · 9 to decide · Judged by Marian Holloway"]
}

test "a double tap gives one verdict, and a released quilt doesn't come back" {
  tab = open_tab("/")
  finish_contest(tab)
  call(tab, "Next: Miniatures")
  expect tab.is_visible("If it's held, it also contends for Best Hand Quilting.")
  tab.click("Release")
  call(tab, "Release")
  expect on_stage(tab) == [302] and tab.texts(css(".stage hgroup p")) == ["First look · 4 to see"]
  for verdict in ["Release", "Hold", "Release", "Hold"] { call(tab, verdict) }
  expect on_stage(tab) == [303, 305]
}

test "a slow double click gives one verdict, and a click a second later gives another" {
  (gap, recorded) = each((450ms, "No. 203 over No. 201"), (1s, "No. 205 over No. 204"))
  tab = open_tab("/")
  tab.click("Prefer No. 203, First of May")
  wait(gap)
  tab.click("Prefer No. 205, Crosswalk")
  expect tab.texts(css(".last-change")) == ["Recorded “{recorded}”"]
}

test "verdicts outlast a reload" {
  tab = open_tab("/")
  prefer(tab, 203)
  tab.reload()
  expect on_stage(tab) == [204, 205]
}

// The limit is two. Ruth Yoder reaches it with 101 and 204, so 302 isn't placed and 101 can't have
// Best Hand Quilting. Nor can 104, which has its class and Best of Show. That brings Priya Raman's
// 203 to two, so Best First Entry goes on to 205.
test "with the first she wins, the whole sample ends with the awards that were worked out by hand" {
  tab = open_tab("/")
  choose_keeping(tab, "the first she wins")
  finish_show(tab)
  tab.click("See the awards")
  expect tab.texts(css(".best h2")) == ["Stars over Cedar Lake"]
    and tab.is_visible("by Alma Whitfield")
  expect tab.texts(css(".outcome")).map(text => Text(text[4..7])).join(" ")
    == "104 101 106 201 203 204 301 303 304 203 205 106"
  expect tab.texts(css("hgroup p")) == ["13 ribbons awarded · Judged by Marian Holloway"]
  expect tab.count(css("main .alert")) == 0
}

// Ruth Yoder gives up 204's third place, which passes to 205, for 302's second. With that, Marcus
// Bell still has room for Best First Entry.
test "as it opens, the whole sample ends with each maker's best ribbons" {
  tab = open_tab("/")
  finish_show(tab)
  tab.click("See the awards")
  expect tab.texts(css(".best h2")) == ["Stars over Cedar Lake"]
  expect tab.texts(css(".outcome")).map(text => Text(text[4..7])).join(" ")
    == "104 101 106 201 203 205 301 302 303 203 205 106"
}
