import test_tabs { css, open_tab }
import ../../helpers {
  add_sheet, call, choose_keeping, finish_show, follow, on_stage, prefer, question,
}

with test_tabs

test "the held quilts go head to head, and nothing is asked twice" {
  tab = open_tab("/")
  expect on_stage(tab) == [201, 203]
  expect tab.texts(css(".stage hgroup p")) == ["First place · 4 unbeaten"]
  prefer(tab, 203)
  expect on_stage(tab) == [204, 205]
  prefer(tab, 204)
  prefer(tab, 203)
  expect question(tab) == "First place to No. 203?"
  call(tab, "Pin the ribbon")
  expect on_stage(tab) == [201, 204]
  prefer(tab, 201)
  call(tab, "Pin the ribbon")
  expect question(tab) == "Third place to No. 204?"
  call(tab, "Pin the ribbon")
  expect on_stage(tab) == [203, 201, 204] and tab.is_visible("Next: Miniatures")
}

test "when first place is withheld, the best quilt is offered second" {
  tab = open_tab("/")
  for winner in [203, 204, 203] { prefer(tab, winner) }
  call(tab, "Withhold it")
  expect question(tab) == "Second place to No. 203?"
  tab.click("Awards")
  expect tab.texts(css(".outcome"))[3] == "Withheld by the judge"
  expect tab.texts(css("hgroup p"))
    == ["3 ribbons awarded · 1 withheld · 9 to decide · Judged by Marian Holloway"]
}

test "a withheld ribbon stays withheld through Setup, an import and a reload" {
  set_time_limit(120s)
  tab = open_tab("/")
  call(tab, "Withhold this ribbon")
  follow(tab, "Setup; Change the limit; Best of Show counts toward it; Save; Entries")
  add_sheet(tab, ["Title,Maker,Class", "Oak,Ann Lee,Wall Quilts"])
  tab.click("Awards")
  tab.reload()
  expect tab.texts(css(".outcome"))[3..5] == ["Withheld by the judge", "Not yet decided"]
}

// The limit is two. Ruth Yoder reaches it with 101 and 204, so 302 isn't placed and 101 can't have
// Best Hand Quilting. Nor can 104, which has its class and Best of Show. That brings Priya Raman's
// 203 to two, so Best First Entry goes on to 205.
test "with the first she wins, the whole sample ends with the awards that were worked out by hand" {
  tab = open_tab("/")
  choose_keeping(tab, "the first she wins")
  finish_show(tab)
  tab.click("See the awards")
  expect tab.texts(css(".best h2")) == ["Stars over Cedar Lake"]
    and tab.is_visible("by Alma Whitfield")
  expect tab.texts(css(".outcome")).map(text => Text(text[4..7])).join(" ")
    == "104 101 106 201 203 204 301 303 304 203 205 106"
  expect tab.texts(css("hgroup p")) == ["13 ribbons awarded · Judged by Marian Holloway"]
  expect tab.count(css("main .alert")) == 0
}

// Ruth Yoder gives up 204's third place, which passes to 205, for 302's second. With that, Marcus
// Bell still has room for Best First Entry.
test "as it opens, the whole sample ends with each maker's best ribbons" {
  tab = open_tab("/")
  finish_show(tab)
  tab.click("See the awards")
  expect tab.texts(css(".best h2")) == ["Stars over Cedar Lake"]
  expect tab.texts(css(".outcome")).map(text => Text(text[4..7])).join(" ")
    == "104 101 106 201 203 205 301 302 303 203 205 106"
}
