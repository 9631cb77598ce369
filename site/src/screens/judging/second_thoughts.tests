// What the judge is asked, and what the helper is told, when a finished show is changed.
import test_tabs { css }
import ../../helpers {
  call, follow, forecast, go_to_contest, on_stage, open_finished_show, open_form, prefer, question,
}

with test_tabs

const three_quilts: List<Str> = [
  "1,Oak,Ann,Bed Quilts",
  "2,Elm,Bo,Wall Quilts,Hand quilted",
  "3,Ash,Cy,Bed Quilts",
]

test "Best of Show goes back to the judge if a class winner is barred, and the page names it" {
  set_time_limit(120s)
  tab = open_finished_show(three_quilts, "the first she wins")
  go_to_contest(tab, "Bed Quilts")
  open_form(tab, 1, "Disqualify…")
  expect forecast(tab) == [
    "First place, Bed Quilts Passes from No. 1 to No. 3, Ash",
    "Second place, Bed Quilts Leaves No. 3, and no other quilt is eligible",
    "Best of Show Leaves No. 1, and goes back to the judge. The limit bars No. 2 from it.",
  ]
  call(tab, "Disqualify")
  call(tab, "Next: Best of Show")
  expect question(tab) == "Best of Show to No. 3?"
  expect tab.texts(css(".stage .barred")) == [
    "The limit bars No. 2 from Best of Show. Taking back a maker's other ribbon can let her quilt contend.",
  ]

  go_to_contest(tab, "Best Hand Quilting")
  call(tab, "Change Best Hand Quilting; Take it back; Next: Best of Show")
  expect on_stage(tab) == [2, 3] and tab.count(css(".stage .barred")) == 0
  prefer(tab, 2)
  call(tab, "Pin the ribbon")
  go_to_contest(tab, "Best Hand Quilting")
  expect tab.texts(css(".outcome")) == ["No eligible quilt"]
}

test "after a class is compared again, its winner meets the other for Best of Show" {
  set_time_limit(120s)
  (winner, pair) = each((3, [2, 3]), (1, [1, 2]))
  tab = open_finished_show(three_quilts)
  go_to_contest(tab, "Bed Quilts")
  call(tab, "Compare these again")
  prefer(tab, winner)
  call(tab, "Pin the ribbon; Pin the ribbon; Next: Best of Show")
  expect question(tab) == "Which does the judge prefer?" and on_stage(tab) == pair
}

test "comparing the other class again leaves every ribbon elsewhere, and asks about Best of Show" {
  set_time_limit(120s)
  tab = open_finished_show(three_quilts)
  go_to_contest(tab, "Wall Quilts")
  for step in ["Compare these again", "Pin the ribbon"] {
    call(tab, step)
    tab.click("Cards")
    expect tab.texts(css("[data-number='1'] .won b")) == ["Best of Show", "First place"]
    expect tab.texts(css("[data-number='2'] .won b")).has("Best Hand Quilting")
    tab.click("Judging")
  }

  expect tab.texts(css(".contest small"))[..4]
    == ["Finished", "Finished", "Finished", "Head to head"]
  call(tab, "Next: Best of Show")
  expect on_stage(tab) == [1, 2] and tab.texts(css(".outcome")) == ["No. 1, Oak"]
}

test "the forecast lists a ribbon that had no eligible quilt and would gain one" {
  set_time_limit(120s)
  tab = open_finished_show(["1,Oak,Ann,Bed Quilts", "2,Elm,Ann,Wall Quilts"])
  follow(tab, "Entries; Change No. 1; Disqualify…")
  expect forecast(tab) == [
    "First place, Bed Quilts Leaves No. 1, and no other quilt is eligible",
    "First place, Wall Quilts Gains an eligible quilt, and goes back to the judge",
    "Best of Show Leaves No. 1, and goes back to the judge",
  ]
  call(tab, "Disqualify; Judging; Next: Wall Quilts")
  expect question(tab) == "First place to No. 2?"
}
