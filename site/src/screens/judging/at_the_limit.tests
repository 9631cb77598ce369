// What the page says of a quilt whose maker is at the limit. Giving up a ribbon is tried in
// best_ribbons.tests.
import test_tabs { css }
import ../../helpers {
  call, choose_keeping, finish_contest, finish_show, follow, go_to_contest, open_finished_show,
  open_show_of, question, standings,
}

with test_tabs

test "once a ribbon is withheld, its quilts are marked only if makers keep the first they win" {
  set_time_limit(120s)
  tab = open_finished_show(["1,Oak,Ann,Bed Quilts,Hand quilted"])
  go_to_contest(tab, "Best Hand Quilting")
  expect tab.texts(css(".stage hgroup > *")) == ["All the judging is done", "No ribbon was given"]
  expect standings(tab) == ["Maker at the limit"]
  call(tab, "Change Best Hand Quilting; Withhold")
  expect standings(tab) == ["Held"]
  choose_keeping(tab, "the first she wins")
  expect tab.texts(css("h1")) == ["Best Hand Quilting"] and standings(tab) == ["Maker at the limit"]
}

test "a limit of one is warned of, can be saved, and leaves nobody for Best of Show" {
  set_time_limit(120s)
  tab = open_show_of(["1,Oak,Ann,Bed Quilts", "2,Elm,Bo,Wall Quilts"])
  follow(tab, "Setup; Change the limit; Most ribbons for one maker=1")
  expect tab.texts(css("dialog .alert"))
    == ["Every class winner will be at the limit, so nobody can win Best of Show."]
  follow(tab, "Save; Judging")
  finish_show(tab)
  go_to_contest(tab, "Best of Show")
  expect tab.texts(css(".outcome")) == ["No eligible quilt"]
  expect standings(tab) == ["Maker at the limit", "Maker at the limit"]
}

test "the stage names each class winner that the limit bars from Best of Show" {
  set_time_limit(120s)
  tab = open_show_of(["1,Oak,Ann,Bed Quilts", "2,Elm,Ann,Wall Quilts", "3,Ash,Bo,Miniatures"])
  choose_keeping(tab, "the first she wins")
  for next in ["Wall Quilts", "Miniatures", "Best of Show"] {
    finish_contest(tab)
    call(tab, "Next: {next}")
  }

  expect question(tab) == "Best of Show to No. 3?"
  expect tab.texts(css(".stage .barred")) == [
    "The limit bars No. 1 and No. 2 from Best of Show. Taking back a maker's other ribbon can let her quilt contend.",
  ]
}
