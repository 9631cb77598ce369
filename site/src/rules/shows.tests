import ./fixtures { beds, best_hand, board, by_hand, quilt, show_of, walls }

test "a ribbon is refused to a quilt that's released, disqualified or of the wrong kind" {
  var show = show_of([
    quilt(1, beds),
    Entry { ..quilt(2, beds), verdict: :released },
    Entry { ..quilt(3, beds), disqualification: "A kit" },
  ])
  expect show.give(:place(beds, 1), each(2, 3)) fails Refusal.not_eligible
  expect show.give(
    each(Ribbon.place(walls, 1), best_hand, Ribbon.best_of_show),
    1,
  ) fails Refusal.not_eligible
  show.give(:place(beds, 1), 1)
  show.give(:best_of_show, 1)
  expect board(show) == "1 - - | - - | 1 | - | -"
}

test "a quilt that has a place can't have a lower one too" {
  var show = show_of([quilt(1, beds)])
  show.give(:place(beds, 1), 1)
  expect show.give(:place(beds, 2), 1) fails Refusal.not_eligible
}

test "the limit follows a maker across classes, however the name is typed" {
  var show = show_of([quilt(1, beds, "Ann Lee"), quilt(2, walls, " ann  LEE")], limit: 1)
  show.give(:place(beds, 2), 1)
  expect show.give(:place(walls, 1), 2) fails Refusal.not_eligible

  // Moving up isn't a second ribbon.
  show.give(:place(beds, 1), 1)
  expect board(show) == "1 - - | - - | - | - | -"
}

test "the limit follows a maker from a sheet to a tablet, which curls her apostrophe" {
  var show = show_of([quilt(1, beds, "Mary O'Brien")], limit: 1)
  on_tablet = each("Mary O’Brien", "Mary\u{202f}O'Brien", "Mary O'Brien\u{200e}")
  show.add_entry(quilt(2, walls, on_tablet))
  show.give(:place(beds, 1), 1)
  expect show.give(:place(walls, 1), 2) fails Refusal.not_eligible
}

test "Best of Show counts toward the limit unless the guild says otherwise" {
  var show = show_of([quilt(1, beds)], limit: 1)
  show.give(:place(beds, 1), 1)
  expect show.give(:best_of_show, 1) fails Refusal.not_eligible
  show.set_schedule(Schedule { ..show.schedule, limit_counts_best_of_show: false })
  show.give(:best_of_show, 1)
}

test "neither a lower limit nor a corrected name can put a maker over" {
  var show =
    show_of([quilt(1, beds, "Ann"), quilt(2, beds, "Ann"), quilt(3, beds, "Anne")], limit: 2)
  for place in 1..=3 { show.give(:place(beds, place), place) }
  expect show.set_schedule(Schedule { ..show.schedule, limit: 1 }) fails Refusal.over_limit("Ann")
  expect show.put_entry(quilt(3, beds, "Ann")) fails Refusal.over_limit("Ann")
}

test "a corrected entry loses just the ribbon whose condition it no longer meets" {
  var show = show_of([quilt(1, beds, conditions: [by_hand])])
  show.give(:place(beds, 1), 1)
  show.give(best_hand, 1)
  show.put_entry(quilt(1, beds))
  expect board(show) == "1 - - | - - | - | - | -"
}

test "Best of Show goes with the first place that it rests on" {
  var show = show_of([quilt(1, beds), quilt(2, walls)])
  show.give(:place(beds, 1), 1)
  show.give(:place(walls, 1), 2)
  show.give(:best_of_show, 1)
  show.withhold(:place(walls, 1))
  expect board(show) == "1 - - | w - | 1 | - | -"
  show.withhold(:place(beds, 1))
  expect board(show) == "w - - | w - | - | - | -"
}
