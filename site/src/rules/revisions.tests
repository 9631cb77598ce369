import ./fixtures { beds, best_hand, board, by_hand, first_time, judged, quilt, show_of, walls }

test "nothing that's in use can be removed" {
  var show = show_of([quilt(1, beds)])
  expect Revision.remove_class(beds).apply(edit show) fails Refusal.class_has_entries
  expect Revision.remove_class(walls).apply(edit show) fails Refusal.needed_by("Best Debut")
  expect Revision.remove_condition(by_hand).apply(edit show) fails Refusal.needed_by("Best Hand")
}

test "a class can keep its own name, and can't take another's" {
  var show = show_of([])
  Revision.put_class(beds, Class { name: "BEDS" }).apply(edit show)
  expect Revision.put_class(none, Class { name: " beds" }).apply(edit show) fails Refusal.name_taken
}

test "a stricter award is taken back from a quilt that no longer qualifies" {
  var show = judged([quilt(1, beds, conditions: [by_hand])])
  expect board(show) == "1 - - | - - | 1 | 1 | -"
  Revision.put_special(SpecialId(5), Special { name: "Best Hand", conditions: [first_time] })
    .apply(edit show)
  expect board(show) == "1 - - | - - | 1 | - | -"
}

test "a place that's no longer offered is neither given nor withheld" {
  var show = judged([quilt(1, beds), quilt(2, beds)])
  show.withhold(:place(beds, 3))
  Revision.put_class(beds, Class { name: "Beds", places: 1 }).apply(edit show)
  expect show.winners.values() == [1, 1] and show.withheld.is_empty()
}

test "a new order of classes loses none" {
  var show = show_of([])
  Revision.order_classes([walls]).apply(edit show)
  expect show.schedule.classes.keys() == [walls, beds]
}

test "a change in Setup leaves withheld what the judge withheld" {
  var show = judged([quilt(1, beds, conditions: [by_hand]), quilt(2, beds)])
  for ribbon in [Ribbon.place(beds, 2), best_hand] { show.withhold(ribbon) }
  each(
    Revision.put_class(beds, Class { name: "Bed Quilts" }),
    Revision.put_condition(none, "Wool"),
    Revision.put_special(SpecialId(5), Special { name: "Judge's Choice" }),
    Revision.set_limit(3, false, :best),
  ).apply(edit show)
  expect board(show) == "1 w - | - - | 1 | w | -"
}

test "a new class replaces no other, even if a backup has lost count of the ids" {
  var show = judged([quilt(1, beds), quilt(2, beds)])
  show.set_schedule(Schedule { ..show.schedule, last_id: 0 })
  Revision.put_class(none, Class { name: "Minis", places: 1 }).apply(edit show)
  expect board(show) == "1 2 - | - - | - | 1 | - | -"
}
