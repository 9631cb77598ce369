import ./fixtures { beds, best_debut, by_hand, first_time, quilt, small_schedule, walls }

test "classes are judged first, then Best of Show, then the special awards" {
  schedule = small_schedule()
  expect schedule.ribbons().map(ribbon => schedule.full_name(ribbon)) == [
    "First place, Beds",
    "Second place, Beds",
    "Third place, Beds",
    "First place, Walls",
    "Second place, Walls",
    "Best of Show",
    "Best Hand",
    "Best Debut",
  ]
}

test "a place fits only the quilts of its class, and only if the class offers it" {
  schedule = small_schedule()
  expect schedule.fits(quilt(1, walls), :place(walls, 2))
  expect not schedule.fits(quilt(1, walls), :place(walls, 3))
  expect not schedule.fits(quilt(1, beds), :place(walls, 2))
}

test "a special award needs every one of its conditions, and its class" {
  schedule = small_schedule()
  expect schedule.fits(quilt(1, walls, conditions: [first_time, by_hand]), best_debut)
  expect not schedule.fits(quilt(1, walls, conditions: [by_hand]), best_debut)
  expect not schedule.fits(quilt(1, beds, conditions: [first_time, by_hand]), best_debut)
}

test "a class or a condition is found by a name that looks like its own" {
  var schedule = small_schedule()
  expect schedule.class_named("Children’s") == schedule.class_named("Children's")
  expect schedule.condition_named("First–time maker") == first_time
}

test "wherever a backup's count stands, no id is given twice, and the schedule reads back" {
  last_id = each(Int.min_value(), -1, 6, Int.max_value() - 2, Int.max_value())
  var schedule = Schedule { ..small_schedule(), last_id }
  edge = each(Int.min_value(), Int.max_value())
  schedule.conditions[ConditionId(edge)] = "Wool"

  // None of the new ids is kept, as if each one's award had been removed.
  var given: List<Int> = [1, 2, 3, 4, 5, 6, edge]
  for _ in 0..4 {
    id = schedule.new_id()
    expect not given.has(id)
    expect json.try_decode<Schedule>(json.encode(schedule)) == schedule
    given.push(id)
  }
}
