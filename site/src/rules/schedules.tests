import ./fixtures { beds, best_debut, by_hand, first_time, quilt, small_schedule, walls }

test "classes are judged first, then Best of Show, then the special awards" {
  schedule = small_schedule()
  expect schedule.ribbons().map(ribbon => schedule.full_name(ribbon)) == [
    "First place, Beds",
    "Second place, Beds",
    "Third place, Beds",
    "First place, Walls",
    "Second place, Walls",
    "Best of Show",
    "Best Hand",
    "Best Debut",
  ]
}

test "a place fits only the quilts of its class, and only if the class offers it" {
  schedule = small_schedule()
  expect schedule.fits(quilt(1, walls), :place(walls, 2))
  expect not schedule.fits(quilt(1, walls), :place(walls, 3))
  expect not schedule.fits(quilt(1, beds), :place(walls, 2))
}

test "a special award needs every one of its conditions, and its class" {
  schedule = small_schedule()
  expect schedule.fits(quilt(1, walls, conditions: [first_time, by_hand]), best_debut)
  expect not schedule.fits(quilt(1, walls, conditions: [by_hand]), best_debut)
  expect not schedule.fits(quilt(1, beds, conditions: [first_time, by_hand]), best_debut)
}

test "a class or a condition is found by a name that looks like its own" {
  var schedule = small_schedule()
  expect schedule.class_named("Children’s") == schedule.class_named("Children's")
  expect schedule.condition_named("First–time maker") == first_time
}
