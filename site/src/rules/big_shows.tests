// Shows with more classes and quilts than those that upsets.tests generates.
import random
import ./fixtures { by_hand, first_time, quilt }
import ./judges { Judge }
import ./schedules { Keeping, Schedule }
import ./shows { Show }

// Five classes, with so few makers that most of them reach the limit.
pub fn crowded_show(edit rng: random.Rng, size: Int, makers: Int) -> Show {
  var schedule = Schedule {
    ..fixtures.small_schedule(),
    limit: 1 + rng.below(3),
    limit_counts_best_of_show: rng.below(2) == 0,
    keeping: :best,
  }

  for index in 0..3 {
    id = schedule.class_named("Class {index}")
    schedule.classes[id].places = 1 + rng.below(4)
  }

  var show = Show(schedule)
  for number in 1..=size {
    class = schedule.classes.keys()[rng.below(5)]
    conditions = [by_hand, first_time].filter(_ => rng.below(2) == 0)
    show.put_entry(quilt(number, class, "Maker {rng.below(makers)}", conditions))
  }

  show
}

// It has 300 held quilts from 110 makers, in twelve classes.
pub fn large_show(judge: Judge, keeping: Keeping) -> Show {
  var schedule = Schedule { ..fixtures.small_schedule(), limit: 2, keeping }
  classes = List.filled_by(12, index => schedule.class_named("Class {index}"))
  var show = Show(schedule)
  for number in 1..=300 {
    var entry = quilt(number, classes[number % 12], "Maker {number % 110}")
    if number % 5 == 0 { entry.conditions.push(by_hand) }
    show.put_entry(entry)
  }

  judge.finish(edit show)
  show
}
