import random
import ./big_shows { crowded_show }
import ./corrections { Correction }
import ./fixtures { beds, board, by_hand, judge_all, judged, quilt, seven_judged, walls }
import ./judges { Judge }
import ./judging
import ./model { model_contenders, model_is_ahead, model_is_over, model_kept, model_winners }
import ./schedules { Keeping, Schedule }
import ./upsets { Few, Pick, Plan, Upset, picked }

test "the places below a disqualified quilt move up, and its special award passes on" {
  var show = seven_judged()
  expect board(show) == "1 3 5 | 2 4 | 1 | 3 | -"
  disqualify(edit show, 3, "A kit")

  // Nos. 6 and 7 have never met, so third place goes back to the judge.
  expect board(show) == "1 5 - | 2 4 | 1 | 4 | -"
  expect judge_all(edit show) == 1
  expect board(show) == "1 5 6 | 2 4 | 1 | 4 | -"
}

test "disqualifying a quilt that won nothing changes nothing" {
  var show = seven_judged()
  disqualify(edit show, 6, "A kit")
  expect board(show) == board(seven_judged()) and Queue(show).next_contest() is none
}

test "Best of Show stands when another class's winner is disqualified" {
  var show = seven_judged()
  disqualify(edit show, 2, "A kit")
  expect board(show) == "1 3 5 | 4 - | 1 | 3 | -" and Queue(show).next_contest() is none
}

test "a disqualified Best of Show is reopened, with the new class winner in the running" {
  var show = judged([quilt(1, beds), quilt(2, beds), quilt(3, walls)])
  disqualify(edit show, 1, "A kit")
  expect board(show) == "2 - - | 3 - | - | - | -"
  expect Queue(show).step(:best_of_show) == :compare(2, 3)
}

test "under a limit, a disqualification sends back another class's first place for its maker" {
  var show = judged([quilt(1, beds, "Ann"), quilt(2, walls, "Ann"), quilt(3, walls)], limit: 1)
  disqualify(edit show, 1, "A kit")
  expect board(show) == "- - - | 3 - | - | - | -"
  expect Queue(show).step(:place(walls, 1)) == :compare(2, 3)
}

test "Best of Show meets a new class winner, if the limit had kept the old one from meeting it" {
  var show = judged(
    [quilt(1, beds, "Ann"), quilt(2, beds), quilt(3, beds, "Ann"), quilt(4, walls)],
    limit: 2,
  )
  disqualify(edit show, 1, "A kit")
  expect board(show) == "2 3 - | 4 - | 4 | - | -"
  expect Queue(show).step(:best_of_show) == :compare(2, 4)
}

test "a ribbon passes over a maker who's at the limit" {
  var show = judged(
    [
      quilt(1, beds, "Ann"),
      quilt(2, walls),
      quilt(3, walls),
      quilt(4, walls, "Ann"),
      quilt(5, walls),
    ],
    limit: 1,
  )
  disqualify(edit show, 2, "A kit")
  expect board(show) == "1 - - | 3 5 | - | - | -"
}

test "no quilt rises past a place that was withheld from it" {
  var show = judged([quilt(1, beds), quilt(2, beds)])
  show.withhold(:place(beds, 2))
  judge_all(edit show)
  disqualify(edit show, 1, "A kit")
  expect board(show) == "- w 2 | - - | - | - | -"
}

test "a special award doesn't pass down ahead of Best of Show, and use up its heir's limit" {
  var show = judged(
    [
      quilt(1, beds, conditions: [by_hand]),
      quilt(2, beds, "Ann", [by_hand]),
      quilt(3, walls),
      quilt(4, walls, "Ann"),
    ],
    limit: 3,
  )
  disqualify(edit show, 1, "A kit")
  judge_all(edit show)
  expect board(show) == "2 - - | 3 4 | 2 | - | -"
}

test "a moved quilt leaves its place, keeps its special award and challenges its new class" {
  var show = seven_judged()
  move(edit show, 3, walls)
  expect board(show) == "1 5 - | 2 4 | 1 | 3 | -"
  judge_all(edit show)
  expect board(show) == "1 5 6 | 2 3 | 1 | 3 | -"
}

test "a reinstated winner takes back its ribbons, and the others step down" {
  var show = seven_judged()
  disqualify(edit show, 1, "A kit")
  judge_all(edit show)
  amend(edit show, quilt(1, beds))
  judging.pin(edit show, :place(beds, 1), 1)
  expect board(show) == "1 3 5 | 2 4 | 2 | 3 | -"
  expect judge_all(edit show) == 0
  expect board(show) == board(seven_judged())
}

test "with no limit, a ribbon that passes down by itself reaches its final winner" (
  plan: Plan,
  pick: Pick,
) {
  var show = plan.judged()
  Upset.disqualify(pick).apply(edit show, plan.judge)
  expected = model_winners(show, plan.judge)
  for ribbon, number in show.winners { expect expected.get(ribbon) == number }
}

test "a disqualification leaves the judge no ribbon to pin that could have passed down" (
  plan: Plan,
  limit: Few?,
  pick: Pick,
) {
  before = plan.judged(limit)
  var show = copy before
  disqualify(edit show, picked(show.entries.keys(), pick) else return, "")
  for ribbon, _ in before.winners {
    could_pass = Queue(show).step(ribbon) is :confirm(heir)
      and not model_is_over(
        show,
        model_kept(show, show.entries[heir], ribbon),
        show.entries[heir],
        ribbon,
      )
    is_kept_back = ribbon == :best_of_show and show.winners.any((first, winner) => {
      first is :place(_, 1) and not model_contenders(show, plan.judge, ribbon).has(winner)
    })

    expect show.winners.has(ribbon) or not could_pass or is_kept_back
  }
}

fn expect_no_winner_passed_over(before: Show, after: Show) {
  heir = after.winners.get(:best_of_show) else return
  if before.winners.get(:best_of_show) == heir { return }
  for ribbon, winner in after.winners {
    if ribbon is :place(_, 1) { expect winner == heir or model_is_ahead(after, heir, winner) }
  }
}

test "Best of Show passes by itself only to a quilt that's ahead of every class winner" (
  judge: Judge,
  keeping: Keeping,
) {
  set_time_limit(120s)
  var rng = random.new(Int(judge.seed))
  var before = crowded_show(edit rng, 12, 8)
  before.set_schedule(Schedule { ..before.schedule, keeping })
  judge.finish(edit before)
  best = before.winners.get(:best_of_show) else return
  class = before.schedule.classes.keys()[rng.below(5)]
  for correction in [Correction.disqualify(""), :release, :move(class)] {
    var show = copy before
    correction.apply(edit show, best)
    expect_no_winner_passed_over(before, show)

    // Once it's back, it takes first place from a quilt that may now have Best of Show.
    judge.finish(edit show)
    amend(edit show, before.entries[best])
    while judge.open_tasks(show).first() is some(task) {
      earlier = copy show
      judge.answer(edit show, task)
      if task is not :confirm(:best_of_show, _) { expect_no_winner_passed_over(earlier, show) }
    }
  }
}
