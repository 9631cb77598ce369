// Whole shows, judged through the queue and compared with a plain model.
import ./big_shows { large_show }
import ./fair_questions { answer_fairly }
import ./judges { Judge }
import ./model { model_contenders, model_winners }
import ./queues { Queue }
import ./schedules { Keeping, Schedule }
import ./upsets { Few, Plan, Upset }

test "a show ends as the model says" (plan: Plan, limit: Few?) {
  show = plan.judged(limit)
  expect show.winners == model_winners(show, plan.judge)
  for number, entry in show.entries {
    expect entry.verdict == if plan.judge.holds(number) { :held } else { :released }
  }
}

test "with no limit, a show ends after any upsets as if it had been judged afresh" (
  plan: Plan,
  upsets: List<Upset>,
) {
  var show = plan.upset_by(upsets)

  // One of the upsets may have set a limit.
  show.set_schedule(Schedule { ..show.schedule, limit: none })
  plan.judge.finish(edit show)
  expect show.winners == model_winners(show, plan.judge)
}

// Under a limit, the ribbons that an upset didn't affect still stand, and still count.
test "after any upsets, each ribbon ends on the best quilt whose maker has room" (
  plan: Plan,
  limit: Few,
  upsets: List<Upset>,
) {
  var show = plan.upset_by(upsets, limit)
  plan.judge.finish(edit show)
  for ribbon in show.schedule.ribbons() {
    if show.withheld.has(ribbon) { continue }
    best = model_contenders(show, plan.judge, ribbon).first()
    expect show.winners.get(ribbon) == best
  }
}

test "after any upsets, each question is a fair one, and none is asked twice" (
  plan: Plan,
  limit: Few?,
  upsets: List<Upset>,
) {
  var show = plan.upset_by(upsets, limit)
  while plan.judge.open_tasks(show).first() is some(task) {
    answer_fairly(edit show, plan.judge, task)
  }
}

test "a judge who has changed her mind can always finish" (
  plan: Plan,
  limit: Few?,
  upsets: List<Upset>,
  second: Judge,
) {
  var show = plan.upset_by(upsets, limit)
  second.finish(edit show)
  expect Queue(show).next_contest() is none
  expect show.entries.all((_, entry) => entry.status() != "Not yet seen")
}

test "a large show ends as the model says" {
  set_time_limit(120s)
  judge = Judge { seed: 1 }
  show = large_show(judge, each(Keeping.best, Keeping.first_won))
  expect show.winners.size == 38 and show.winners == model_winners(show, judge)
}
