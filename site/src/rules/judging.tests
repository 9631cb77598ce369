// Whole shows, judged through the queue and compared with a plain model.
import json
import random
import ./big_shows { crowded_show, large_show }
import ./corrections { Correction }
import ./fair_questions { answer_fairly }
import ./fixtures { beds, best_hand, board, by_hand, judge_all, judged, quilt, show_of, walls }
import ./judges { Judge }
import ./model {
  best_first, model_best_ribbons, model_contenders, model_is_ahead, model_is_over, model_kept,
  model_winners,
}
import ./queues { Queue }
import ./schedules { Keeping, Schedule }
import ./upsets { Few, Pick, Plan, Upset, picked }

test "a show ends as the model says" (plan: Plan, limit: Few?) {
  show = plan.judged(limit)
  expect show.winners == model_winners(show, plan.judge)
  for number, entry in show.entries {
    expect entry.verdict == if plan.judge.holds(number) { :held } else { :released }
  }
}

test "with no limit, a show ends after any upsets as if it had been judged afresh" (
  plan: Plan,
  upsets: List<Upset>,
) {
  var show = plan.upset_by(upsets)

  // One of the upsets may have set a limit.
  show.set_schedule(Schedule { ..show.schedule, limit: none })
  plan.judge.finish(edit show)
  expect show.winners == model_winners(show, plan.judge)
}

// Under a limit, the ribbons that an upset didn't affect still stand, and still count.
test "after any upsets, each ribbon ends on the best quilt whose maker has room" (
  plan: Plan,
  limit: Few,
  upsets: List<Upset>,
) {
  var show = plan.upset_by(upsets, limit)
  plan.judge.finish(edit show)
  for ribbon in show.schedule.ribbons() {
    if show.withheld.has(ribbon) { continue }
    best = model_contenders(show, plan.judge, ribbon).first()
    expect show.winners.get(ribbon) == best
  }
}

test "after any upsets, each question is a fair one, and none is asked twice" (
  plan: Plan,
  limit: Few?,
  upsets: List<Upset>,
) {
  var show = plan.upset_by(upsets, limit)
  while plan.judge.open_tasks(show).first() is some(task) {
    answer_fairly(edit show, plan.judge, task)
  }
}

test "if makers keep their best, the awards are the same however the judge goes between classes" (
  judge: Judge,
) {
  set_time_limit(120s)
  var rng = random.new(Int(judge.seed))
  entered = crowded_show(edit rng, 18, 5)
  for _ in 0..2 {
    var show = copy entered
    while picked(judge.open_tasks(show), rng.below(24)) is some(task) {
      answer_fairly(edit show, judge, task)
    }

    expect show.winners == model_best_ribbons(entered, judge)
  }
}

test "if makers keep their best, late entries leave each pin fair, and the judging comes to an end" (
  judge: Judge,
) {
  set_time_limit(120s)
  var rng = random.new(Int(judge.seed))
  var show = crowded_show(edit rng, 18, 5)
  for number in 11..=18 { set_verdict(edit show, number, :released) }
  for number in 11..=18 {
    set_verdict(edit show, number, :held)
    while picked(judge.open_tasks(show), rng.below(24)) is some(task) {
      answer_fairly(edit show, judge, task)
    }
  }
}

test "in 30 shows of 120 quilts, the judge's best quilt never misses Best of Show" {
  set_time_limit(120s)
  judge = Judge { seed: u16(each(0..30)) }
  var rng = random.new(Int(judge.seed))
  var show = crowded_show(edit rng, 120, 12)
  show.set_schedule(Schedule { ..show.schedule, limit: 2, limit_counts_best_of_show: true })
  judge.finish(edit show)
  expect show.winners.get(:best_of_show) == best_first(show, judge, :best_of_show)[0].number
  expect show.winners == model_best_ribbons(show, judge)
}

test "after any upsets, a show reads back as it was saved" (
  plan: Plan,
  limit: Few?,
  upsets: List<Upset>,
) {
  show = plan.upset_by(upsets, limit)
  saved = json.encode(show)
  expect json.try_decode<Show>(saved) == show

  // The desk tells by this text whether another tab has changed the show.
  expect json.try_decode<Show>(saved).map(again => json.encode(again)) == saved
}

test "a show that's all judged again ends as the second judge would have it" (
  plan: Plan,
  limit: Few?,
  second: Judge,
) {
  var show = plan.judged(limit)
  for contest in show.schedule.contests() { judge_again(edit show, contest) }
  second.finish(edit show)
  expect show.winners == model_winners(show, second)
}

test "judging a class again forgets just what was said in it, or of its quilts outside special awards" (
  plan: Plan,
  limit: Few?,
  upsets: List<Upset>,
  pick: Pick,
) {
  var show = plan.upset_by(upsets, limit)
  plan.judge.finish(edit show)
  class = picked(show.schedule.classes.keys(), pick) else return
  kept = show.comparisons.made.filter(made => {
    is_elsewhere = [made.winner, made.loser].all(number => show.entries[number].class != class)
    made.contest is :special(_) or (is_elsewhere and made.contest != :class(class))
  })

  judge_again(edit show, :class(class))
  expect show.comparisons.made == kept
}

test "a judge who has changed her mind can always finish" (
  plan: Plan,
  limit: Few?,
  upsets: List<Upset>,
  second: Judge,
) {
  var show = plan.upset_by(upsets, limit)
  second.finish(edit show)
  expect Queue(show).next_contest() is none
  expect show.entries.all((_, entry) => entry.status() != "Not yet seen")
}

test "a disqualification leaves the judge no ribbon to pin that could have passed down" (
  plan: Plan,
  limit: Few?,
  pick: Pick,
) {
  before = plan.judged(limit)
  var show = copy before
  passing.disqualify(edit show, picked(show.entries.keys(), pick) else return, "")
  for ribbon, _ in before.winners {
    could_pass = Queue(show).step(ribbon) is :confirm(heir)
      and not model_is_over(
        show,
        model_kept(show, show.entries[heir], ribbon),
        show.entries[heir],
        ribbon,
      )
    is_kept_back = ribbon == :best_of_show and show.winners.any((first, winner) => {
      first is :place(_, 1) and not model_contenders(show, plan.judge, ribbon).has(winner)
    })

    expect show.winners.has(ribbon) or not could_pass or is_kept_back
  }
}

fn expect_no_winner_passed_over(before: Show, after: Show) {
  heir = after.winners.get(:best_of_show) else return
  if before.winners.get(:best_of_show) == heir { return }
  for ribbon, winner in after.winners {
    if ribbon is :place(_, 1) { expect winner == heir or model_is_ahead(after, heir, winner) }
  }
}

test "Best of Show passes by itself only to a quilt that's ahead of every class winner" (
  judge: Judge,
  keeping: Keeping,
) {
  set_time_limit(120s)
  var rng = random.new(Int(judge.seed))
  var before = crowded_show(edit rng, 12, 8)
  before.set_schedule(Schedule { ..before.schedule, keeping })
  judge.finish(edit before)
  best = before.winners.get(:best_of_show) else return
  class = before.schedule.classes.keys()[rng.below(5)]
  for correction in [Correction.disqualify(""), :release, :move(class)] {
    var show = copy before
    correction.apply(edit show, best)
    expect_no_winner_passed_over(before, show)

    // Once it's back, it takes first place from a quilt that may now have Best of Show.
    judge.finish(edit show)
    passing.amend(edit show, before.entries[best])
    while judge.open_tasks(show).first() is some(task) {
      earlier = copy show
      judge.answer(edit show, task)
      if task is not :confirm(:best_of_show, _) { expect_no_winner_passed_over(earlier, show) }
    }
  }
}

test "a standing ribbon keeps a maker out of Best of Show until it's taken back" {
  var show = judged([quilt(1, beds), quilt(2, beds, conditions: [by_hand])], limit: 2)
  show.withhold(:place(beds, 1))
  passing.move(edit show, 2, walls)
  judge_all(edit show)
  expect board(show) == "w 1 - | 2 - | - | 2 | -"
  show.reopen(best_hand)
  judge_all(edit show)
  expect board(show) == "w 1 - | 2 - | 2 | - | -"
}

test "with no limit, a ribbon that passes down by itself reaches its final winner" (
  plan: Plan,
  pick: Pick,
) {
  var show = plan.judged()
  Upset.disqualify(pick).apply(edit show, plan.judge)
  expected = model_winners(show, plan.judge)
  for ribbon, number in show.winners { expect expected.get(ribbon) == number }
}

test "three places among sixteen quilts take at most 22 comparisons" {
  var show = show_of(List.filled_by(16, index => quilt(index + 1, beds)))
  expect judge_all(edit show) <= 22
}

test "a large show ends as the model says" {
  set_time_limit(120s)
  judge = Judge { seed: 1 }
  show = large_show(judge, each(Keeping.best, Keeping.first_won))
  expect show.winners.size == 38 and show.winners == model_winners(show, judge)
}
