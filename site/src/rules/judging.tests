// Whole shows, judged through the queue and compared with a plain model.
import json
import ./entries { Entry }
import ./fixtures { beds, best_hand, board, by_hand, judge_all, judged, quilt, show_of, walls }
import ./judges { Judge }
import ./passing
import ./queues { Queue }
import ./schedules { Schedule }
import ./upsets { Few, Pick, Plan, Upset, picked }

fn best_first(show: Show, judge: Judge, ribbon: Ribbon) -> List<Entry> {
  show.entries.values().sorted_by(entry => judge.rank(entry.number, ribbon.contest()))
}

// Each ribbon in turn goes to the best quilt that can have it. The classes come in the judge's
// order, then Best of Show, and then the special awards in the schedule's.
fn model_winners(show: Show, judge: Judge) -> Map<Ribbon, EntryNumber> {
  ribbons = show.schedule.ribbons().sorted_by(ribbon => match ribbon {
    :place(class, _) => (1, judge.turn(:class(class)))
    :best_of_show => (2, 0)
    :special(_) => (3, 0)
  })

  var winners = Map<Ribbon, EntryNumber>()
  for ribbon in ribbons {
    if show.withheld.has(ribbon) { continue }
    best = best_first(show, judge, ribbon)
      .first_where(entry => model_allows(show, winners, entry, ribbon))
    if best is some(entry) { winners[ribbon] = entry.number }
  }

  winners
}

fn model_allows(
  show: Show,
  winners: Map<Ribbon, EntryNumber>,
  entry: Entry,
  ribbon: Ribbon,
) -> Bool {
  if entry.verdict != :held or entry.disqualification is not none { return false }
  won = winners.filter((_, number) => show.entries[number].maker.name == entry.maker.name).keys()
  counted =
    (won + [ribbon]).count(one => one != :best_of_show or show.schedule.limit_counts_best_of_show)
  if show.schedule.limit is some(limit) and counted > limit { return false }

  is_placed = winners.any((other, holder) => other is :place(_, _) and holder == entry.number)
  match ribbon {
    :place(class, _) => entry.class == class and not is_placed
    :best_of_show => winners.get(:place(entry.class, 1)) == entry.number
    :special(id) => {
      special = show.schedule.specials[id]
      (special.class else entry.class) == entry.class
        and Set.of(entry.conditions).has_all(Set.of(special.conditions))
    }
  }
}

// The quilts that could have this ribbon while the others stand, with the best first.
fn model_contenders(show: Show, judge: Judge, ribbon: Ribbon) -> List<EntryNumber> {
  allowed = best_first(show, judge, ribbon).filter(entry => {
    kept = show.winners.filter((other, holder) => {
      is_lost = if holder == entry.number {
        ribbon.is_above(other)
      } else {
        other == :best_of_show and ribbon == :place(show.entries[holder].class, 1)
      }

      other != ribbon and not is_lost
    })

    model_allows(show, kept, entry, ribbon)
  })

  allowed.map(entry => entry.number)
}

test "a show ends as the model says" (plan: Plan, limit: Few?) {
  show = plan.judged(limit)
  expect show.winners == model_winners(show, plan.judge)
  for number, entry in show.entries {
    expect entry.verdict == if plan.judge.holds(number) { :held } else { :released }
  }
}

test "with no limit, a show ends after any upsets as if it had been judged afresh" (
  plan: Plan,
  upsets: List<Upset>,
) {
  var show = plan.upset_by(upsets)

  // One of the upsets may have set a limit.
  show.set_schedule(Schedule { ..show.schedule, limit: none })
  plan.judge.finish(edit show)
  expect show.winners == model_winners(show, plan.judge)
}

// Under a limit, the ribbons that an upset didn't affect still stand, and still count.
test "after any upsets, each ribbon ends on the best quilt whose maker has room" (
  plan: Plan,
  limit: Few,
  upsets: List<Upset>,
) {
  var show = plan.upset_by(upsets, limit)
  plan.judge.finish(edit show)
  for ribbon in show.schedule.ribbons() {
    if show.withheld.has(ribbon) { continue }
    best = model_contenders(show, plan.judge, ribbon).first()
    expect show.winners.get(ribbon) == best
  }
}

test "after any upsets, each question is a fair one, and none is asked twice" (
  plan: Plan,
  limit: Few?,
  upsets: List<Upset>,
) {
  var show = plan.upset_by(upsets, limit)
  while plan.judge.open_tasks(show).first() is some(task) {
    if task is :first_look(number) { expect show.entries[number].status() == "Not yet seen" }
    if task is :confirm(ribbon, leader) {
      expect model_contenders(show, plan.judge, ribbon).first() == leader
    }

    if task is :compare(ribbon, one, other) {
      expect [one, other].all(number => model_contenders(show, plan.judge, ribbon).has(number))
      expect not show.comparisons.made.any(made => {
        made.contest == ribbon.contest() and [made.winner, made.loser].sorted() == [one, other]
      })
    }

    plan.judge.answer(edit show, task)
  }
}

test "after any upsets, a show reads back as it was saved" (
  plan: Plan,
  limit: Few?,
  upsets: List<Upset>,
) {
  show = plan.upset_by(upsets, limit)
  saved = json.encode(show)
  expect json.try_decode<Show>(saved) == show

  // The desk tells by this text whether another tab has changed the show.
  expect json.try_decode<Show>(saved).map(again => json.encode(again)) == saved
}

test "a show that's all judged again ends as the second judge would have it" (
  plan: Plan,
  limit: Few?,
  second: Judge,
) {
  var show = plan.judged(limit)
  for contest in show.schedule.contests() { judge_again(edit show, contest) }
  second.finish(edit show)
  expect show.winners == model_winners(show, second)
}

test "a judge who has changed her mind can always finish" (
  plan: Plan,
  limit: Few?,
  upsets: List<Upset>,
  second: Judge,
) {
  var show = plan.upset_by(upsets, limit)
  second.finish(edit show)
  expect Queue(show).next_contest() is none
  expect show.entries.all((_, entry) => entry.status() != "Not yet seen")
}

test "a disqualification leaves the judge no ribbon to pin that could have passed down" (
  plan: Plan,
  limit: Few?,
  pick: Pick,
) {
  before = plan.judged(limit)
  var show = copy before
  passing.disqualify(edit show, picked(show.entries.keys(), pick) else return, "")
  for ribbon, _ in before.winners {
    expect show.winners.has(ribbon) or Queue(show).step(ribbon) is not :confirm(_)
  }
}

test "a standing ribbon keeps a maker out of Best of Show until it's taken back" {
  var show = judged([quilt(1, beds), quilt(2, beds, conditions: [by_hand])], limit: 2)
  show.withhold(:place(beds, 1))
  passing.move(edit show, 2, walls)
  judge_all(edit show)
  expect board(show) == "w 1 - | 2 - | - | 2 | -"
  show.reopen(best_hand)
  judge_all(edit show)
  expect board(show) == "w 1 - | 2 - | 2 | - | -"
}

test "with no limit, a ribbon that passes down by itself reaches its final winner" (
  plan: Plan,
  pick: Pick,
) {
  var show = plan.judged()
  Upset.disqualify(pick).apply(edit show, plan.judge)
  expected = model_winners(show, plan.judge)
  for ribbon, number in show.winners { expect expected.get(ribbon) == number }
}

test "three places among sixteen quilts take at most 22 comparisons" {
  var show = show_of(List.filled_by(16, index => quilt(index + 1, beds)))
  expect judge_all(edit show) <= 22
}

// It has 300 held quilts from 110 makers, in twelve classes.
fn large_show(judge: Judge) -> Show {
  var schedule = Schedule { ..fixtures.small_schedule(), limit: 2 }
  classes = List.filled_by(12, index => schedule.class_named("Class {index}"))
  var show = Show(schedule)
  for number in 1..=300 {
    var entry = quilt(number, classes[number % 12], "Maker {number % 110}")
    if number % 5 == 0 { entry.conditions.push(by_hand) }
    show.put_entry(entry)
  }

  judge.finish(edit show)
  show
}

test "a large show ends as the model says" {
  set_time_limit(120s)
  judge = Judge { seed: 1 }
  show = large_show(judge)
  expect show.winners.size == 38 and show.winners == model_winners(show, judge)
}
