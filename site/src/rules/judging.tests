// Whole shows, judged through the queue and compared with a plain model.
import json
import random
import ./corrections { Correction }
import ./entries { Entry }
import ./fixtures {
  beds, best_hand, board, by_hand, first_time, judge_all, judged, quilt, show_of, walls,
}
import ./judges { Judge }
import ./passing
import ./queues { Queue, Task }
import ./schedules { Class, Keeping, Schedule }
import ./upsets { Few, Pick, Plan, Upset, picked }

fn best_first(show: Show, judge: Judge, ribbon: Ribbon) -> List<Entry> {
  show.entries.values().sorted_by(entry => judge.rank(entry.number, ribbon.contest()))
}

fn model_winners(show: Show, judge: Judge) -> Map<Ribbon, EntryNumber> {
  match show.schedule.keeping {
    :best => model_best_ribbons(show, judge)
    :first_won => model_first_won(show, judge)
  }
}

// The best quilt gets its first place and Best of Show. Then every other pair of a ribbon and a
// quilt is tried, from the best, so the order of the classes doesn't come into it.
fn model_best_ribbons(show: Show, judge: Judge) -> Map<Ribbon, EntryNumber> {
  var pairs = List<(Ribbon, Entry)>()
  for ribbon in show.schedule.ribbons() {
    if show.withheld.has(ribbon) { continue }
    for entry in show.entries.values() { pairs.push((ribbon, entry)) }
  }

  pairs.sort_by(((ribbon, entry)) => model_order(show, judge, ribbon, entry.number))
  var winners = Map<Ribbon, EntryNumber>()
  for (ribbon, entry) in pairs {
    for offered in [ribbon, Ribbon.best_of_show] {
      is_open = not winners.has(offered) and not show.withheld.has(offered)
      if is_open and model_allows(show, winners, entry, offered) { winners[offered] = entry.number }
    }
  }

  winners
}

// The lower, the better the ribbon.
fn model_grade(show: Show, ribbon: Ribbon) -> Int {
  match ribbon {
    :best_of_show => 0
    :place(_, place) => place
    :special(id) => 10 + (show.schedule.specials.keys().find(id) else panic("it's offered"))
  }
}

// The same, with equal places in the judge's own order, whether or not she has been asked.
fn model_order(show: Show, judge: Judge, ribbon: Ribbon, number: EntryNumber) -> (Int, (Int, Int)) {
  (model_grade(show, ribbon), judge.rank(number, ribbon.contest()))
}

// Each ribbon in turn goes to the best quilt that can have it. The classes come in the judge's
// order, then Best of Show, and then the special awards in the schedule's.
fn model_first_won(show: Show, judge: Judge) -> Map<Ribbon, EntryNumber> {
  ribbons = show.schedule.ribbons().sorted_by(ribbon => match ribbon {
    :place(class, _) => (1, judge.turn(:class(class)))
    :best_of_show => (2, 0)
    :special(_) => (3, 0)
  })

  var winners = Map<Ribbon, EntryNumber>()
  for ribbon in ribbons {
    if show.withheld.has(ribbon) { continue }
    best = best_first(show, judge, ribbon)
      .first_where(entry => model_allows(show, winners, entry, ribbon))
    if best is some(entry) { winners[ribbon] = entry.number }
  }

  winners
}

fn model_allows(
  show: Show,
  winners: Map<Ribbon, EntryNumber>,
  entry: Entry,
  ribbon: Ribbon,
) -> Bool {
  model_fits(show, winners, entry, ribbon) and not model_is_over(show, winners, entry, ribbon)
}

fn model_is_over(
  show: Show,
  winners: Map<Ribbon, EntryNumber>,
  entry: Entry,
  ribbon: Ribbon,
) -> Bool {
  won = winners.filter((_, number) => show.entries[number].maker.name == entry.maker.name).keys()
  counted =
    (won + [ribbon]).count(one => one != :best_of_show or show.schedule.limit_counts_best_of_show)
  show.schedule.limit is some(limit) and counted > limit
}

fn model_fits(show: Show, winners: Map<Ribbon, EntryNumber>, entry: Entry, ribbon: Ribbon) -> Bool {
  if entry.verdict != :held or entry.disqualification is not none { return false }
  is_placed = winners.any((other, holder) => other is :place(_, _) and holder == entry.number)
  match ribbon {
    :place(class, _) => entry.class == class and not is_placed
    :best_of_show => winners.get(:place(entry.class, 1)) == entry.number
    :special(id) => {
      special = show.schedule.specials[id]
      (special.class else entry.class) == entry.class
        and Set.of(entry.conditions).has_all(Set.of(special.conditions))
    }
  }
}

// The other ribbons that would stand if the quilt took this one.
fn model_kept(show: Show, entry: Entry, ribbon: Ribbon) -> Map<Ribbon, EntryNumber> {
  show.winners.filter((other, holder) => {
    is_lost = if holder == entry.number {
      ribbon.is_above(other)
    } else {
      other == :best_of_show and ribbon == :place(show.entries[holder].class, 1)
    }

    other != ribbon and not is_lost
  })
}

// Those of them that its maker could give up.
fn model_spare(show: Show, entry: Entry, ribbon: Ribbon) -> Map<Ribbon, EntryNumber> {
  kept = model_kept(show, entry, ribbon)
  top = if ribbon == :best_of_show { some(entry.number) } else { kept.get(:best_of_show) }
  kept.filter((other, holder) => {
    show.schedule.keeping == :best
      and show.entries[holder].maker.name == entry.maker.name
      and not (holder == top and model_grade(show, other) <= 1)
  })
}

fn model_is_ahead(show: Show, one: EntryNumber, other: EntryNumber) -> Bool {
  show.comparisons.made.any(made => {
    made.winner == one
      and made.contest is not :special(_)
      and (made.loser == other or model_is_ahead(show, made.loser, other))
  })
}

// The quilts that could have this ribbon while the better ones stand, with the best first.
fn model_contenders(show: Show, judge: Judge, ribbon: Ribbon) -> List<EntryNumber> {
  grade = model_grade(show, ribbon)
  allowed = best_first(show, judge, ribbon).filter(entry => {
    kept = model_kept(show, entry, ribbon)
    may_have_a_lesser = model_spare(show, entry, ribbon).any((other, holder) => {
      model_grade(show, other) > grade
        or (model_grade(show, other) == grade and not model_is_ahead(show, holder, entry.number))
    })

    model_fits(show, kept, entry, ribbon)
      and (may_have_a_lesser or not model_is_over(show, kept, entry, ribbon))
  })

  allowed.map(entry => entry.number)
}

// Answers a question, after checking it against the model.
fn answer_fairly(edit show: Show, judge: Judge, task: Task) {
  match task {
    :first_look(number) => { expect show.entries[number].status() == "Not yet seen" }
    :compare(ribbon, one, other) => {
      expect [one, other].all(number => model_contenders(show, judge, ribbon).has(number))
      expect not show.comparisons.made.any(made => {
        made.contest == ribbon.contest() and [made.winner, made.loser].sorted() == [one, other]
      })
    }
    :compare_places(ribbon, leader, one, other) => {
      entry = show.entries[leader]
      expect model_contenders(show, judge, ribbon).first() == leader
      expect model_is_over(show, model_kept(show, entry, ribbon), entry, ribbon)
      expect not model_is_ahead(show, one, other) and not model_is_ahead(show, other, one)

      var hers = model_spare(show, entry, ribbon)
      hers[ribbon] = leader
      lowest = hers.keys().map(won => model_grade(show, won)).max()
      in_doubt = hers.filter((won, _) => model_grade(show, won) == lowest).values()
      expect one != other and in_doubt.has(one) and in_doubt.has(other)
    }
    :confirm(ribbon, leader) => return pin_fairly(edit show, judge, ribbon, leader)
    :wait | :done => panic("there's nothing to answer")
  }

  judge.answer(edit show, task)
}

fn pin_fairly(edit show: Show, judge: Judge, ribbon: Ribbon, leader: EntryNumber) {
  before = copy show
  entry = before.entries[leader]
  expect model_contenders(before, judge, ribbon).first() == leader

  is_over = model_is_over(before, model_kept(before, entry, ribbon), entry, ribbon)
  spare = model_spare(before, entry, ribbon).keys().filter(_ => is_over)
  least = spare.max_by(won => model_order(before, judge, won, before.winners[won]))
  expect given_up_for(before, ribbon, leader) == least

  // Apart from those that the leader displaces, the only quilt that's worse off has lost that one.
  pin(edit show, ribbon, leader)
  for won, holder in model_kept(before, entry, ribbon) {
    if won == least {
      expect show.winners.get(won) != holder
      expect model_order(before, judge, ribbon, leader) < model_order(before, judge, won, holder)
    } else if not ribbon.is_above(won) {
      expect show.winners.any((now, same) => same == holder and (now == won or now.is_above(won)))
    }
  }
}

test "a show ends as the model says" (plan: Plan, limit: Few?) {
  show = plan.judged(limit)
  expect show.winners == model_winners(show, plan.judge)
  for number, entry in show.entries {
    expect entry.verdict == if plan.judge.holds(number) { :held } else { :released }
  }
}

test "with no limit, a show ends after any upsets as if it had been judged afresh" (
  plan: Plan,
  upsets: List<Upset>,
) {
  var show = plan.upset_by(upsets)

  // One of the upsets may have set a limit.
  show.set_schedule(Schedule { ..show.schedule, limit: none })
  plan.judge.finish(edit show)
  expect show.winners == model_winners(show, plan.judge)
}

// Under a limit, the ribbons that an upset didn't affect still stand, and still count.
test "after any upsets, each ribbon ends on the best quilt whose maker has room" (
  plan: Plan,
  limit: Few,
  upsets: List<Upset>,
) {
  var show = plan.upset_by(upsets, limit)
  plan.judge.finish(edit show)
  for ribbon in show.schedule.ribbons() {
    if show.withheld.has(ribbon) { continue }
    best = model_contenders(show, plan.judge, ribbon).first()
    expect show.winners.get(ribbon) == best
  }
}

test "after any upsets, each question is a fair one, and none is asked twice" (
  plan: Plan,
  limit: Few?,
  upsets: List<Upset>,
) {
  var show = plan.upset_by(upsets, limit)
  while plan.judge.open_tasks(show).first() is some(task) {
    answer_fairly(edit show, plan.judge, task)
  }
}

// Five classes, with so few makers that most of them reach the limit.
fn crowded_show(edit rng: random.Rng, size: Int, makers: Int) -> Show {
  var schedule = Schedule {
    ..fixtures.small_schedule(),
    limit: 1 + rng.below(3),
    limit_counts_best_of_show: rng.below(2) == 0,
    keeping: :best,
  }

  for index in 0..3 {
    id = schedule.class_named("Class {index}")
    schedule.classes[id].places = 1 + rng.below(4)
  }

  var show = Show(schedule)
  for number in 1..=size {
    class = schedule.classes.keys()[rng.below(5)]
    conditions = [by_hand, first_time].filter(_ => rng.below(2) == 0)
    show.put_entry(quilt(number, class, "Maker {rng.below(makers)}", conditions))
  }

  show
}

test "if makers keep their best, the awards are the same however the judge goes between classes" (
  judge: Judge,
) {
  set_time_limit(120s)
  var rng = random.new(Int(judge.seed))
  entered = crowded_show(edit rng, 18, 5)
  for _ in 0..2 {
    var show = copy entered
    while picked(judge.open_tasks(show), rng.below(24)) is some(task) {
      answer_fairly(edit show, judge, task)
    }

    expect show.winners == model_best_ribbons(entered, judge)
  }
}

test "if makers keep their best, late entries leave each pin fair, and the judging comes to an end" (
  judge: Judge,
) {
  set_time_limit(120s)
  var rng = random.new(Int(judge.seed))
  var show = crowded_show(edit rng, 18, 5)
  for number in 11..=18 { set_verdict(edit show, number, :released) }
  for number in 11..=18 {
    set_verdict(edit show, number, :held)
    while picked(judge.open_tasks(show), rng.below(24)) is some(task) {
      answer_fairly(edit show, judge, task)
    }
  }
}

test "in 30 shows of 120 quilts, the judge's best quilt never misses Best of Show" {
  set_time_limit(120s)
  judge = Judge { seed: u16(each(0..30)) }
  var rng = random.new(Int(judge.seed))
  var show = crowded_show(edit rng, 120, 12)
  show.set_schedule(Schedule { ..show.schedule, limit: 2, limit_counts_best_of_show: true })
  judge.finish(edit show)
  expect show.winners.get(:best_of_show) == best_first(show, judge, :best_of_show)[0].number
  expect show.winners == model_best_ribbons(show, judge)
}

test "after any upsets, a show reads back as it was saved" (
  plan: Plan,
  limit: Few?,
  upsets: List<Upset>,
) {
  show = plan.upset_by(upsets, limit)
  saved = json.encode(show)
  expect json.try_decode<Show>(saved) == show

  // The desk tells by this text whether another tab has changed the show.
  expect json.try_decode<Show>(saved).map(again => json.encode(again)) == saved
}

test "a show that's all judged again ends as the second judge would have it" (
  plan: Plan,
  limit: Few?,
  second: Judge,
) {
  var show = plan.judged(limit)
  for contest in show.schedule.contests() { judge_again(edit show, contest) }
  second.finish(edit show)
  expect show.winners == model_winners(show, second)
}

test "judging a class again forgets just what was said in it, or of its quilts outside special awards" (
  plan: Plan,
  limit: Few?,
  upsets: List<Upset>,
  pick: Pick,
) {
  var show = plan.upset_by(upsets, limit)
  plan.judge.finish(edit show)
  class = picked(show.schedule.classes.keys(), pick) else return
  kept = show.comparisons.made.filter(made => {
    is_elsewhere = [made.winner, made.loser].all(number => show.entries[number].class != class)
    made.contest is :special(_) or (is_elsewhere and made.contest != :class(class))
  })

  judge_again(edit show, :class(class))
  expect show.comparisons.made == kept
}

test "a judge who has changed her mind can always finish" (
  plan: Plan,
  limit: Few?,
  upsets: List<Upset>,
  second: Judge,
) {
  var show = plan.upset_by(upsets, limit)
  second.finish(edit show)
  expect Queue(show).next_contest() is none
  expect show.entries.all((_, entry) => entry.status() != "Not yet seen")
}

test "a disqualification leaves the judge no ribbon to pin that could have passed down" (
  plan: Plan,
  limit: Few?,
  pick: Pick,
) {
  before = plan.judged(limit)
  var show = copy before
  passing.disqualify(edit show, picked(show.entries.keys(), pick) else return, "")
  for ribbon, _ in before.winners {
    could_pass = Queue(show).step(ribbon) is :confirm(heir)
      and not model_is_over(
        show,
        model_kept(show, show.entries[heir], ribbon),
        show.entries[heir],
        ribbon,
      )
    is_kept_back = ribbon == :best_of_show and show.winners.any((first, winner) => {
      first is :place(_, 1) and not model_contenders(show, plan.judge, ribbon).has(winner)
    })

    expect show.winners.has(ribbon) or not could_pass or is_kept_back
  }
}

fn expect_no_winner_passed_over(before: Show, after: Show) {
  heir = after.winners.get(:best_of_show) else return
  if before.winners.get(:best_of_show) == heir { return }
  for ribbon, winner in after.winners {
    if ribbon is :place(_, 1) { expect winner == heir or model_is_ahead(after, heir, winner) }
  }
}

test "Best of Show passes by itself only to a quilt that's ahead of every class winner" (
  judge: Judge,
  keeping: Keeping,
) {
  set_time_limit(120s)
  var rng = random.new(Int(judge.seed))
  var before = crowded_show(edit rng, 12, 8)
  before.set_schedule(Schedule { ..before.schedule, keeping })
  judge.finish(edit before)
  best = before.winners.get(:best_of_show) else return
  class = before.schedule.classes.keys()[rng.below(5)]
  for correction in [Correction.disqualify(""), :release, :move(class)] {
    var show = copy before
    correction.apply(edit show, best)
    expect_no_winner_passed_over(before, show)

    // Once it's back, it takes first place from a quilt that may now have Best of Show.
    judge.finish(edit show)
    passing.amend(edit show, before.entries[best])
    while judge.open_tasks(show).first() is some(task) {
      earlier = copy show
      judge.answer(edit show, task)
      if task is not :confirm(:best_of_show, _) { expect_no_winner_passed_over(earlier, show) }
    }
  }
}

test "a standing ribbon keeps a maker out of Best of Show until it's taken back" {
  var show = judged([quilt(1, beds), quilt(2, beds, conditions: [by_hand])], limit: 2)
  show.withhold(:place(beds, 1))
  passing.move(edit show, 2, walls)
  judge_all(edit show)
  expect board(show) == "w 1 - | 2 - | - | 2 | -"
  show.reopen(best_hand)
  judge_all(edit show)
  expect board(show) == "w 1 - | 2 - | 2 | - | -"
}

test "with no limit, a ribbon that passes down by itself reaches its final winner" (
  plan: Plan,
  pick: Pick,
) {
  var show = plan.judged()
  Upset.disqualify(pick).apply(edit show, plan.judge)
  expected = model_winners(show, plan.judge)
  for ribbon, number in show.winners { expect expected.get(ribbon) == number }
}

test "three places among sixteen quilts take at most 22 comparisons" {
  var show = show_of(List.filled_by(16, index => quilt(index + 1, beds)))
  expect judge_all(edit show) <= 22
}

// It has 300 held quilts from 110 makers, in twelve classes.
fn large_show(judge: Judge, keeping: Keeping) -> Show {
  var schedule = Schedule { ..fixtures.small_schedule(), limit: 2, keeping }
  classes = List.filled_by(12, index => schedule.class_named("Class {index}"))
  var show = Show(schedule)
  for number in 1..=300 {
    var entry = quilt(number, classes[number % 12], "Maker {number % 110}")
    if number % 5 == 0 { entry.conditions.push(by_hand) }
    show.put_entry(entry)
  }

  judge.finish(edit show)
  show
}

test "a large show ends as the model says" {
  set_time_limit(120s)
  judge = Judge { seed: 1 }
  show = large_show(judge, each(Keeping.best, Keeping.first_won))
  expect show.winners.size == 38 and show.winners == model_winners(show, judge)
}
