// Whole shows, judged through the queue and compared with a plain model.
import ./entries { Entry }
import ./fixtures {
  beds, best_hand, board, by_hand, first_time, judge_all, judged, quilt, show_of, walls,
}
import ./judges { Judge }
import ./passing
import ./schedules { Schedule }

type Few = Int where 1 <= it <= 4
type Pick = Int where 0 <= it <= 11

data Sketch { maker: Few, is_wall: Bool, is_by_hand: Bool, is_first_time: Bool }
type Sketches = List<Sketch> where 1 <= it.size <= 12
data Plan { sketches: Sketches, judge: Judge, counts_best_of_show: Bool }

type Upset =
  | disqualify(Pick)
  | reinstate(Pick)
  | move(Pick)
  | release(Pick)
  | withhold(Pick)
  | reopen(Pick)
  | carry_on

fn Sketch.entry(self, number: EntryNumber) -> Entry {
  var entry = quilt(number, if @is_wall { walls } else { beds }, "Maker {@maker}")
  if @is_by_hand { entry.conditions.push(by_hand) }
  if @is_first_time { entry.conditions.push(first_time) }
  Entry { ..entry, verdict: :unseen }
}

fn Plan.entered(self, limit: Few? = none) -> Show {
  var show = Show(Schedule {
    ..fixtures.small_schedule(),
    limit,
    limit_counts_best_of_show: @counts_best_of_show,
  })

  for index, sketch in @sketches { show.add_entry(sketch.entry(index + 1)) }
  show
}

fn Plan.judged(self, limit: Few? = none) -> Show {
  var show = @entered(limit)
  @judge.finish(edit show)
  show
}

fn best_first(show: Show, judge: Judge, ribbon: Ribbon) -> List<Entry> {
  show.entries.values().sorted_by(entry => judge.rank(entry.number, ribbon.contest()))
}

// Each ribbon in turn goes to the best quilt that can have it. The classes come in the judge's
// order, then Best of Show, and then the special awards in the schedule's.
fn model_winners(show: Show, judge: Judge) -> Map<Ribbon, EntryNumber> {
  ribbons = show.schedule.ribbons().sorted_by(ribbon => match ribbon {
    :place(class, _) => (1, judge.turn(:class(class)))
    :best_of_show => (2, 0)
    :special(_) => (3, 0)
  })

  var winners = Map<Ribbon, EntryNumber>()
  for ribbon in ribbons {
    if show.withheld.has(ribbon) { continue }
    best = best_first(show, judge, ribbon)
      .first_where(entry => model_allows(show, winners, entry, ribbon))
    if best is some(entry) { winners[ribbon] = entry.number }
  }

  winners
}

fn model_allows(
  show: Show,
  winners: Map<Ribbon, EntryNumber>,
  entry: Entry,
  ribbon: Ribbon,
) -> Bool {
  if entry.verdict != :held or entry.disqualification is not none { return false }
  won = winners.filter((_, number) => show.entries[number].maker.name == entry.maker.name).keys()
  counted =
    (won + [ribbon]).count(one => one != :best_of_show or show.schedule.limit_counts_best_of_show)
  if show.schedule.limit is some(limit) and counted > limit { return false }

  is_placed = winners.any((other, holder) => other is :place(_, _) and holder == entry.number)
  match ribbon {
    :place(class, _) => entry.class == class and not is_placed
    :best_of_show => winners.get(:place(entry.class, 1)) == entry.number
    :special(id) => {
      special = show.schedule.specials[id]
      (special.class else entry.class) == entry.class
        and Set.of(entry.conditions).has_all(Set.of(special.conditions))
    }
  }
}

fn apply(edit show: Show, judge: Judge, upset: Upset) {
  entries = show.entries.values()
  ribbons = show.schedule.ribbons()
  match upset {
    :disqualify(pick) => passing.disqualify(edit show, entries[pick % entries.size].number, "")
    :reinstate(pick) => passing.amend(edit show, Entry {
      ..entries[pick % entries.size],
      verdict: :held,
      disqualification: none,
    })
    :move(pick) => {
      entry = entries[pick % entries.size]
      passing.move(edit show, entry.number, if entry.class == beds { walls } else { beds })
    }
    :release(pick) =>
      passing.amend(edit show, Entry { ..entries[pick % entries.size], verdict: :released })
    :withhold(pick) => show.withhold(ribbons[pick % ribbons.size])
    :reopen(pick) => show.reopen(ribbons[pick % ribbons.size])
    :carry_on => judge.finish(edit show)
  }
}

test "a show ends as the model says" (plan: Plan, limit: Few?) {
  show = plan.judged(limit)
  expect show.winners == model_winners(show, plan.judge)
  for number, entry in show.entries {
    expect entry.verdict == if plan.judge.holds(number) { :held } else { :released }
  }
}

test "with no limit, a show ends after any upsets as if it had been judged afresh" (
  plan: Plan,
  upsets: List<Upset>,
) {
  var show = plan.judged()
  for upset in upsets { apply(edit show, plan.judge, upset) }
  plan.judge.finish(edit show)
  expect show.winners == model_winners(show, plan.judge)
}

// Under a limit, the ribbons that an upset didn't affect still stand, and still count.
test "after any upsets, each ribbon ends on the best quilt whose maker has room" (
  plan: Plan,
  limit: Few,
  upsets: List<Upset>,
) {
  var show = plan.judged(limit)
  for upset in upsets { apply(edit show, plan.judge, upset) }
  plan.judge.finish(edit show)
  for ribbon in show.schedule.ribbons() {
    if show.withheld.has(ribbon) { continue }
    best = best_first(show, plan.judge, ribbon).first_where(entry => {
      kept = show.winners.filter(
        (other, holder) => other != ribbon
          and not (holder == entry.number and ribbon.is_above(other))
      )
      model_allows(show, kept, entry, ribbon)
    })

    expect show.winners.get(ribbon) == best?.number
  }
}

test "a standing ribbon keeps a maker out of Best of Show until it's taken back" {
  var show = judged([quilt(1, beds), quilt(2, beds, conditions: [by_hand])], limit: 2)
  show.withhold(:place(beds, 1))
  passing.move(edit show, 2, walls)
  judge_all(edit show)
  expect board(show) == "w 1 - | 2 - | - | 2 | -"
  show.reopen(best_hand)
  judge_all(edit show)
  expect board(show) == "w 1 - | 2 - | 2 | - | -"
}

test "with no limit, a ribbon that passes down by itself reaches its final winner" (
  plan: Plan,
  pick: Pick,
) {
  var show = plan.judged()
  apply(edit show, plan.judge, :disqualify(pick))
  expected = model_winners(show, plan.judge)
  for ribbon, number in show.winners { expect expected.get(ribbon) == number }
}

test "three places among sixteen quilts take at most 22 comparisons" {
  var show = show_of(List.filled_by(16, index => quilt(index + 1, beds)))
  expect judge_all(edit show) <= 22
}

// It has 300 held quilts from 110 makers, in twelve classes.
fn large_show(judge: Judge) -> Show {
  var schedule = Schedule { ..fixtures.small_schedule(), limit: 2 }
  classes = List.filled_by(12, index => schedule.class_named("Class {index}"))
  var show = Show(schedule)
  for number in 1..=300 {
    var entry = quilt(number, classes[number % 12], "Maker {number % 110}")
    if number % 5 == 0 { entry.conditions.push(by_hand) }
    show.put_entry(entry)
  }

  judge.finish(edit show)
  show
}

test "a large show ends as the model says" {
  set_time_limit(120s)
  judge = Judge { seed: 1 }
  show = large_show(judge)
  expect show.winners.size == 38 and show.winners == model_winners(show, judge)
}
