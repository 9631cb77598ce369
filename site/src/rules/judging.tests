// Whole shows, judged through the queue and compared with a plain model. The judge prefers the
// lower number, so the model can simply go down the entries in order.
import ./entries { Entry }
import ./fixtures {
  beds, best_hand, board, by_hand, first_time, judge_all, judged, quilt, show_of, walls,
}
import ./passing
import ./schedules { Schedule }

type Few = Int where 1 <= it <= 4
type Pick = Int where 0 <= it <= 11

data Sketch { maker: Few, is_wall: Bool, is_by_hand: Bool, is_first_time: Bool }
type Sketches = List<Sketch> where 1 <= it.size <= 12

type Upset =
  | disqualify(Pick)
  | reinstate(Pick)
  | move(Pick)
  | release(Pick)
  | withhold(Pick)
  | reopen(Pick)
  | carry_on

fn entries_from(sketches: [Sketch]) -> List<Entry> {
  var entries = List<Entry>()
  for index, sketch in sketches {
    var entry = quilt(index + 1, if sketch.is_wall { walls } else { beds }, "Maker {sketch.maker}")
    if sketch.is_by_hand { entry.conditions.push(by_hand) }
    if sketch.is_first_time { entry.conditions.push(first_time) }
    entries.push(entry)
  }

  entries
}

// Each ribbon in turn goes to the best quilt that can have it.
fn model_winners(show: Show) -> Map<Ribbon, EntryNumber> {
  var winners = Map<Ribbon, EntryNumber>()
  for ribbon in show.schedule.ribbons() {
    if show.withheld.has(ribbon) { continue }
    best = show.entries.values().first_where(entry => model_allows(show, winners, entry, ribbon))
    if best is some(entry) { winners[ribbon] = entry.number }
  }

  winners
}

fn model_allows(
  show: Show,
  winners: Map<Ribbon, EntryNumber>,
  entry: Entry,
  ribbon: Ribbon,
) -> Bool {
  if entry.verdict != :held or entry.disqualification is not none { return false }
  won = winners.values().count(number => show.entries[number].maker.name == entry.maker.name)
  if show.schedule.limit is some(limit) and won >= limit { return false }

  is_placed = winners.any((other, holder) => other is :place(_, _) and holder == entry.number)
  match ribbon {
    :place(class, _) => entry.class == class and not is_placed
    :best_of_show => winners.get(:place(entry.class, 1)) == entry.number
    :special(id) => {
      special = show.schedule.specials[id]
      (special.class else entry.class) == entry.class
        and Set.of(entry.conditions).has_all(Set.of(special.conditions))
    }
  }
}

fn apply(edit show: Show, upset: Upset) {
  entries = show.entries.values()
  ribbons = show.schedule.ribbons()
  match upset {
    :disqualify(pick) => passing.disqualify(edit show, entries[pick % entries.size].number, "")
    :reinstate(pick) => passing.amend(edit show, Entry {
      ..entries[pick % entries.size],
      verdict: :held,
      disqualification: none,
    })
    :move(pick) => {
      entry = entries[pick % entries.size]
      passing.move(edit show, entry.number, if entry.class == beds { walls } else { beds })
    }
    :release(pick) =>
      passing.amend(edit show, Entry { ..entries[pick % entries.size], verdict: :released })
    :withhold(pick) => show.withhold(ribbons[pick % ribbons.size])
    :reopen(pick) => show.reopen(ribbons[pick % ribbons.size])
    :carry_on => judge_all(edit show)
  }
}

test "a show ends as the model says" (sketches: Sketches, limit: Few?) {
  show = judged(entries_from(sketches), limit)
  expect show.winners == model_winners(show)
}

test "with no limit, a show ends after any upsets as if it had been judged afresh" (
  sketches: Sketches,
  upsets: List<Upset>,
) {
  var show = judged(entries_from(sketches))
  for upset in upsets { apply(edit show, upset) }
  judge_all(edit show)
  expect show.winners == model_winners(show)
}

// Under a limit, the ribbons that an upset didn't affect still stand, and still count.
test "after any upsets, each ribbon ends on the best quilt whose maker has room" (
  sketches: Sketches,
  limit: Few,
  upsets: List<Upset>,
) {
  var show = judged(entries_from(sketches), limit)
  for upset in upsets { apply(edit show, upset) }
  judge_all(edit show)
  for ribbon in show.schedule.ribbons() {
    if show.withheld.has(ribbon) { continue }
    best = show.entries.values().first_where(entry => {
      kept = show.winners.filter(
        (other, holder) => other != ribbon
          and not (holder == entry.number and ribbon.is_above(other))
      )
      model_allows(show, kept, entry, ribbon)
    })

    expect show.winners.get(ribbon) == best?.number
  }
}

test "a standing ribbon keeps a maker out of Best of Show until it's taken back" {
  var show = judged([quilt(1, beds), quilt(2, beds, conditions: [by_hand])], limit: 2)
  show.withhold(:place(beds, 1))
  passing.move(edit show, 2, walls)
  judge_all(edit show)
  expect board(show) == "w 1 - | 2 - | - | 2 | -"
  show.reopen(best_hand)
  judge_all(edit show)
  expect board(show) == "w 1 - | 2 - | 2 | - | -"
}

test "with no limit, a ribbon that passes down by itself reaches its final winner" (
  sketches: Sketches,
  pick: Pick,
) {
  var show = judged(entries_from(sketches))
  apply(edit show, :disqualify(pick))
  expected = model_winners(show)
  for ribbon, number in show.winners { expect expected.get(ribbon) == number }
}

test "three places among sixteen quilts take at most 22 comparisons" {
  var show = show_of(List.filled_by(16, index => quilt(index + 1, beds)))
  expect judge_all(edit show) <= 22
}

// It has 300 held quilts from 110 makers, in twelve classes.
fn large_show() -> Show {
  var schedule = Schedule { ..fixtures.small_schedule(), limit: 2 }
  classes = List.filled_by(12, index => schedule.class_named("Class {index}"))
  var show = Show(schedule)
  for number in 1..=300 {
    var entry = quilt(number, classes[number % 12], "Maker {number % 110}")
    if number % 5 == 0 { entry.conditions.push(by_hand) }
    show.put_entry(entry)
  }

  judge_all(edit show)
  show
}

test "a large show ends as the model says" {
  set_time_limit(120s)
  show = large_show()
  expect show.winners.size == 38 and show.winners == model_winners(show)
}
