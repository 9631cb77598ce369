// A small guild's schedule, which the tests of the rules share.
import ./entries { Entry, EntryNumber }
import ./importing { with_entries_from }
import ./judging
import ./makers { Maker }
import ./queues { Queue, Task }
import ./ribbons { ClassId, ConditionId, Ribbon, SpecialId }
import ./schedules { Class, Limit, Schedule, Special }
import ./shows { Show }

pub const beds = ClassId(1)
pub const walls = ClassId(2)
pub const by_hand = ConditionId(3)
pub const first_time = ConditionId(4)
pub const best_hand = Ribbon.special(SpecialId(5))
pub const best_debut = Ribbon.special(SpecialId(6))

pub fn small_schedule() -> Schedule {
  var schedule = Schedule { last_id: 6 }
  schedule.classes[beds] = Class { name: "Beds" }
  schedule.classes[walls] = Class { name: "Walls", places: 2 }
  schedule.conditions[by_hand] = "Hand quilted"
  schedule.conditions[first_time] = "First-time maker"
  schedule.specials[SpecialId(5)] = Special { name: "Best Hand", conditions: [by_hand] }
  schedule.specials[SpecialId(6)] = Special {
    name: "Best Debut",
    conditions: [by_hand, first_time],
    class: walls,
  }

  schedule
}

pub fn with_comma_condition() -> Schedule {
  var schedule = small_schedule()
  schedule.condition_named("Wool, hand dyed")
  schedule
}

// A held quilt. Unless it's given a maker, it has one to itself.
pub fn quilt(
  number: EntryNumber,
  class: ClassId,
  maker: Str? = none,
  conditions: List<ConditionId> = [],
) -> Entry {
  Entry {
    number,
    title: "Quilt {number}",
    maker: Maker(maker else "Maker {number}"),
    class,
    conditions,
    verdict: :held,
  }
}

pub fn show_of(entries: [Entry], limit: Limit? = none) -> Show {
  var show = Show(Schedule { ..small_schedule(), limit })
  for entry in entries { show.put_entry(entry) }
  show
}

// Imports a sheet into a show whose one entry is No. 7.
pub fn imported(sheet: Str) -> Show { with_entries_from(show_of([quilt(7, beds)]), sheet) }

// Who has each ribbon, as "1 2 - | 4 w | 1 | - | -". That's Beds, Walls, Best of Show and the two
// special awards, with "-" for an open ribbon and "w" for one that's withheld.
pub fn board(show: Show) -> Text {
  show.schedule.contests()
    .map(contest => {
      show.schedule.ribbons_in(contest).map(ribbon => holder_of(show, ribbon)).join(" ")
    })
    .join(" | ")
}

fn holder_of(show: Show, ribbon: Ribbon) -> Text {
  if show.winners.get(ribbon) is some(number) { return "{number}" }
  if show.withheld.has(ribbon) { "w" } else { "-" }
}

// The first question, for a judge who takes the contests in order.
pub fn next_task(show: Show) -> Task? {
  queue = Queue(show)
  queue.tasks[try queue.next_contest()]
}

// Answers as a judge who holds every quilt, and prefers the lower number.
pub fn answer(edit show: Show, task: Task) {
  match task {
    :first_look(number) => show.put_entry(Entry { ..show.entries[number], verdict: :held })
    :compare(ribbon, one, other) | :compare_places(ribbon, _, one, other) =>
      judging.prefer(edit show, ribbon, min(one, other), max(one, other))
    :confirm(ribbon, leader) => judging.pin(edit show, ribbon, leader)
    :wait | :done => panic("the next contest always has something to do")
  }
}

// Works through the queue as that judge. Returns how many comparisons that took.
pub fn judge_all(edit show: Show) -> ignorable Int {
  asked_before = show.comparisons.made.size
  while next_task(show) is some(task) { answer(edit show, task) }
  show.comparisons.made.size - asked_before
}

pub fn judged(entries: [Entry], limit: Limit? = none) -> Show {
  var show = show_of(entries, limit)
  judge_all(edit show)
  show
}

// Its board is "1 3 5 | 2 4 | 1 | 3 | -".
pub fn seven_judged() -> Show {
  judged([
    quilt(1, beds),
    quilt(3, beds, conditions: [by_hand]),
    quilt(5, beds),
    quilt(6, beds),
    quilt(7, beds),
    quilt(2, walls),
    quilt(4, walls, conditions: [by_hand]),
  ])
}
