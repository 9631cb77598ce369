// Correcting an entry's number, which must change nothing else that the judge has said.
import json
import ./consequences { consequences_of }
import ./corrections { Correction }
import ./entries { Details, Entry, EntryNumber }
import ./fixtures { beds, best_hand, board, by_hand, judge_all, judged, next_task, quilt, show_of }
import ./judging
import ./passing
import ./queues { Queue, Task, contenders }
import ./refusals { Refusal }
import ./shows { Show }
import ./upsets { Few, Pick, Plan, Upset, picked }

fn finished() -> Show {
  judged([
    quilt(1, beds, conditions: [by_hand]),
    quilt(2, beds, conditions: [by_hand]),
    quilt(3, beds),
    quilt(4, beds),
  ])
}

test "a renumbered quilt keeps its ribbons, and the judge is asked nothing again" {
  var show = finished()
  show.renumber(1, 41)
  expect board(show) == "41 2 3 | - - | 41 | 41 | -" and next_task(show) is none
  expect show.entries.keys() == [41, 2, 3, 4] and show.entries[41].title == "Quilt 1"
}

test "ribbons pass down by what was said of a quilt under its old number" {
  var show = finished()
  show.renumber(2, 42)
  passing.disqualify(edit show, 1, "A kit")
  expect show.winners.get(:place(beds, 1)) == 42 and show.winners.get(best_hand) == 42
}

test "the next quilt to have the old number inherits nothing" {
  var show = finished()
  show.renumber(1, 41)
  show.add_entry(quilt(1, beds))
  expect not show.has_competed(1)
  expect next_task(show) == Task.compare(:place(beds, 1), 1, 41)
}

test "a number that's taken is refused, even if its quilt is disqualified" {
  var show = finished()
  if each(false, true) { passing.disqualify(edit show, 3, "A kit") }
  before = json.encode(show)
  expect show.renumber(1, 3) fails Refusal.number_taken(3)
  expect show.renumber(9, 10) fails Refusal.no_such_entry
  show.renumber(1, 1)
  expect json.encode(show) == before
}

test "a quilt takes on no verdict that a backup has for a number with no entry" {
  var show = show_of([quilt(1, beds), quilt(2, beds)])
  judging.prefer(edit show, :place(beds, 1), 2, 41)
  judge_all(edit show)
  show.renumber(1, 41)
  expect board(show) == "41 2 - | - - | 41 | - | -" and next_task(show) is none
  expect json.try_decode<Show>(json.encode(show)) == show
}

// All that has been said of the quilts, and all that's left to decide, with no number in it. A
// quilt is known by its place in the order of entry.
fn without_numbers(show: Show) -> List<Text> {
  numbers = show.entries.keys()
  queue = Queue(show)
  var lines = show.entries.map((_, entry) => { json.encode(entry.with_number(1)) })
  for made in show.comparisons.made {
    lines.push(json.encode((made.contest, numbers.find(made.winner), numbers.find(made.loser))))
  }

  for ribbon in show.schedule.ribbons() {
    holder = show.winners.get(ribbon).map(number => numbers.find(number) else -1)
    field = contenders(show, ribbon).map(number => numbers.find(number) else -1).sorted()
    step = queue.step(ribbon)
    lines.push(json.encode((ribbon, holder, field, show.withheld.has(ribbon))))
    lines.push("{step.is_settled()} {step.needs_judge()} {step is :confirm(_)}")
  }

  lines
}

test "at any point in a show, corrected numbers change nothing but the numbers" (
  plan: Plan,
  limit: Few?,
  upsets: List<Upset>,
  corrections: List<(Pick, Pick)>,
) {
  var show = plan.upset_by(upsets, limit)
  before = without_numbers(show)
  var numbers = show.entries.keys()
  for (pick, typed) in corrections {
    from = picked(numbers, pick) else return
    to: EntryNumber = typed + 1
    if to != from and numbers.has(to) {
      expect show.renumber(from, to) fails Refusal.number_taken(_)
    } else {
      show.renumber(from, to)
      numbers[pick % numbers.size] = to
    }

    expect show.entries.map((_, entry) => entry.number) == numbers
  }

  expect without_numbers(show) == before
  expect json.try_decode<Show>(json.encode(show)) == show
}

test "a number that's corrected and then put back leaves the show as it was" {
  var show = finished()
  show.renumber(1, 41)
  show.renumber(41, 1)
  expect json.encode(show) == json.encode(finished())
}

test "a form stays with its quilt, though one just like it now has the number" {
  var show = show_of([quilt(14, beds), Entry { ..quilt(14, beds), number: 3 }])
  opened_on = copy show.entries[14]
  show.renumber(14, 41)
  if each(false, true) { show.renumber(3, 14) } else { show.add_entry(quilt(14, beds)) }
  Correction.disqualify("A kit").submit(edit show, opened_on)
  expect show.entries.filter((_, entry) => entry.is_disqualified()).keys() == [41]
}

test "a form whose quilt was removed doesn't pass to one that's corrected to its number" {
  var show = show_of([quilt(14, beds), quilt(3, beds)])
  opened_on = copy show.entries[14]
  show.remove_entry(14)
  show.renumber(3, 14)
  expect Correction.release.submit(edit show, opened_on) fails Refusal.changed_meanwhile
}

test "each quilt is found again, however numbers are corrected and used again" (
  steps: List<(Pick?, Few)>,
) {
  var show = show_of([])
  var earlier = List<Entry>()
  for at, (pick, number) in steps {
    if show.entries.has(number) { continue }
    if picked(show.entries.keys(), pick) is some(from) {
      show.renumber(from, number)
    } else {
      show.add_entry(Entry { ..quilt(number, beds), title: "Step {at}" })
    }

    earlier.push(show.entries[number])
  }

  saved = json.decode<Show>(json.encode(show))
  for entry in earlier { expect saved.latest(entry)?.title == entry.title }
}

test "the number isn't saved if the maker is refused, nor the maker if the number is" {
  var show = judged([quilt(1, beds, "Ann"), quilt(2, beds, "Bo")], limit: 1)
  before = json.encode(show)
  details = show.entries[2].details()
  expect Correction.describe(42, Details { ..details, maker: "Ann" })
    .apply(edit show, 2) fails Refusal.over_limit("Ann")
  expect Correction.describe(1, Details { ..details, maker: "Cy" })
    .apply(edit show, 2) fails Refusal.number_taken(1)
  expect json.encode(show) == before
}

test "a form that corrects the number is forecast to move only what its other fields do" {
  before = finished()
  var after = copy before
  Correction.describe(41, Details { ..before.entries[1].details(), conditions: [] })
    .apply(edit after, 1)
  expect board(after) == "41 2 3 | - - | 41 | 2 | -"
  expect consequences_of(before, after).map(consequence => consequence.words)
    == ["Passes from No. 1 to No. 2, Quilt 2"]
}
