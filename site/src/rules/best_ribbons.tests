// Whole shows in which a maker keeps her best ribbons.
import random
import ./big_shows { crowded_show }
import ./consequences { consequences_of }
import ./entries { Entry }
import ./fair_questions { answer_fairly }
import ./fixtures {
  answer, beds, best_hand, board, by_hand, judge_all, next_task, quilt, show_of, walls,
}
import ./giving_up { given_up_for }
import ./judges { Judge }
import ./judging { judge_again, pin, set_verdict }
import ./model { best_first, model_best_ribbons }
import ./passing { disqualify }
import ./queues { Queue, Task, contenders }
import ./refusals { Refusal }
import ./revisions { Revision }
import ./ribbons { ClassId }
import ./schedules { Class, Keeping, Schedule }
import ./shows { Show }
import ./upsets { picked }

const minis = ClassId(7)

// The limit is two, and Beds, Walls and Minis have three places each.
fn entered(entries: [Entry], keeping: Keeping = :best, counts_best_of_show: Bool = true) -> Show {
  var show = show_of([])
  Revision.put_class(walls, Class { name: "Walls" }).apply(edit show)
  Revision.put_class(none, Class { name: "Minis" }).apply(edit show)
  Revision.set_limit(2, counts_best_of_show, keeping).apply(edit show)
  for entry in entries { show.add_entry(entry) }
  show
}

fn in_reverse(take show: Show) -> Show {
  Revision.order_classes([minis, walls, beds]).apply(edit show)
  show
}

// Judges to the end, and lists each comparison of equal places and each ribbon that's given up.
fn story_of(edit show: Show) -> List<Text> {
  var story = List<Text>()
  while next_task(show) is some(task) {
    if task is :compare_places(_, leader, one, other) {
      story.push("{leader} leads: {one} or {other}")
    }

    if task is :confirm(ribbon, leader) and given_up_for(show, ribbon, leader) is some(least) {
      story.push("{leader} costs {show.winners[least]} its {show.schedule.short_name(least)}")
    }

    answer(edit show, task)
  }

  story
}

fn two_early_seconds(keeping: Keeping = :best) -> Show {
  entered(
    [
      quilt(2, beds), quilt(4, beds, "Ann"), quilt(6, beds),
      quilt(3, walls), quilt(5, walls, "Ann"),
      quilt(1, minis, "Ann"), quilt(7, minis),
    ],
    keeping,
  )
}

fn three_firsts(counts_best_of_show: Bool) -> Show {
  entered(
    [
      quilt(3, beds, "Ann"), quilt(4, beds),
      quilt(2, walls, "Ann"), quilt(5, walls),
      quilt(1, minis, "Ann"), quilt(6, minis),
    ],
    counts_best_of_show: counts_best_of_show,
  )
}

test "two early seconds make way for a first place and Best of Show, in either order of classes" {
  var show = two_early_seconds(), reversed = in_reverse(two_early_seconds())
  expect story_of(edit show)
    == ["1 leads: 4 or 5", "1 costs 5 its Second place", "1 costs 4 its Second place"]
  expect board(show) == "2 6 - | 3 - - | 1 7 - | 1 | - | -"
  judge_all(edit reversed)
  expect reversed.winners == show.winners
}

test "changing the choice moves no ribbon, and brings up the quilt that was passed over" {
  var show = two_early_seconds(:first_won)
  expect story_of(edit show).is_empty()
  Revision.set_limit(2, true, :best).apply(edit show)
  expect board(show) == "2 4 6 | 3 5 - | 7 - - | 2 | - | -"
  expect next_task(show) == Task.compare(:place(minis, 1), 1, 7)
  judge_all(edit show)
  expect board(show) == "2 6 - | 3 - - | 1 7 - | 1 | - | -"

  Revision.set_limit(2, true, :first_won).apply(edit show)
  expect board(show) == "2 6 - | 3 - - | 1 7 - | 1 | - | -" and next_task(show) is none
}

test "of three first places, the one on the last quilt goes, and then the next for Best of Show" {
  var show = three_firsts(true)
  expect story_of(edit show) == [
    "1 leads: 1 or 2",
    "1 leads: 2 or 3",
    "1 costs 3 its First place",
    "1 costs 2 its First place",
  ]
  expect board(show) == "4 - - | 5 - - | 1 6 - | 1 | - | -"
}

test "a leader whose place proves the least is passed over, and nothing is given up" {
  var show = three_firsts(false), reversed = in_reverse(three_firsts(false))
  judge_all(edit show)
  expect board(show) == "4 - - | 2 5 - | 1 6 - | 1 | - | -"
  expect story_of(edit reversed) == ["3 leads: 1 or 2", "3 leads: 2 or 3"]
  expect reversed.winners == show.winners
}

test "once the better ribbons are lost, the quilts contend again for those they gave up" {
  var show = two_early_seconds()
  judge_all(edit show)
  disqualify(edit show, 1, "A kit")
  expect board(show) == "2 6 - | 3 - - | 7 - - | - | - | -"
  expect Queue(show).step(:place(beds, 2)) == :confirm(4)
  expect Queue(show).step(:place(walls, 2)) == :confirm(5)
  judge_all(edit show)
  expect board(show) == "2 4 6 | 3 5 - | 7 - - | 2 | - | -"
}

test "a ribbon that would cost its heir's maker another goes back to the judge" {
  var before =
    entered([quilt(1, beds), quilt(2, walls, "Ann"), quilt(3, walls, "Ann"), quilt(4, walls)])
  judge_all(edit before)
  var show = copy before
  disqualify(edit show, 1, "A kit")
  expect consequences_of(before, show).map(consequence => consequence.words)
    == ["Leaves No. 1, and no other quilt is eligible", "Leaves No. 1, and goes back to the judge"]
  expect board(show) == "- - - | 2 3 4 | - - - | - | - | -"

  var withheld = copy show
  withheld.withhold(:best_of_show)
  judge_all(edit withheld)
  expect board(withheld) == "- - - | 2 3 4 | - - - | w | - | -"

  pin(edit show, :best_of_show, 2)
  expect board(show) == "- - - | 2 4 - | - - - | 2 | - | -"
  show.withhold(:best_of_show)
  expect next_task(show) == Task.confirm(:place(walls, 2), 3)
}

test "a special award that's given up passes on, and neither of her quilts is brought up for it" {
  var show = entered([
    quilt(1, beds),
    quilt(2, walls, "Ann", [by_hand]),
    quilt(4, walls, conditions: [by_hand]),
  ])
  judge_all(edit show)
  expect board(show) == "1 - - | 2 4 - | - - - | 1 | 2 | -"
  show.add_entry(quilt(3, beds, "Ann", [by_hand]))
  expect story_of(edit show) == ["3 costs 2 its Best Hand"]
  expect board(show) == "1 3 - | 2 4 - | - - - | 1 | 4 | -" and contenders(show, best_hand) == [4]
}

test "a ribbon is given up as foretold, even if the same pin then pushes her out of a place" {
  var show = entered([quilt(1, beds), quilt(3, beds), quilt(4, beds, "Ann", [by_hand])])
  judge_all(edit show)
  show.add_entry(quilt(2, beds, "Ann"))
  while next_task(show) is some(task) and task is :compare(_, _, _) { answer(edit show, task) }

  expect given_up_for(show, :place(beds, 2), 2) == best_hand
  pin(edit show, :place(beds, 2), 2)
  expect board(show) == "1 2 3 | - - - | - - - | 1 | - | -"
  expect next_task(show) == Task.confirm(best_hand, 4)
}

test "equal places count as compared in the contest that's up, and nothing is pinned before" {
  var show = two_early_seconds()
  while next_task(show) is some(task) and task is not :compare_places(_, _, _, _) {
    answer(edit show, task)
  }

  expect pin(edit show, :place(minis, 1), 1) fails Refusal.not_eligible
  answer(edit show, :compare_places(:place(minis, 1), 1, 4, 5))
  judge_again(edit show, :class(minis))
  expect story_of(edit show)[0] == "1 leads: 4 or 5"
}

test "if makers keep their best, the awards are the same however the judge goes between classes" (
  judge: Judge,
) {
  set_time_limit(120s)
  var rng = random.new(Int(judge.seed))
  entered = crowded_show(edit rng, 18, 5)
  for _ in 0..2 {
    var show = copy entered
    while picked(judge.open_tasks(show), rng.below(24)) is some(task) {
      answer_fairly(edit show, judge, task)
    }

    expect show.winners == model_best_ribbons(entered, judge)
  }
}

test "if makers keep their best, late entries leave each pin fair, and the judging comes to an end" (
  judge: Judge,
) {
  set_time_limit(120s)
  var rng = random.new(Int(judge.seed))
  var show = crowded_show(edit rng, 18, 5)
  for number in 11..=18 { set_verdict(edit show, number, :released) }
  for number in 11..=18 {
    set_verdict(edit show, number, :held)
    while picked(judge.open_tasks(show), rng.below(24)) is some(task) {
      answer_fairly(edit show, judge, task)
    }
  }
}

test "in 30 shows of 120 quilts, the judge's best quilt never misses Best of Show" {
  set_time_limit(120s)
  judge = Judge { seed: u16(each(0..30)) }
  var rng = random.new(Int(judge.seed))
  var show = crowded_show(edit rng, 120, 12)
  show.set_schedule(Schedule { ..show.schedule, limit: 2, limit_counts_best_of_show: true })
  judge.finish(edit show)
  expect show.winners.get(:best_of_show) == best_first(show, judge, :best_of_show)[0].number
  expect show.winners == model_best_ribbons(show, judge)
}
