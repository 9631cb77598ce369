import ./corrections { Correction }
import ./entries { Details }
import ./fixtures { beds, best_hand, by_hand, judged, quilt, show_of, walls }
import ./passing
import ./upsets { Few, Pick, Plan, picked }

test "a disqualification that frees its maker's limit brings up a quilt that was passed over" {
  before = judged([quilt(1, beds, "Ann"), quilt(2, walls, "Ann"), quilt(3, walls)], limit: 1)
  var after = copy before
  passing.disqualify(edit after, 1, "A kit")
  expect consequences_of(before, after).map(consequence => consequence.words) == [
    "Leaves No. 1, and no other quilt is eligible",
    "Stays with No. 3 for now, but has a new contender",
    "Gains an eligible quilt, and goes back to the judge",
  ]
}

test "the forecast lists every empty ribbon that the judge will be asked about, and no other" (
  plan: Plan,
  limit: Few?,
  pick: Pick,
) {
  before = plan.judged(limit)
  entry = picked(before.entries.values(), pick) else return
  details = Details { ..entry.details(), conditions: before.schedule.conditions.keys() }
  for correction in [
    Correction.disqualify(""),
    :hold,
    :release,
    :move(beds),
    :move(walls),
    :describe(99, details),
  ] {
    var after = copy before
    correction.apply(edit after, entry.number)
    told = consequences_of(before, after).map(consequence => consequence.ribbon)
    var finished = copy after
    plan.judge.finish(edit finished)
    for ribbon, step in Queue(before).steps {
      if step != :no_contenders { continue }
      if Queue(after).step(ribbon).needs_judge() { expect told.has(ribbon) }
      if told.has(ribbon) {
        expect after.entries.any((_, one) => after.is_eligible(one, ribbon))
      }

      // A limit makes the end depend on verdicts to come, and so does Best of Show's wait for a
      // class.
      if limit is none and ribbon != :best_of_show {
        expect told.has(ribbon) == finished.winners.has(ribbon)
      }
    }
  }
}

test "a freed maker's quilts are forecast a place each, and a special award that has to wait" {
  hers = [quilt(1, beds, "Ann"), quilt(2, walls, "Ann", [by_hand]), quilt(3, walls, "Ann")]
  var before = show_of(hers, limit: 2)
  for ribbon in [Ribbon.place(beds, 1), :best_of_show] { before.give(ribbon, 1) }
  var after = copy before
  passing.disqualify(edit after, 1, "A kit")
  expect consequences_of(before, after).map(consequence => consequence.ribbon)
    == [:place(beds, 1), :place(walls, 1), :place(walls, 2), :best_of_show, best_hand]
}

test "a withheld ribbon isn't forecast to gain a quilt" {
  var before = judged([quilt(1, beds), quilt(2, beds)])
  before.withhold(:place(walls, 1))
  var after = copy before
  passing.move(edit after, 2, walls)
  expect consequences_of(before, after).map(consequence => consequence.ribbon)
    == [:place(beds, 2), :place(walls, 2)]
}
