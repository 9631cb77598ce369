// What the judge is asked, and what is forgotten, when a contest is compared again.
import ./fixtures { beds, board, judge_all, judged, quilt, seven_judged, show_of, walls }
import ./judges { Judge }
import ./judging { judge_again, prefer }
import ./model { model_winners }
import ./passing { disqualify, move }
import ./queues { Queue }
import ./upsets { Few, Pick, Plan, Upset, picked }

test "judging a class again asks about it afresh, and leaves the others alone" {
  var show = seven_judged()
  judge_again(edit show, :class(walls))
  expect board(show) == "1 3 5 | - - | 1 | 3 | -"
  expect Queue(show).step(:place(walls, 1)) == :compare(2, 4)
}

test "judging a class again asks about two quilts that Best of Show had put in order" {
  var show = show_of([quilt(1, beds), quilt(2, beds), quilt(3, walls)])

  // No. 2 wins its class and loses Best of Show to No. 3. On second thoughts, No. 1 wins both.
  prefer(edit show, :place(beds, 1), 2, 1)
  prefer(edit show, :best_of_show, 3, 2)
  judge_again(edit show, :class(beds))
  judge_all(edit show)
  expect board(show) == "1 2 - | 3 - | 1 | - | -"

  judge_again(edit show, :class(beds))
  expect Queue(show).step(:place(beds, 1)) == :compare(1, 2)
}

test "judging Best of Show again asks about two winners that a moved quilt had put in order" {
  var show = judged([quilt(1, beds), quilt(2, beds), quilt(3, walls)])
  move(edit show, 2, walls)
  judge_all(edit show)
  disqualify(edit show, 2, "A kit")
  expect board(show) == "1 - - | 3 - | 1 | - | -"

  judge_again(edit show, :best_of_show)
  expect Queue(show).step(:best_of_show) == :compare(1, 3)
}

test "a show that's all judged again ends as the second judge would have it" (
  plan: Plan,
  limit: Few?,
  second: Judge,
) {
  var show = plan.judged(limit)
  for contest in show.schedule.contests() { judge_again(edit show, contest) }
  second.finish(edit show)
  expect show.winners == model_winners(show, second)
}

test "judging a class again forgets just what was said in it, or of its quilts outside special awards" (
  plan: Plan,
  limit: Few?,
  upsets: List<Upset>,
  pick: Pick,
) {
  var show = plan.upset_by(upsets, limit)
  plan.judge.finish(edit show)
  class = picked(show.schedule.classes.keys(), pick) else return
  kept = show.comparisons.made.filter(made => {
    is_elsewhere = [made.winner, made.loser].all(number => show.entries[number].class != class)
    made.contest is :special(_) or (is_elsewhere and made.contest != :class(class))
  })

  judge_again(edit show, :class(class))
  expect show.comparisons.made == kept
}
