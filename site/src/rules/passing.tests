import ./fixtures { beds, board, by_hand, judge_all, judged, quilt, show_of, walls }
import ./judging

// Its board is "1 3 5 | 2 4 | 1 | 3 | -".
fn seven_judged() -> Show {
  judged([
    quilt(1, beds),
    quilt(3, beds, conditions: [by_hand]),
    quilt(5, beds),
    quilt(6, beds),
    quilt(7, beds),
    quilt(2, walls),
    quilt(4, walls, conditions: [by_hand]),
  ])
}

test "the places below a disqualified quilt move up, and its special award passes on" {
  var show = seven_judged()
  expect board(show) == "1 3 5 | 2 4 | 1 | 3 | -"
  disqualify(edit show, 3, "A kit")

  // Nos. 6 and 7 have never met, so third place goes back to the judge.
  expect board(show) == "1 5 - | 2 4 | 1 | 4 | -"
  expect judge_all(edit show) == 1
  expect board(show) == "1 5 6 | 2 4 | 1 | 4 | -"
}

test "disqualifying a quilt that won nothing changes nothing" {
  var show = seven_judged()
  disqualify(edit show, 6, "A kit")
  expect board(show) == board(seven_judged()) and Queue(show).next_contest() is none
}

test "Best of Show stands when another class's winner is disqualified" {
  var show = seven_judged()
  disqualify(edit show, 2, "A kit")
  expect board(show) == "1 3 5 | 4 - | 1 | 3 | -" and Queue(show).next_contest() is none
}

test "a disqualified Best of Show is reopened, with the new class winner in the running" {
  var show = judged([quilt(1, beds), quilt(2, beds), quilt(3, walls)])
  disqualify(edit show, 1, "A kit")
  expect board(show) == "2 - - | 3 - | - | - | -"
  expect Queue(show).step(:best_of_show) == :compare(2, 3)
}

test "under a limit, a disqualification sends back another class's first place for its maker" {
  var show = judged([quilt(1, beds, "Ann"), quilt(2, walls, "Ann"), quilt(3, walls)], limit: 1)
  disqualify(edit show, 1, "A kit")
  expect board(show) == "- - - | 3 - | - | - | -"
  expect Queue(show).step(:place(walls, 1)) == :compare(2, 3)
}

test "Best of Show meets a new class winner, if the limit had kept the old one from meeting it" {
  var show = judged(
    [quilt(1, beds, "Ann"), quilt(2, beds), quilt(3, beds, "Ann"), quilt(4, walls)],
    limit: 2,
  )
  disqualify(edit show, 1, "A kit")
  expect board(show) == "2 3 - | 4 - | 4 | - | -"
  expect Queue(show).step(:best_of_show) == :compare(2, 4)
}

test "a ribbon passes over a maker who's at the limit" {
  var show = judged(
    [
      quilt(1, beds, "Ann"),
      quilt(2, walls),
      quilt(3, walls),
      quilt(4, walls, "Ann"),
      quilt(5, walls),
    ],
    limit: 1,
  )
  disqualify(edit show, 2, "A kit")
  expect board(show) == "1 - - | 3 5 | - | - | -"
}

test "no quilt rises past a place that was withheld from it" {
  var show = judged([quilt(1, beds), quilt(2, beds)])
  show.withhold(:place(beds, 2))
  judge_all(edit show)
  disqualify(edit show, 1, "A kit")
  expect board(show) == "- w 2 | - - | - | - | -"
}

test "a special award doesn't pass down ahead of Best of Show, and use up its heir's limit" {
  var show = judged(
    [
      quilt(1, beds, conditions: [by_hand]),
      quilt(2, beds, "Ann", [by_hand]),
      quilt(3, walls),
      quilt(4, walls, "Ann"),
    ],
    limit: 3,
  )
  disqualify(edit show, 1, "A kit")
  judge_all(edit show)
  expect board(show) == "2 - - | 3 4 | 2 | - | -"
}

test "a moved quilt leaves its place, keeps its special award and challenges its new class" {
  var show = seven_judged()
  move(edit show, 3, walls)
  expect board(show) == "1 5 - | 2 4 | 1 | 3 | -"
  judge_all(edit show)
  expect board(show) == "1 5 6 | 2 3 | 1 | 3 | -"
}

test "a reinstated winner takes back its ribbons, and the others step down" {
  var show = seven_judged()
  disqualify(edit show, 1, "A kit")
  judge_all(edit show)
  amend(edit show, quilt(1, beds))
  judging.pin(edit show, :place(beds, 1), 1)
  expect board(show) == "1 3 5 | 2 4 | 2 | 3 | -"
  expect judge_all(edit show) == 0
  expect board(show) == board(seven_judged())
}

test "judging a class again asks about it afresh, and leaves the others alone" {
  var show = seven_judged()
  judging.judge_again(edit show, :class(walls))
  expect board(show) == "1 3 5 | - - | 1 | 3 | -"
  expect Queue(show).step(:place(walls, 1)) == :compare(2, 4)
}

test "judging a class again asks about two quilts that Best of Show had put in order" {
  var show = show_of([quilt(1, beds), quilt(2, beds), quilt(3, walls)])

  // No. 2 wins its class and loses Best of Show to No. 3. On second thoughts, No. 1 wins both.
  judging.prefer(edit show, :place(beds, 1), 2, 1)
  judging.prefer(edit show, :best_of_show, 3, 2)
  judging.judge_again(edit show, :class(beds))
  judge_all(edit show)
  expect board(show) == "1 2 - | 3 - | 1 | - | -"

  judging.judge_again(edit show, :class(beds))
  expect Queue(show).step(:place(beds, 1)) == :compare(1, 2)
}

test "judging Best of Show again asks about two winners that a moved quilt had put in order" {
  var show = judged([quilt(1, beds), quilt(2, beds), quilt(3, walls)])
  move(edit show, 2, walls)
  judge_all(edit show)
  disqualify(edit show, 2, "A kit")
  expect board(show) == "1 - - | 3 - | 1 | - | -"

  judging.judge_again(edit show, :best_of_show)
  expect Queue(show).step(:best_of_show) == :compare(1, 3)
}
