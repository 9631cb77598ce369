import ./comparisons { Comparison }
import ./fixtures { beds, best_hand, board, by_hand, judge_all, judged, quilt, show_of, walls }
import ./passing { move }

test "a class goes from first looks to comparisons to its ribbons" {
  unseen = Entry { ..quilt(2, beds), verdict: :unseen }
  var show = show_of([quilt(3, beds), unseen, Entry { ..quilt(1, beds), verdict: :released }])
  expect Queue(show).tasks[:class(beds)] == :first_look(2)
  expect Queue(show).step(:place(beds, 1)) == :waiting

  show.put_entry(quilt(2, beds))
  expect Queue(show).tasks[:class(beds)] == :compare(:place(beds, 1), 2, 3)

  show.comparisons.record(Comparison { contest: :class(beds), winner: 3, loser: 2 })
  expect Queue(show).tasks[:class(beds)] == :confirm(:place(beds, 1), 3)

  show.give(:place(beds, 1), 3)
  expect Queue(show).tasks[:class(beds)] == :confirm(:place(beds, 2), 2)

  show.give(:place(beds, 2), 2)
  expect Queue(show).step(:place(beds, 3)) == :no_contenders
  expect Queue(show).next_contest() == :best_of_show
}

test "Best of Show waits for the classes, and brings up only their winners" {
  var show = show_of([quilt(1, beds), quilt(2, beds), quilt(3, walls)])
  show.give(:place(beds, 1), 2)
  show.give(:place(beds, 2), 1)
  show.comparisons.record(Comparison { contest: :class(beds), winner: 2, loser: 1 })
  expect Queue(show).tasks[:best_of_show] == :wait
  show.give(:place(walls, 1), 3)
  expect Queue(show).tasks[:best_of_show] == :compare(:best_of_show, 2, 3)
}

test "a special award waits only if there's a limit to protect" {
  entries = [quilt(1, beds, conditions: [by_hand]), quilt(2, beds)]
  expect Queue(show_of(entries)).step(best_hand) == :confirm(1)
  expect Queue(show_of(entries, limit: 2)).step(best_hand) == :waiting
}

test "a maker at the limit is passed over" {
  var show = show_of([quilt(1, beds, "Ann"), quilt(2, walls, "Ann"), quilt(3, walls)], limit: 1)
  show.give(:place(beds, 1), 1)
  expect contenders(show, :place(walls, 1)) == [3]
}

test "a late entry meets the holder, who keeps the ribbon meanwhile" {
  var show = show_of([quilt(1, beds)])
  show.give(:place(beds, 1), 1)
  show.put_entry(quilt(2, beds))
  expect Queue(show).step(:place(beds, 1)) == :compare(1, 2)
  expect show.winners.get(:place(beds, 1)) == 1
}

test "a standing ribbon keeps a maker out of Best of Show until it's taken back" {
  var show = judged([quilt(1, beds), quilt(2, beds, conditions: [by_hand])], limit: 2)
  show.withhold(:place(beds, 1))
  move(edit show, 2, walls)
  judge_all(edit show)
  expect board(show) == "w 1 - | 2 - | - | 2 | -"
  show.reopen(best_hand)
  judge_all(edit show)
  expect board(show) == "w 1 - | 2 - | 2 | - | -"
}

test "three places among sixteen quilts take at most 22 comparisons" {
  var show = show_of(List.filled_by(16, index => quilt(index + 1, beds)))
  expect judge_all(edit show) <= 22
}
