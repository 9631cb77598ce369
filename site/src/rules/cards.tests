import ./fixtures { beds, best_hand, by_hand, judged, quilt, show_of, walls }

test "every entry has a card, with each maker's together" {
  show = judged([
    quilt(1, beds, "Zoe", [by_hand]),
    Entry { ..quilt(2, beds, "ann"), verdict: :released },
    Entry { ..quilt(3, walls, "Mia"), disqualification: "A kit" },
    quilt(4, beds, "Ann"),
  ])
  cards = cards_for(show)
  expect cards.map(card => card.entry.number) == [2, 4, 3, 1]
  expect cards.map(card => card.ribbons.size) == [0, 1, 0, 3]
  expect cards[3].ribbons == [:best_of_show, :place(beds, 1), best_hand]
}

expect cards_for(show_of([])).is_empty()
