import ./fixtures { beds, best_debut, best_hand, by_hand, first_time, quilt, show_of, walls }
import ./judging { prefer }
import ./revisions { Revision }
import ./ribbons { SpecialId }
import ./schedules { Limit }

// Ann has Nos. 1 and 3 in Beds, and Nos. 2 and 4 in Walls, which fit both special awards.
fn anns_show(limit: Limit, won: [(Ribbon, EntryNumber)], counts_best_of_show: Bool = true) -> Show {
  var show = show_of([
    quilt(1, beds, "Ann"),
    quilt(2, walls, "Ann", [by_hand, first_time]),
    quilt(3, beds, "Ann"),
    quilt(4, walls, "Ann", [by_hand, first_time]),
  ])
  Revision.set_limit(limit, counts_best_of_show, :best).apply(edit show)
  for (ribbon, number) in won { show.give(ribbon, number) }
  show
}

fn cost(show: Show, ribbon: Ribbon, number: EntryNumber) -> Cost {
  cost_of(show, show.entries[number], ribbon)
}

test "a better place costs a lesser one, in any class, and a lesser one is barred" {
  show = anns_show(1, [(Ribbon.place(walls, 2), 2)])
  expect cost(show, :place(beds, 1), 1) == :gives_up(:place(walls, 2))
  expect cost(show, :place(beds, 3), 1) == :barred and cost(show, best_hand, 2) == :barred
}

test "it costs nothing to move up, or to take a ribbon from the maker's own quilt" {
  show = anns_show(1, [(Ribbon.place(beds, 2), 1)])
  expect cost(show, :place(beds, 1), 1) == :nothing and cost(show, :place(beds, 2), 3) == :nothing
}

test "any place is better than a special award, and those go by Setup's order" {
  var show = anns_show(1, [(best_debut, 2)])
  expect cost(show, :place(beds, 3), 1) == :gives_up(best_debut)
  expect cost(show, best_hand, 4) == :gives_up(best_debut)
  Revision.order_specials([SpecialId(6), SpecialId(5)]).apply(edit show)
  expect cost(show, best_hand, 4) == :barred
}

test "equal places are in doubt until the judge puts one quilt ahead" {
  var show = anns_show(1, [(Ribbon.place(walls, 2), 2)])
  expect cost(show, :place(beds, 2), 1) == :in_doubt(1, 2)

  // A special award asks another question.
  prefer(edit show, best_hand, 2, 1)
  expect cost(show, :place(beds, 2), 1) == :in_doubt(1, 2)

  prefer(edit show, :place(beds, 1), 1, 4)
  prefer(edit show, :place(walls, 1), 4, 2)
  expect cost(show, :place(beds, 2), 1) == :gives_up(:place(walls, 2))
  prefer(edit show, :place(beds, 2), 2, 3)
  expect cost(show, :place(beds, 2), 3) == :barred
}

test "equal places aren't in doubt while she has a lesser ribbon" {
  show = anns_show(2, [(Ribbon.place(walls, 1), 2), (best_hand, 2)])
  expect cost(show, :place(beds, 1), 1) == :gives_up(best_hand)
}

test "the first place that Best of Show rests on is never given up, whether or not that counts" {
  counts = each(true, false)
  won: List<(Ribbon, EntryNumber)> = [(Ribbon.place(walls, 1), 2), (Ribbon.best_of_show, 2)]
  var show = anns_show(1 + Int(counts), won, counts_best_of_show: counts)
  prefer(edit show, :best_of_show, 1, 2)
  expect cost(show, :place(beds, 1), 1) == :barred
}

test "Best of Show costs her other first place, and with a limit of one, is barred" {
  show = anns_show(2, [(Ribbon.place(beds, 1), 1), (Ribbon.place(walls, 1), 2)])
  expect cost(show, :best_of_show, 2) == :gives_up(:place(beds, 1))
  expect cost(anns_show(1, [(Ribbon.place(beds, 1), 1)]), :best_of_show, 1) == :barred
}

test "a maker who keeps the first she wins is barred even from a better ribbon" {
  var show = anns_show(1, [(best_debut, 2)])
  Revision.set_limit(1, true, :first_won).apply(edit show)
  expect cost(show, :place(beds, 1), 1) == :barred
}
