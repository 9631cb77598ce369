import ./fixtures { beds, quilt, show_of, walls }
import ./revisions { Revision }
import ./schedules { Keeping }

// Ann's No. 1 has first place in Beds, which fills her limit of one.
fn anns_show(keeping: Keeping, counts_best_of_show: Bool = true) -> Show {
  var show = show_of([
    quilt(1, beds, "Ann"),
    quilt(2, walls, "Ann"),
    Entry { ..quilt(3, walls, "Ann"), verdict: :released },
    quilt(4, walls),
  ])
  Revision.set_limit(1, counts_best_of_show, keeping).apply(edit show)
  show.give(:place(beds, 1), 1)
  show
}

fn is_marked(show: Show, number: Int, contest: Contest) -> Bool {
  is_marked_at_limit(show, Queue(show), show.entries[number], contest)
}

test "with the first she wins, her held quilts are marked wherever the ribbons count" {
  show = anns_show(:first_won)
  expect [2, 3, 4].filter(number => is_marked(show, number, :class(walls))) == [2]
  expect is_marked(show, 1, :best_of_show)
  expect not is_marked(anns_show(:first_won, counts_best_of_show: false), 1, :best_of_show)
}

test "with her best ribbons, the mark goes by the next ribbon that isn't withheld" {
  var show = anns_show(:best)
  expect not is_marked(show, 2, :class(walls))
  show.withhold(:place(walls, 1))
  expect is_marked(show, 2, :class(walls))
  show.withhold(:place(walls, 2))
  expect not is_marked(show, 2, :class(walls))
}
