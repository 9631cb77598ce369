import ./fixtures { beds, best_hand }

const in_beds = Contest.class(beds)

fn one_two_three() -> Comparisons {
  var comparisons = Comparisons()
  comparisons.record(Comparison { contest: in_beds, winner: 1, loser: 2 })
  comparisons.record(Comparison { contest: in_beds, winner: 2, loser: 3 })
  comparisons
}

test "an order is remembered through a quilt that's no longer a contender" {
  expect one_two_three().unbeaten([1, 3, 4], in_beds) == [4, 1]
}

test "a class's verdicts carry to Best of Show, and not to a special award" {
  expect one_two_three().unbeaten([1, 2], :best_of_show) == [1]
  expect one_two_three().unbeaten([1, 2], best_hand.contest()) == [1, 2]
}

test "a verdict that goes in a circle is refused, even from a saved file" {
  var comparisons = one_two_three()
  circle = Comparison { contest: in_beds, winner: 3, loser: each(1, 3) }
  expect comparisons.record(circle) fails Refusal.contradiction
  expect Comparisons.from_stand_in(comparisons.made + [circle]) is none
}

test "forgetting a contest leaves the verdicts that don't decide it" {
  var comparisons = one_two_three()
  comparisons.forget(best_hand.contest(), [1, 2, 3])
  expect comparisons.made.size == 2
  comparisons.forget(:best_of_show, [1, 2])
  expect comparisons.unbeaten([1, 2, 3], in_beds) == [1, 2]
}
