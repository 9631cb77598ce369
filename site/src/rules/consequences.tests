import ./fixtures { beds, judged, quilt, walls }
import ./passing

test "a disqualification that frees its maker's limit brings up a quilt that was passed over" {
  before = judged([quilt(1, beds, "Ann"), quilt(2, walls, "Ann"), quilt(3, walls)], limit: 1)
  var after = copy before
  passing.disqualify(edit after, 1, "A kit")
  expect consequences_of(before, after).map(consequence => consequence.words) == [
    "Leaves No. 1, and no other quilt is eligible",
    "Stays with No. 3 for now, but has a new contender",
  ]
}
