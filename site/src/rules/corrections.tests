import ./critiques { Critique }
import ./fixtures { beds, judged, quilt, walls }

test "a card keeps its marks and comments through every correction" {
  var show = judged([quilt(1, beds), quilt(2, beds)])
  var critique = Critique { comment: "Every point meets." }
  critique.toggle(:piecing, :excellent)
  for number in 1..=2 { judging.set_critique(edit show, number, critique) }
  each(
    Correction.describe(1, quilt(3, beds).details()),
    Correction.hold,
    Correction.release,
    Correction.move(walls),
    Correction.disqualify("A kit"),
    Correction.reinstate,
  ).apply(edit show, 1)
  expect show.entries.values().map(entry => entry.critique) == [critique, critique]
}
