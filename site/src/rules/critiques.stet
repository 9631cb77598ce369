// What the judge says about a quilt for its comment card.
import json { Json }

pub table Aspect | label: Str {
  design         | "Design"
  color          | "Color"
  piecing        | "Piecing"
  quilting       | "Quilting"
  finishing      | "Finishing"
}

pub table Mark | label: Str {
  excellent    | "Excellent"
  good         | "Good"
  needs_work   | "Needs work"
}

pub data Critique { marks: Map<Aspect, Mark> = Map(), comment: Text = "" }
pub Critique is Json

// Tapping the mark that an aspect already has clears it.
pub fn Critique.toggle(edit self, aspect: Aspect, mark: Mark) {
  if @marks.get(aspect) == mark { @marks.swap_remove(aspect) } else { @marks[aspect] = mark }
}

test "an aspect has at most one mark" {
  var critique = Critique {}
  critique.toggle(:color, :good)
  critique.toggle(:color, :excellent)
  expect critique.marks.values() == [:excellent]
  critique.toggle(:color, :excellent)
  expect critique.marks.is_empty()
}
