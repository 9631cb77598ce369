// The ribbons that a show can give, and the contests in which they're judged.
import json { Json }

pub type ClassId = distinct Int
pub type SpecialId = distinct Int
pub type ConditionId = distinct Int

// The fourth place is an honorable mention.
pub type Place = Int where 1 <= it <= 4

pub type Ribbon = place(class: ClassId, place: Place) | best_of_show | special(SpecialId)
pub Ribbon is Json

// A class is one contest with a ribbon for each place. The others have one ribbon each.
pub type Contest = class(ClassId) | best_of_show | special(SpecialId)
pub Contest is Json

pub table place_name(place: Place) -> Str {
  1    => "First place"
  2    => "Second place"
  3    => "Third place"
  else => "Honorable mention"
}

pub fn Ribbon.contest(self) -> Contest {
  match self {
    :place(class, _) => :class(class)
    :best_of_show => :best_of_show
    :special(id) => :special(id)
  }
}

// Whether both are places in one class, and this is the better of them.
pub fn Ribbon.is_above(self, other: Ribbon) -> Bool {
  :place(class, place) = self else return false
  :place(other_class, other_place) = other else return false
  class == other_class and place < other_place
}

test "a place is above only the later places of its own class" {
  second = Ribbon.place(ClassId(1), 2)
  expect second.is_above(:place(ClassId(1), 3))
  expect not second.is_above(second)
  expect not second.is_above(:place(ClassId(1), 1))
  expect not second.is_above(:place(ClassId(2), 3))
  expect not Ribbon.best_of_show.is_above(second)
}
