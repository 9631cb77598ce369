// Why a change to a show was refused. A refused change leaves the show as it was.
import ./entries { EntryNumber }

pub type Refusal =
  | not_eligible
  | withheld
  | contradiction
  | no_such_entry
  | no_such_class
  | no_such_term
  | has_competed
  | class_has_entries
  | needed_by(award: Text)
  | name_taken
  | bad_sheet(problem: Text)
  | number_taken(EntryNumber)
  | over_limit(maker: Text)
  | changed_meanwhile

pub fn Refusal.sentence(self) -> Text {
  match self {
    :not_eligible => "That quilt isn't eligible for this ribbon."
    :withheld => "The judge has withheld that ribbon."
    :contradiction => "That contradicts an earlier verdict."
    :no_such_entry => "That entry is no longer in the show."
    :no_such_class => "Every entry has to be in one of the show's classes."
    :no_such_term => "This asks for a class or a condition that's no longer in Setup."
    :has_competed => "That quilt has competed, so it can only be disqualified."
    :class_has_entries => "This class has entries. Move them to another class first."
    :needed_by(award) => "{award} depends on this. Change that award first."
    :name_taken => "There's already one with that name."
    :bad_sheet(problem) => problem
    :number_taken(number) => "There's already an entry No. {number}."
    :over_limit(maker) =>
      "That would put {maker} over the award limit. Take back one of their ribbons first."
    :changed_meanwhile => "This has been changed since you opened it, perhaps in another tab, so it can't be saved. Cancel, and look again."
  }
}
