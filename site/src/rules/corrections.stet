// The ways in which the helper can change an entry.
import ./entries { Details, Entry, EntryNumber }
import ./judging { set_verdict }
import ./passing { amend }
import ./ribbons { ClassId }
import ./shows { Show }

pub table Correction         | verb: Str    | past_tense: Str {
  describe(details: Details) | "Update"     | "Updated"
  hold                       | "Hold"       | "Held"
  release                    | "Release"    | "Released"
  move(class: ClassId)       | "Move"       | "Moved"
  disqualify(reason: Text)   | "Disqualify" | "Disqualified"
  reinstate                  | "Reinstate"  | "Reinstated"
  remove                     | "Remove"     | "Removed"
}

pub fn Correction.apply(self, edit show: Show, number: EntryNumber) {
  match self {
    :describe(details) => amend(edit show, show.entry(number).with_details(details))
    :hold => set_verdict(edit show, number, :held)
    :release => set_verdict(edit show, number, :released)
    :move(class) => passing.move(edit show, number, class)
    :disqualify(reason) => passing.disqualify(edit show, number, reason)
    :reinstate => amend(edit show, Entry { ..show.entry(number), disqualification: none })
    :remove => show.remove_entry(number)
  }
}
