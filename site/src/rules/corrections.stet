// The ways in which the helper can change an entry.
import ./entries { Details, Entry, EntryNumber }
import ./judging { set_verdict }
import ./passing { amend, changes_only_what_it_affects, harms_no_other_quilt }
import ./refusals { Refusal }
import ./reopening { reopens_only_what_it_affects }
import ./ribbons { ClassId }
import ./shows { Show, is_renumbered }

pub table Correction             | verb: Str    | past_tense: Str {
  describe(EntryNumber, Details) | "Update"     | "Updated"
  hold                           | "Hold"       | "Held"
  release                        | "Release"    | "Released"
  move(class: ClassId)           | "Move"       | "Moved"
  disqualify(reason: Text)       | "Disqualify" | "Disqualified"
  reinstate                      | "Reinstate"  | "Reinstated"
  remove                         | "Remove"     | "Removed"
}

// The judge's own word on a quilt. The others are the guild's, or put a mistake right.
pub fn Correction.is_verdict(self) -> Bool { self is :hold | :release }

// The number that the quilt has afterwards.
pub fn Correction.number_after(self, number: EntryNumber) -> EntryNumber {
  if self is :describe(corrected, _) { corrected } else { number }
}

spec fn Correction.is_made(self, show: Show, number: EntryNumber) -> Bool {
  if @number_after(number) != number and show.entries.has(number) { return false }
  entry = show.entries.get(@number_after(number)) else return self == :remove
  match self {
    :describe(_, details) => entry.conditions == details.conditions
    :hold => entry.verdict == :held
    :release => entry.verdict == :released
    :move(class) => entry.class == class
    :disqualify(reason) => entry.disqualification == reason
    :reinstate => entry.disqualification is none
    :remove => false
  }
}

// The show with only the quilt's number corrected, which changes no ribbon and reopens none.
spec fn Correction.renumbered(self, show: Show, number: EntryNumber) -> Show {
  var renumbered = copy show
  renumbered.renumber(number, @number_after(number)) catch _ { return show }
  renumbered
}

pub fn Correction.apply(self, edit show: Show, number: EntryNumber) {
  spec tag = @number_after(number)
  spec start = @renumbered(old show, number)
  claim if fails { identical(show, old show) }
  claim if tag == number {
    identical(start, old show)
  } else if succeeds {
    is_renumbered(old show, start, number, tag)
  }

  claim if succeeds { changes_only_what_it_affects(start, show, tag) }
  claim if succeeds { harms_no_other_quilt(start, show, tag) }
  claim if succeeds { reopens_only_what_it_affects(start, show, tag) }
  claim if succeeds { identical(show.comparisons, start.comparisons) }

  // No correction touches another quilt's entry, even one whose number it asks for, or wipes a
  // card.
  claim every other: EntryNumber {
    other == number
      or (other == tag and not (old show).entries.has(tag))
      or identical(show.entries.get(other), (old show).entries.get(other))
  }

  claim if succeeds and self is not :remove and (old show).entries.get(number) is some(before) {
    show.entries.get(tag) is some(after)
      and after.id() == before.id()
      and identical(after.critique, before.critique)
      and (after.details() == before.details() or self is :describe(_, _))
      and (after.verdict == before.verdict or self is :hold | :release)
      and (after.class == before.class or self is :move(_))
      and (after.disqualification == before.disqualification or self is :disqualify(_) | :reinstate)
  }

  // If the details leave its conditions as they are, it keeps every ribbon under its new number.
  claim if succeeds
      and self is :describe(_, details)
      and (old show).entries.get(number) is some(before)
      and before.conditions == details.conditions {
    every ribbon, holder in (old show).winners {
      holder != number or show.winners.get(ribbon) == tag
    }
  }

  // It does what the helper asked, and no verdict on a quilt in the show is refused.
  claim if succeeds { @is_made(show, number) }
  claim if (old show).entries.has(number)
      and self is :hold | :release | :disqualify(_) | :reinstate {
    succeeds
  }

  match self {
    :describe(new_number, details) => {
      // This is a copy, so that the number isn't changed if the details are refused.
      var corrected = copy show
      corrected.renumber(number, new_number)
      entry = corrected.entry(new_number).with_details(details)
      amend(edit corrected, Entry { ..entry, maker: corrected.maker_for(entry) })
      show = corrected
    }
    :hold => set_verdict(edit show, number, :held)
    :release => set_verdict(edit show, number, :released)
    :move(class) => passing.move(edit show, number, class)
    :disqualify(reason) => passing.disqualify(edit show, number, reason)
    :reinstate => amend(edit show, Entry { ..show.entry(number), disqualification: none })
    :remove => {
      show.remove_entry(number)
      proof reopening.amending_reopens_no_more(old show, show, number)
    }
  }
}

// Makes the correction for a form, which was opened when the entry was `opened_on`.
pub fn Correction.submit(self, edit show: Show, opened_on: Entry) {
  spec latest = (old show).latest(opened_on)
  claim if fails {
    identical(show, old show)
  } else {
    latest is some(now) and @is_made(show, now.number)
  }

  // A verdict is refused only if another of its kind has been given since.
  claim if latest is some(now) {
    match self {
      :hold | :release => succeeds == (now.verdict == opened_on.verdict)
      :disqualify(_) | :reinstate =>
        succeeds == (now.disqualification == opened_on.disqualification)
      else => true
    }
  }

  // Whatever has been changed since the form opened stays as it is.
  claim if latest is some(now) {
    now == opened_on
      or (show.entries.get(if fails { now.number } else { @number_after(now.number) })
          is some(after)
        and (now.number == opened_on.number or after.number == now.number)
        and (now.details() == opened_on.details() or after.details() == now.details())
        and (now.class == opened_on.class or after.class == now.class)
        and (now.verdict == opened_on.verdict or after.verdict == now.verdict)
        and (now.disqualification == opened_on.disqualification
          or after.disqualification == now.disqualification)
        and identical(after.critique, now.critique))
  } else {
    fails
  }

  // It never changes another quilt, even one that now has the number that the form opened on.
  claim every number, other in (old show).entries {
    other.id() == opened_on.id() or identical(show.entries.get(number), other)
  }

  now = show.latest(opened_on) else fail Refusal.changed_meanwhile
  is_unchanged = match self {
    :describe(_, _) => now.number == opened_on.number and now.details() == opened_on.details()
    :hold | :release => now.verdict == opened_on.verdict
    :move(_) => now.class == opened_on.class
    :disqualify(_) | :reinstate => now.disqualification == opened_on.disqualification
    :remove => now == opened_on
  }

  if not is_unchanged { fail Refusal.changed_meanwhile }
  @apply(edit show, now.number)
}
