// A quilt in the show, with all that the judge has said about it alone.
import json { Json }
import ../art/looks { Look }
import ./critiques { Critique }
import ./makers { Maker, tidy }
import ./ribbons { ClassId, ConditionId }

// The number on the quilt's tag.
pub type EntryNumber = Int where 1 <= it <= 999_999, "Use a number from 1 to 999999."

// What a number becomes when two others trade places. No two numbers become the same.
pub fn swapped(number: EntryNumber, one: EntryNumber, other: EntryNumber) -> EntryNumber {
  if number == one { other } else if number == other { one } else { number }
}

pub table Verdict | label: Str {
  unseen          | "Not yet seen"
  held            | "Held"
  released        | "Released"
}

// Tells a quilt from the others, whatever becomes of its number. `repeat` sets apart one that was
// entered under a number that a correction had freed.
pub data EntryId { first_number: EntryNumber, repeat: Int = 0 }
pub EntryId is Json

pub data Entry {
  key number: EntryNumber,
  title: Text,
  maker: Maker,
  class: ClassId,
  conditions: List<ConditionId> = [],
  look: Look = Look {},
  verdict: Verdict = :unseen,
  // The reason, if it's disqualified. The verdict is kept, in case it's reinstated.
  disqualification: Text? = none,
  critique: Critique = Critique {},
  // Its id, unless that follows from its number, as it does until a number is corrected.
  kept_id: EntryId? = none,
}

pub Entry is Json

// What the helper types about a quilt.
pub data Details {
  title: Text = "",
  maker: Text = "",
  conditions: List<ConditionId> = [],
  look: Look,
}

pub fn Details.is_complete(self) -> Bool {
  not tidy(@title).is_empty() and not tidy(@maker).is_empty()
}

pub fn Entry.new(number: EntryNumber, class: ClassId, details: Details) -> Entry {
  Entry { number, class, title: "", maker: Maker("") }.with_details(details)
}

pub fn Entry.details(self) -> Details {
  Details { title: @title, maker: @maker.name, conditions: @conditions, look: @look }
}

pub fn Entry.with_details(self, details: Details) -> Entry {
  Details { title, maker, conditions, look } = details
  Entry { ..self, title: tidy(title), maker: Maker(maker), conditions, look }
}

pub fn Entry.id(self) -> EntryId { @kept_id else EntryId { first_number: @number } }

pub fn Entry.with_id(self, id: EntryId) -> Entry {
  Entry { ..self, kept_id: if id == (EntryId { first_number: @number }) { none } else { id } }
}

pub fn Entry.with_number(self, number: EntryNumber) -> Entry {
  Entry { ..self, number }.with_id(@id())
}

pub fn Entry.is_disqualified(self) -> Bool { @disqualification is not none }

pub fn Entry.is_in_the_running(self) -> Bool { @verdict == :held and not @is_disqualified() }

pub fn Entry.needs_first_look(self) -> Bool { @verdict == :unseen and not @is_disqualified() }

pub fn Entry.status(self) -> Text {
  if @is_disqualified() { "Disqualified" } else { @verdict.label }
}

pub fn Entry.label(self) -> Text { "No. {@number}, {@title}" }

// Such as "No. 2, No. 5 and No. 7".
pub fn listed(numbers: [EntryNumber]) -> Text {
  var tags = numbers.map(number => "No. {number}")
  last = tags.pop() else return ""
  if tags.is_empty() { last } else { "{tags.join(", ")} and {last}" }
}

expect listed([2]) == "No. 2" and listed([2, 5, 7]) == "No. 2, No. 5 and No. 7"
