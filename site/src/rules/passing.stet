// Passing ribbons down, when a quilt is moved, disqualified or corrected after it has won them.
import ./contending { is_contender }
import ./entries { Entry, EntryNumber }
import ./orders { is_ahead }
import ./queues { Queue, barred_winners, is_all_decided, is_best, is_decided }
import ./reopening { reopens_only_what_it_affects }
import ./ribbons { ClassId, Ribbon }
import ./shows {
  Show, changes_only_ribbons, keeps_what_it_may, only_fills, only_hands_over, replaces_only,
}

// The awards that a quilt affects are its own, and the places below its own in its class.
pub spec fn affects(show: Show, number: EntryNumber, ribbon: Ribbon) -> Bool {
  any own, holder in show.winners { holder == number and (own == ribbon or own.is_above(ribbon)) }
}

pub spec fn changes_only_what_it_affects(before: Show, after: Show, number: EntryNumber) -> Bool {
  every ribbon: Ribbon {
    after.withheld.has(ribbon) == before.withheld.has(ribbon)
      and (affects(before, number, ribbon)
        or after.winners.get(ribbon) == before.winners.get(ribbon))
  }
}

// Every other quilt keeps each of its ribbons, or trades it for a better place.
pub spec fn harms_no_other_quilt(before: Show, after: Show, number: EntryNumber) -> Bool {
  every ribbon, holder in before.winners { holder == number or affects(after, holder, ribbon) }
}

pub fn disqualify(edit show: Show, number: EntryNumber, reason: Str) {
  claim succeeds == (old show).entries.has(number)
  claim if fails {
    identical(show, old show)
  } else {
    replaces_only(old show, show, Entry { ..(old show).entries[number], disqualification: reason })
  }

  claim every _, holder in show.winners { holder != number }
  claim changes_only_what_it_affects(old show, show, number)
  claim harms_no_other_quilt(old show, show, number)
  claim reopens_only_what_it_affects(old show, show, number)

  // With no limit, in a show that was finished, the judge is asked about no other award at all.
  spec is_plain = (old show).schedule.limit is none and is_all_decided(old show)
  claim if is_plain {
    every ribbon: Ribbon {
      affects(old show, number, ribbon) or is_decided(show, ribbon)
    }
  }

  amend(edit show, Entry { ..show.entry(number), disqualification: reason })
  prove every ribbon: Ribbon {
    if is_plain and not affects(old show, number, ribbon) { is_decided(show, ribbon) }
  } by {
    reopening.a_finished_award_stands(old show, show, number, ribbon)
  }
}

// The quilt keeps its verdict. If it's held, the queue brings it up against its new class.
pub fn move(edit show: Show, number: EntryNumber, class: ClassId) {
  claim succeeds == ((old show).entries.has(number) and (old show).schedule.classes.has(class))
  claim if fails {
    identical(show, old show)
  } else {
    replaces_only(old show, show, Entry { ..(old show).entries[number], class })
      and keeps_what_it_may(old show, show, show.entries[number])
  }

  claim changes_only_what_it_affects(old show, show, number)
  claim harms_no_other_quilt(old show, show, number)
  claim reopens_only_what_it_affects(old show, show, number)

  amend(edit show, Entry { ..show.entry(number), class })
}

// Replaces an entry, and passes down the ribbons that it can no longer hold.
pub fn amend(edit show: Show, entry: Entry) {
  claim if (old show).is_sure_to_accept(entry) { succeeds }
  claim if fails { identical(show, old show) } else { replaces_only(old show, show, entry) }
  claim keeps_what_it_may(old show, show, entry)
  claim changes_only_what_it_affects(old show, show, entry.number)
  claim harms_no_other_quilt(old show, show, entry.number)
  claim reopens_only_what_it_affects(old show, show, entry.number)

  before = copy show
  show.put_entry(entry)
  for ribbon in before.schedule.ribbons() {
    invariant replaces_only(before, show, entry) and keeps_what_it_may(before, show, entry)
    invariant changes_only_what_it_affects(before, show, entry.number)
    invariant harms_no_other_quilt(before, show, entry.number)

    if before.winners.has(ribbon) and not show.winners.has(ribbon) { pass_on(edit show, ribbon) }
  }

  proof reopening.amending_reopens_no_more(before, show, entry.number)
}

// Gives a ribbon to the next quilt in line, if the judge's verdicts already say which that is, its
// maker has room, and it isn't `not_to`. Otherwise it's left for the queue.
pub fn pass_on(edit show: Show, ribbon: Ribbon, not_to: EntryNumber? = none) {
  claim changes_only_ribbons(old show, show)
  claim every other: Ribbon { show.withheld.has(other) == (old show).withheld.has(other) }
  claim if not (old show).winners.has(ribbon) { only_fills(old show, show, ribbon) }
  claim only_hands_over(old show, show, ribbon)
  claim if show.winners.get(ribbon) != (old show).winners.get(ribbon) {
    show.winners.get(ribbon) is some(heir) and is_best(old show, heir, ribbon) and heir != not_to
  }

  // Best of Show passes only if every class winner contends, and only to one that the judge has put
  // ahead of all the others.
  claim if show.winners.get(:best_of_show) is some(heir)
      and (old show).winners.get(:best_of_show) != heir {
    every first, winner in (old show).winners {
      if first is :place(_, 1) {
        is_contender(old show, winner, :best_of_show)
          and (winner == heir or is_ahead(show.comparisons.made, :best_of_show, heir, winner))
      }
    }
  }

  // Filling an empty ribbon leaves no quilt worse off.
  claim every number: EntryNumber {
    every other: Ribbon {
      if not (old show).winners.has(ribbon) and affects(old show, number, other) {
        affects(show, number, other)
      }
    }
  }

  claim every other in (old show).withheld {
    if other.contest() == ribbon.contest() { identical(show, old show) }
  }

  // A judge who withheld a place has found the class wanting, and may withhold this one too.
  if show.withheld.any(other => other.contest() == ribbon.contest()) { return }

  // A barred class winner may be the better quilt, and the judge can make room for it.
  if ribbon == :best_of_show and not barred_winners(show).is_empty() { return }
  :confirm(heir) = Queue(show).step(ribbon) else return
  if heir == not_to or not show.has_room_for(show.entries[heir], ribbon) { return }
  show.give(ribbon, heir) catch _ { panic("the queue brings up only eligible quilts") }
}
