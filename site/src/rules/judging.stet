// The judge's verdicts.
import ./comparisons { Comparison }
import ./contending { has_room, is_contender }
import ./critiques { Critique }
import ./entries { Entry, EntryNumber, Verdict }
import ./giving_up { given_up_for }
import ./orders { is_ahead }
import ./passing { affects, amend, changes_only_what_it_affects, harms_no_other_quilt, pass_on }
import ./queues { field, is_in_field }
import ./refusals { Refusal }
import ./reopening { reopens_only_what_it_affects }
import ./ribbons { Contest, Ribbon }
import ./shows { Show, changes_only_comparisons, changes_only_ribbons, replaces_only }

pub fn set_verdict(edit show: Show, number: EntryNumber, verdict: Verdict) {
  claim succeeds == (old show).entries.has(number)
  claim if fails {
    identical(show, old show)
  } else {
    replaces_only(old show, show, Entry { ..(old show).entries[number], verdict })
  }

  claim changes_only_what_it_affects(old show, show, number)
  claim harms_no_other_quilt(old show, show, number)
  claim reopens_only_what_it_affects(old show, show, number)

  amend(edit show, Entry { ..show.entry(number), verdict })
}

// Writes the marks and comments on a quilt's card. No ribbon moves.
pub fn set_critique(edit show: Show, number: EntryNumber, critique: Critique) {
  claim succeeds == (old show).entries.has(number)
  claim if fails {
    identical(show, old show)
  } else {
    replaces_only(old show, show, Entry { ..(old show).entries[number], critique })
  }

  claim identical(show.withheld, (old show).withheld)
  claim every ribbon: Ribbon { show.winners.get(ribbon) == (old show).winners.get(ribbon) }

  show.put_entry(Entry { ..show.entry(number), critique })
}

pub fn prefer(edit show: Show, ribbon: Ribbon, winner: EntryNumber, loser: EntryNumber) {
  claim changes_only_comparisons(old show, show)
  claim if fails {
    identical(show, old show)
  } else {
    show.comparisons.made
      == (old show).comparisons.made + [Comparison { contest: ribbon.contest(), winner, loser }]
  }

  show.comparisons.record(Comparison { contest: ribbon.contest(), winner, loser })
}

// The only other ribbons to change are the one that's given up, places below either that had been
// given, and a Best of Show whose quilt has lost this first place.
spec fn upsets_only_what_follows(
  before: Show,
  after: Show,
  ribbon: Ribbon,
  given_up: Ribbon?,
) -> Bool {
  is_taken_over = after.winners.get(ribbon) != before.winners.get(ribbon)
  every other: Ribbon {
    follows = ribbon.is_above(other)
      or (other == :best_of_show and before.bears_best_of_show(ribbon) and is_taken_over)
      or (given_up is some(least) and (least == other or least.is_above(other)))
    after.withheld.has(other) == before.withheld.has(other)
      and (other == ribbon
        or after.winners.get(other) == before.winners.get(other)
        or (follows and before.winners.has(other)))
  }
}

// Every quilt keeps each of its ribbons or trades it for a better place, apart from the one that's
// given up, and those that this ribbon displaces.
spec fn harms_only_the_displaced(
  before: Show,
  after: Show,
  ribbon: Ribbon,
  given_up: Ribbon?,
) -> Bool {
  every other, holder in before.winners {
    is_displaced(before, ribbon, other) or other == given_up or affects(after, holder, other)
  }
}

spec fn is_displaced(show: Show, ribbon: Ribbon, other: Ribbon) -> Bool {
  other == ribbon
    or ribbon.is_above(other)
    or (other == :best_of_show and show.bears_best_of_show(ribbon))
}

// Gives a ribbon. If that upsets places that were already given, they follow the new order, and a
// Best of Show that loses its holder passes on too. So does the least ribbon of a maker who would
// be over the limit.
pub fn pin(edit show: Show, ribbon: Ribbon, number: EntryNumber) {
  spec foretold = given_up_for(old show, ribbon, number)
  claim succeeds
    == (is_contender(old show, number, ribbon)
      and not (old show).withheld.has(ribbon)
      and (has_room(old show, number, ribbon) or foretold is not none))
  claim if fails { identical(show, old show) } else { show.winners.get(ribbon) == number }
  claim upsets_only_what_follows(old show, show, ribbon, foretold)
    and changes_only_ribbons(old show, show)
  claim if succeeds and foretold is some(least) {
    show.winners.get(least) != (old show).winners.get(least)
  }

  // Nobody else pays for what she gives up.
  claim harms_only_the_displaced(old show, show, ribbon, foretold)

  // A tab that's behind may still be offering a ribbon that was withheld in another.
  if show.withheld.has(ribbon) { fail Refusal.withheld }
  if not show.is_eligible(show.entry(number), ribbon) { fail Refusal.not_eligible }

  before = copy show
  given_up = given_up_for(show, ribbon, number)
  if given_up is some(least) {
    show.reopen(least)
    proof contending.giving_up_makes_room(before, show, number, ribbon, least)
  }

  show.give(ribbon, number)
  prove every other: Ribbon {
    is_displaced(before, ribbon, other)
      or other == given_up
      or show.winners.get(other) == before.winners.get(other)
  }

  prove every other, holder in show.winners { affects(show, holder, other) }

  // This contest goes first, or a maker who's only moving down in it would seem to have room.
  for other in before.schedule.ribbons().sorted_by(other => other.contest() != ribbon.contest()) {
    invariant show.winners.get(ribbon) == number
    invariant harms_only_the_displaced(before, show, ribbon, given_up)
    invariant if given_up is some(least) { show.winners.get(least) != before.winners.get(least) }
    invariant upsets_only_what_follows(before, show, ribbon, given_up)
      and changes_only_ribbons(before, show)

    is_upset = ribbon.is_above(other) or not show.winners.has(other)

    // The stage said that it would be given up, even if the new order leaves her room for it.
    not_to = if other == given_up { before.winners.get(other) } else { none }
    spec earlier = show
    if before.winners.has(other) and is_upset { pass_on(edit show, other, not_to) }
    prove every won, holder in before.winners {
      if not is_displaced(before, ribbon, won) and won != given_up { affects(show, holder, won) }
    } by {
      prove affects(earlier, holder, won)
      if ribbon.is_above(other) {
        prove every own, same in earlier.winners {
          if own == won or own.is_above(won) { show.winners.get(own) == same }
        }
      }
    }
  }
}

// Every ribbon of another contest is still given, withheld or open, except a Best of Show whose
// quilt has lost its first place.
spec fn leaves_other_contests(before: Show, after: Show, contest: Contest) -> Bool {
  every ribbon: Ribbon {
    is_lost = ribbon == :best_of_show
      and before.winner_of(ribbon) is some(best)
      and not after.winners.has(:place(best.class, 1))
    if ribbon.contest() != contest {
      after.withheld.has(ribbon) == before.withheld.has(ribbon)
        and after.winners.get(ribbon) == (if is_lost { none } else { before.winners.get(ribbon) })
    }
  }
}

// Takes back a contest's ribbons and forgets its comparisons. The quilts stay held or released.
pub fn judge_again(edit show: Show, contest: Contest) {
  claim every ribbon: Ribbon {
    if ribbon.contest() == contest and show.schedule.offers(ribbon) {
      not show.winners.has(ribbon) and not show.withheld.has(ribbon)
    }
  }

  claim leaves_other_contests(old show, show, contest)
  claim identical(show.entries, (old show).entries)
    and identical(show.schedule, (old show).schedule)
  claim every made in show.comparisons.made {
    made.contest != contest and (old show).comparisons.made.has(made)
  }

  // Nothing that the judge said before decides between two of its quilts.
  claim every one: EntryNumber {
    every other: EntryNumber {
      if is_in_field(old show, one, contest) and is_in_field(old show, other, contest) {
        not is_ahead(show.comparisons.made, contest, one, other)
      }
    }
  }

  // A class's quilts are ahead of none and behind none, except in special awards.
  claim every elsewhere: Contest {
    every one: EntryNumber {
      every other: EntryNumber {
        if contest is :class(_)
            and is_in_field(old show, one, contest)
            and elsewhere is not :special(_) {
          not is_ahead(show.comparisons.made, elsewhere, one, other)
            and not is_ahead(show.comparisons.made, elsewhere, other, one)
        }
      }
    }
  } by {
    orders.a_chain_has_a_first_link(show.comparisons.made, elsewhere)
    orders.a_chain_has_a_last_link(show.comparisons.made, elsewhere)
  }

  // What was said in another contest is forgotten only if it was said of one of a class's quilts,
  // or put one class winner behind another.
  claim every made in (old show).comparisons.made {
    show.comparisons.made.has(made)
      or made.contest == contest
      or (made.contest is not :special(_)
        and contest is :class(_)
        and (is_in_field(old show, made.winner, contest)
          or is_in_field(old show, made.loser, contest)))
      or (made.contest is not :special(_)
        and contest == :best_of_show
        and is_in_field(old show, made.loser, contest)
        and any top: EntryNumber {
          is_in_field(old show, top, contest)
            and (top == made.winner
              or is_ahead((old show).comparisons.made, contest, top, made.winner))
        })
  }

  quilts = field(show, contest).map(entry => entry.number)
  ribbons = show.schedule.ribbons_in(contest)
  for at, ribbon in ribbons {
    invariant every done in ribbons[..at] {
      not show.winners.has(done) and not show.withheld.has(done)
    }

    invariant leaves_other_contests(old show, show, contest)
      and changes_only_ribbons(old show, show)

    show.reopen(ribbon)
  }

  show.comparisons.forget(contest, quilts)
}
