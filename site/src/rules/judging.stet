// The judge's verdicts.
import ./comparisons { Comparison }
import ./critiques { Critique }
import ./entries { Entry, EntryNumber, Verdict }
import ./passing { amend, changes_only_what_it_affects, harms_no_other_quilt, pass_on }
import ./queues { field }
import ./ribbons { Contest, Ribbon }
import ./shows { Show, changes_only_comparisons, replaces_only }

pub fn set_verdict(edit show: Show, number: EntryNumber, verdict: Verdict) {
  claim succeeds == (old show).entries.has(number)
  claim if fails {
    identical(show, old show)
  } else {
    replaces_only(old show, show, Entry { ..(old show).entries[number], verdict })
  }

  claim changes_only_what_it_affects(old show, show, number)
  claim harms_no_other_quilt(old show, show, number)

  amend(edit show, Entry { ..show.entry(number), verdict })
}

// Writes the marks and comments on a quilt's card. No ribbon moves.
pub fn set_critique(edit show: Show, number: EntryNumber, critique: Critique) {
  claim succeeds == (old show).entries.has(number)
  claim if fails {
    identical(show, old show)
  } else {
    replaces_only(old show, show, Entry { ..(old show).entries[number], critique })
  }

  claim identical(show.withheld, (old show).withheld)
  claim every ribbon: Ribbon { show.winners.get(ribbon) == (old show).winners.get(ribbon) }

  show.put_entry(Entry { ..show.entry(number), critique })
}

pub fn prefer(edit show: Show, ribbon: Ribbon, winner: EntryNumber, loser: EntryNumber) {
  claim changes_only_comparisons(old show, show)
  claim if fails {
    identical(show, old show)
  } else {
    show.comparisons.made
      == (old show).comparisons.made + [Comparison { contest: ribbon.contest(), winner, loser }]
  }

  show.comparisons.record(Comparison { contest: ribbon.contest(), winner, loser })
}

// Gives a ribbon. If that upsets places that were already given, they follow the new order, and a
// Best of Show that loses its holder passes on too.
pub fn pin(edit show: Show, ribbon: Ribbon, number: EntryNumber) {
  before = copy show
  show.give(ribbon, number)
  for other in before.schedule.ribbons() {
    is_upset = ribbon.is_above(other) or not show.winners.has(other)
    if before.winners.has(other) and is_upset { pass_on(edit show, other) }
  }
}

// Takes back a contest's ribbons and forgets its comparisons. The quilts stay held or released.
pub fn judge_again(edit show: Show, contest: Contest) {
  quilts = field(show, contest).map(entry => entry.number)
  show.comparisons.forget(contest, quilts)
  for ribbon in show.schedule.ribbons_in(contest) { show.reopen(ribbon) }
}
