// The judge's verdicts.
import ./comparisons { Comparison }
import ./entries { Entry, EntryNumber, Verdict }
import ./passing { amend, pass_on }
import ./queues { field }
import ./ribbons { Contest, Ribbon }
import ./shows { Show }

pub fn set_verdict(edit show: Show, number: EntryNumber, verdict: Verdict) {
  amend(edit show, Entry { ..show.entry(number), verdict })
}

pub fn prefer(edit show: Show, ribbon: Ribbon, winner: EntryNumber, loser: EntryNumber) {
  show.comparisons.record(Comparison { contest: ribbon.contest(), winner, loser })
}

// Gives a ribbon. If that upsets places that were already given, they follow the new order, and a
// Best of Show that loses its holder passes on too.
pub fn pin(edit show: Show, ribbon: Ribbon, number: EntryNumber) {
  before = copy show
  show.give(ribbon, number)
  for other in before.schedule.ribbons() {
    is_upset = ribbon.is_above(other) or not show.winners.has(other)
    if before.winners.has(other) and is_upset { pass_on(edit show, other) }
  }
}

// Takes back a contest's ribbons and forgets its comparisons. The quilts stay held or released.
pub fn judge_again(edit show: Show, contest: Contest) {
  quilts = field(show, contest).map(entry => entry.number)
  show.comparisons.forget(contest, quilts)
  for ribbon in show.schedule.ribbons_in(contest) { show.reopen(ribbon) }
}
