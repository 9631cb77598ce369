// When a quilt that has no ribbon in a contest is marked "Maker at the limit" there. The mark only
// explains. Who contends is decided by `limit_bars`.
import ./entries { Entry }
import ./giving_up { limit_bars }
import ./queues { Queue }
import ./ribbons { Contest, Ribbon }
import ./shows { Show }

pub fn is_marked_at_limit(show: Show, queue: Queue, entry: Entry, contest: Contest) -> Bool {
  if not entry.is_in_the_running() { return false }

  ribbons = show.schedule.ribbons_in(contest)
  match show.schedule.keeping {
    // This is about the maker and not one ribbon, so it holds where `limit_bars` doesn't: if every
    // ribbon is withheld, or if the quilt could take one from another of hers.
    :first_won => show.has_reached_limit(entry.maker)
      and ribbons.all(ribbon => show.schedule.counts_toward_limit(ribbon))
    // A quilt may contend for first place and be barred from third, so this goes by one ribbon.
    :best => next_to_decide(show, queue, ribbons) is some(next) and limit_bars(show, entry, next)
  }
}

// If they're all settled, that's the last that isn't withheld.
fn next_to_decide(show: Show, queue: Queue, ribbons: [Ribbon]) -> Ribbon? {
  offered = ribbons.filter(ribbon => not show.withheld.has(ribbon))
  offered.first_where(ribbon => not queue.step(ribbon).is_settled()) else offered.last()
}
