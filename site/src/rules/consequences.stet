// What a change does to the ribbons that have been given, in words.
import ./queues { Queue }
import ./ribbons { Ribbon }
import ./shows { Show }

pub data Consequence { key ribbon: Ribbon, words: Text }

pub fn consequences_of(before: Show, after: Show) -> List<Consequence> {
  (queue_before, queue_after) = (Queue(before), Queue(after))
  before.schedule.ribbons().filter_map(ribbon => {
    holder = try before.winners.get(ribbon)
    step = queue_after.step(ribbon)
    is_challenged = step.needs_judge() and not queue_before.step(ribbon).needs_judge()
    words = match after.winners.get(ribbon) {
      some(heir) if after.entries[heir].id() != before.entries[holder].id() =>
        "Passes from No. {holder} to {after.entries[heir].label()}"
      some(_) if is_challenged => "Stays with No. {holder} for now, but has a new contender"
      some(_) => return none
      none if step == :no_contenders => "Leaves No. {holder}, and no other quilt is eligible"
      none => "Leaves No. {holder}, and goes back to the judge"
    }

    Consequence { ribbon, words }
  })
}
