// What a change does to the ribbons that have been given, in words.
import ./entries { listed }
import ./queues { Queue, barred_winners }
import ./ribbons { Ribbon }
import ./shows { Show }

pub data Consequence { key ribbon: Ribbon, words: Text }

pub fn consequences_of(before: Show, after: Show) -> List<Consequence> {
  (queue_before, queue_after) = (Queue(before), Queue(after))
  barred = barred_winners(after)
  before.schedule.ribbons().filter_map(ribbon => {
    holder = try before.winners.get(ribbon)
    step = queue_after.step(ribbon)
    is_challenged = step.needs_judge() and not queue_before.step(ribbon).needs_judge()
    var words = match after.winners.get(ribbon) {
      some(heir) if after.entries[heir].id() != before.entries[holder].id() => return Consequence {
        ribbon,
        words: "Passes from No. {holder} to {after.entries[heir].label()}",
      }
      some(_) if is_challenged => "Stays with No. {holder} for now, but has a new contender"
      some(_) => return none
      none if step == :no_contenders => "Leaves No. {holder}, and no other quilt is eligible"
      none => "Leaves No. {holder}, and goes back to the judge"
    }

    if ribbon == :best_of_show and not barred.is_empty() {
      words += ". The limit bars {listed(barred)} from it."
    }

    Consequence { ribbon, words }
  })
}
