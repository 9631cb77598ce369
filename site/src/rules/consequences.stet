// What a change does to the ribbons, in words.
import ./entries { listed }
import ./queues { Queue, barred_winners, contenders, field }
import ./ribbons { Ribbon }
import ./shows { Show }

pub data Consequence { key ribbon: Ribbon, words: Text }

pub fn consequences_of(before: Show, after: Show) -> List<Consequence> {
  (queue_before, queue_after) = (Queue(before), Queue(after))
  barred = barred_winners(after)
  before.schedule.ribbons().filter_map(ribbon => {
    step = queue_after.step(ribbon)
    is_challenged = step.needs_judge() and not queue_before.step(ribbon).needs_judge()
    var words = match (before.winner_of(ribbon), after.winner_of(ribbon)) {
      (some(holder), some(heir)) if heir.id() != holder.id() => return Consequence {
        ribbon,
        words: "Passes from No. {holder.number} to {heir.label()}",
      }
      (some(holder), some(_)) if is_challenged =>
        "Stays with No. {holder.number} for now, but has a new contender"
      (some(holder), none) if step == :no_contenders =>
        "Leaves No. {holder.number}, and no other quilt is eligible"
      (some(holder), none) => "Leaves No. {holder.number}, and goes back to the judge"
      (none, none) if not step.is_settled() and gains_a_quilt(before, after, ribbon) =>
        "Gains an eligible quilt, and goes back to the judge"
      else => return none
    }

    if ribbon == :best_of_show and not barred.is_empty() {
      words += ". The limit bars {listed(barred)} from it."
    }

    Consequence { ribbon, words }
  })
}

fn gains_a_quilt(before: Show, after: Show, ribbon: Ribbon) -> Bool {
  is_known_to_have_no_contender(before, ribbon) and has_quilts_enough_for(after, ribbon)
}

// That isn't known while one of its contest's quilts has yet to be seen.
fn is_known_to_have_no_contender(show: Show, ribbon: Ribbon) -> Bool {
  not show.entries.any((_, entry) => show.is_eligible(entry, ribbon))
    and not field(show, ribbon.contest()).any(entry => entry.needs_first_look())
}

// A lone quilt is eligible for every open place, but only the best of them will go to it.
fn has_quilts_enough_for(show: Show, ribbon: Ribbon) -> Bool {
  eligible = contenders(show, ribbon)
  if eligible.is_empty() { return false }
  better = show.schedule.ribbons_in(ribbon.contest())
    .filter(other => other.is_above(ribbon) and not show.withheld.has(other))
  Set.of(eligible + better.flat_map(other => contenders(show, other))).size > better.size
}
