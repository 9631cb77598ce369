// The harm that a corrected number must never do. There are only claims in this file.
import ./contending { counts_beside, is_at_stake, is_better, is_contender, qualifies, tally_with }
import ./entries { EntryNumber, swapped }
import ./orders { is_ahead }
import ./queues { is_best, is_decided }
import ./ribbons { Ribbon }
import ./shows { Show, is_renumbered }

// The next quilt to have the old number would start with no ribbon and no comparison. Only a backup
// that was edited by hand could have some under the new number, which had no entry.
pub proof fn the_old_number_is_left_clean(
  before: Show,
  after: Show,
  from: EntryNumber,
  to: EntryNumber,
) {
  require is_renumbered(before, after, from, to) and to != from
  claim not after.entries.has(from) and after.has_competed(from) == before.has_competed(to)
}

// No award goes back to the judge, and none is taken out of her hands.
pub proof fn no_award_is_reopened_or_settled(
  before: Show,
  after: Show,
  from: EntryNumber,
  to: EntryNumber,
  ribbon: Ribbon,
) {
  require is_renumbered(before, after, from, to)
  claim is_decided(after, ribbon) == is_decided(before, ribbon)

  prove every number: EntryNumber {
    is_contender(after, swapped(number, from, to), ribbon) == is_contender(before, number, ribbon)
  } by {
    the_same_quilts_contend(before, after, from, to, number, ribbon)
  }

  prove every number: EntryNumber {
    is_contender(after, number, ribbon) == is_contender(before, swapped(number, from, to), ribbon)
  }

  orders.swapping_keeps_each_chain(
    before.comparisons.made,
    after.comparisons.made,
    from,
    to,
    ribbon.contest(),
  )
}

pub proof fn the_same_quilts_contend(
  before: Show,
  after: Show,
  from: EntryNumber,
  to: EntryNumber,
  number: EntryNumber,
  ribbon: Ribbon,
) {
  require is_renumbered(before, after, from, to)

  spec later = swapped(number, from, to)
  claim is_contender(after, later, ribbon) == is_contender(before, number, ribbon)

  prove every won, holder in before.winners { after.winners.get(won) == swapped(holder, from, to) }
  prove every won, holder in after.winners { before.winners.get(won) == swapped(holder, from, to) }
  prove qualifies(after, later, ribbon) == qualifies(before, number, ribbon)
  prove every won, holder in before.winners {
    counts_beside(after, later, ribbon, won, swapped(holder, from, to))
      == counts_beside(before, number, ribbon, won, holder)
  }

  counted = before.winners.entry_list()
    .filter(won => counts_beside(before, number, ribbon, won.key, won.value))
  kept = after.winners.entry_list()
    .filter(won => counts_beside(after, later, ribbon, won.key, won.value))
  prove every won in counted {
    any same in kept { same.key == won.key }
  }

  prove every won in kept {
    any same in counted { same.key == won.key }
  }

  pigeonhole(counted, won => won.key, kept.map(won => won.key))
  pigeonhole(kept, won => won.key, counted.map(won => won.key))
  prove tally_with(after, later, ribbon) == tally_with(before, number, ribbon)
  prove every won, holder in before.winners {
    is_at_stake(after, later, ribbon, won, swapped(holder, from, to))
        == is_at_stake(before, number, ribbon, won, holder)
      and is_better(after, won, swapped(holder, from, to), ribbon, later)
        == is_better(before, won, holder, ribbon, number)
  } by {
    orders.swapping_keeps_each_chain(
      before.comparisons.made,
      after.comparisons.made,
      from,
      to,
      won.contest(),
    )
  }
}
