// Which awards a change to one quilt may send back to the judge. Only claims use this file.
import ./contending {
  counts_beside, is_at_stake, is_barred, is_better, is_contender, qualifies, tally_with,
}
import ./eligibility { counts_against }
import ./entries { EntryNumber }
import ./orders { is_ahead }
import ./passing { affects, changes_only_what_it_affects, harms_no_other_quilt }
import ./queues { is_all_decided, is_decided }
import ./ribbons { Ribbon }
import ./shows { Show }

// A decided award stays decided, so the queue won't ask about it, unless the quilt affects it or
// the change lets in a new contender for it.
pub spec fn reopens_only_what_it_affects(before: Show, after: Show, number: EntryNumber) -> Bool {
  every ribbon: Ribbon {
    if is_reopened(before, after, ribbon) and not affects(before, number, ribbon) {
      lets_one_in(before, after, number, ribbon)
    }
  }
}

spec fn is_reopened(before: Show, after: Show, ribbon: Ribbon) -> Bool {
  is_decided(before, ribbon) and not is_decided(after, ribbon)
}

spec fn lets_one_in(before: Show, after: Show, number: EntryNumber, ribbon: Ribbon) -> Bool {
  any newcomer: EntryNumber {
    is_new_contender(before, after, newcomer, ribbon)
      and may_let_in(before, number, newcomer, ribbon)
  }
}

spec fn is_new_contender(before: Show, after: Show, number: EntryNumber, ribbon: Ribbon) -> Bool {
  is_contender(after, number, ribbon) and not is_contender(before, number, ribbon)
}

// The newcomer is the quilt itself, or another by its maker if there's a limit, or for Best of
// Show, the one that takes over its first place.
spec fn may_let_in(show: Show, number: EntryNumber, newcomer: EntryNumber, ribbon: Ribbon) -> Bool {
  if newcomer == number { return true }
  entry = show.entries.get(newcomer) else return false
  has_same_maker = show.entries.get(number)?.maker.identity == entry.maker.identity
  (has_same_maker and show.schedule.limit is not none)
    or (ribbon == :best_of_show and show.winners.get(:place(entry.class, 1)) == number)
}

spec fn is_amended(before: Show, after: Show, number: EntryNumber) -> Bool {
  identical(after.schedule, before.schedule)
    and identical(after.comparisons, before.comparisons)
    and changes_only_what_it_affects(before, after, number)
    and harms_no_other_quilt(before, after, number)
    and every other: EntryNumber {
      other == number or identical(after.entries.get(other), before.entries.get(other))
    }
}

pub proof fn amending_reopens_no_more(before: Show, after: Show, number: EntryNumber) {
  require is_amended(before, after, number)
  claim reopens_only_what_it_affects(before, after, number)

  prove every ribbon: Ribbon {
    if is_reopened(before, after, ribbon) and not affects(before, number, ribbon) {
      lets_one_in(before, after, number, ribbon)
    }
  } by {
    only_a_newcomer_reopens(before, after, ribbon)
    prove every newcomer: EntryNumber {
      if is_new_contender(before, after, newcomer, ribbon) {
        may_let_in(before, number, newcomer, ribbon)
      }
    } by {
      no_other_quilt_comes_in(before, after, number, newcomer, ribbon)
    }
  }
}

pub proof fn a_finished_award_stands(
  before: Show,
  after: Show,
  number: EntryNumber,
  ribbon: Ribbon,
) {
  require is_amended(before, after, number) and not affects(before, number, ribbon)
  require after.entries.get(number) is some(entry) and entry.is_disqualified()
  require before.schedule.limit is none and is_all_decided(before)
  claim is_decided(after, ribbon)

  prove is_decided(before, ribbon)

  // A new class winner is behind the old one, which was behind Best of Show.
  prove every newcomer: EntryNumber {
    if is_new_contender(before, after, newcomer, ribbon) {
      is_contender(before, number, ribbon)
        and is_ahead(before.comparisons.made, ribbon.contest(), number, newcomer)
    }
  } by {
    no_other_quilt_comes_in(before, after, number, newcomer, ribbon)
    class = after.entries[newcomer].class

    // With no limit, that's the only newcomer there can be.
    prove ribbon == :best_of_show and before.winners.get(:place(class, 1)) == number
    prove is_decided(before, :place(class, 1)) and is_contender(before, newcomer, :place(class, 1))
    orders.classes_share_an_order(before.comparisons.made, :class(class), :best_of_show)
  }

  orders.chains_join(before.comparisons.made, ribbon.contest())
}

proof fn only_a_newcomer_reopens(before: Show, after: Show, ribbon: Ribbon) {
  require identical(after.comparisons, before.comparisons)
  require after.winners.get(ribbon) == before.winners.get(ribbon)
  require after.withheld.has(ribbon) == before.withheld.has(ribbon)
  require is_reopened(before, after, ribbon)
  claim any newcomer: EntryNumber { is_new_contender(before, after, newcomer, ribbon) }

  contending.a_holder_contends(after, ribbon)
}

proof fn no_other_quilt_comes_in(
  before: Show,
  after: Show,
  number: EntryNumber,
  newcomer: EntryNumber,
  ribbon: Ribbon,
) {
  require is_amended(before, after, number) and not affects(before, number, ribbon)
  require is_new_contender(before, after, newcomer, ribbon)
  claim may_let_in(before, number, newcomer, ribbon)

  if not may_let_in(before, number, newcomer, ribbon) {
    // Only the limit could have kept it out, and its maker has no more room than before.
    prove qualifies(before, newcomer, ribbon)
    if before.schedule.limit is not none {
      no_other_maker_gains_room(before, after, number, newcomer, ribbon)
      if before.schedule.keeping == :best {
        no_other_maker_gains_a_lesser_ribbon(before, after, number, newcomer, ribbon)
      }
    }
  }
}

// Each of another maker's ribbons is matched by one on the same quilt in the same contest.
proof fn no_other_maker_gains_room(
  before: Show,
  after: Show,
  number: EntryNumber,
  other: EntryNumber,
  ribbon: Ribbon,
) {
  require is_amended(before, after, number) and not affects(before, number, ribbon)
  require before.entries.get(other) is some(entry)
    and before.entries.get(number)?.maker.identity != entry.maker.identity
  claim tally_with(before, other, ribbon) <= tally_with(after, other, ribbon)

  counted = before.winners.entry_list()
    .filter(won => counts_beside(before, other, ribbon, won.key, won.value))
  later = after.winners.entry_list()
    .filter(won => counts_beside(after, other, ribbon, won.key, won.value))
  prove every won, holder in before.winners {
    every kept, same in after.winners {
      if counts_beside(before, other, ribbon, won, holder)
          and same == holder
          and (kept == won or kept.is_above(won)) {
        counts_beside(after, other, ribbon, kept, holder)
      }
    }
  }

  prove every won in counted { won.value != number and affects(after, won.value, won.key) }
  prove every won in counted {
    any kept in later {
      kept.value == won.value and kept.key.contest() == won.key.contest()
    }
  }

  pigeonhole(
    counted,
    won => (won.key.contest(), won.value),
    later.map(won => (won.key.contest(), won.value)),
  )
}

// A ribbon of the maker's that she wouldn't give up for this one.
spec fn stands_in_the_way(
  show: Show,
  number: EntryNumber,
  ribbon: Ribbon,
  other: Ribbon,
  holder: EntryNumber,
) -> Bool {
  counts_beside(show, number, ribbon, other, holder)
    and (not is_at_stake(show, number, ribbon, other, holder)
      or is_better(show, other, holder, ribbon, number))
}

// She has kept or bettered each ribbon that barred her, and those fill her limit.
proof fn no_other_maker_gains_a_lesser_ribbon(
  before: Show,
  after: Show,
  number: EntryNumber,
  other: EntryNumber,
  ribbon: Ribbon,
) {
  require is_amended(before, after, number) and not affects(before, number, ribbon)
  require before.entries.get(other) is some(entry)
    and before.entries.get(number)?.maker.identity != entry.maker.identity
  require before.schedule.keeping == :best and is_barred(before, other, ribbon)
  claim every won, holder in after.winners {
    if is_at_stake(after, other, ribbon, won, holder) {
      is_better(after, won, holder, ribbon, other)
    }
  }

  maker = before.entries[other].maker.identity
  counted = before.winners.entry_list()
    .filter(won => counts_beside(before, other, ribbon, won.key, won.value))
  later = after.winners.entry_list()
    .filter(won => stands_in_the_way(after, other, ribbon, won.key, won.value))
  hers = after.winners.entry_list()
    .filter(won => counts_against(after.schedule, after.entries, won.key, won.value, maker))
  prove every won, holder in before.winners {
    every kept, same in after.winners {
      if counts_beside(before, other, ribbon, won, holder)
          and same == holder
          and (kept == won or kept.is_above(won)) {
        stands_in_the_way(after, other, ribbon, kept, holder)
      }
    }
  }

  prove every won in counted { won.value != number and affects(after, won.value, won.key) }
  prove every won in counted {
    any kept in later {
      kept.value == won.value and kept.key.contest() == won.key.contest()
    }
  }

  pigeonhole(
    counted,
    won => (won.key.contest(), won.value),
    later.map(won => (won.key.contest(), won.value)),
  )
  prove hers.size <= counted.size
  pigeonhole(later, won => won, hers)
  prove every won in hers { later.has(won) }
}
