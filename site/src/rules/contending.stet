// Who contends for a ribbon, in the guild's terms. Show.is_eligible is proved to agree with this.
import ./eligibility { Winners, counts_against, meets_conditions, tally }
import ./entries { EntryNumber }
import ./ribbons { Ribbon }
import ./shows { Show }

pub spec fn is_contender(show: Show, number: EntryNumber, ribbon: Ribbon) -> Bool {
  qualifies(show, number, ribbon)
    and if show.schedule.limit is some(limit) { tally_with(show, number, ribbon) <= limit }
}

// It meets the conditions, has no better place, and for Best of Show, has won its class.
pub spec fn qualifies(show: Show, number: EntryNumber, ribbon: Ribbon) -> Bool {
  entry = show.entries.get(number) else return false
  meets_conditions(show.schedule, entry, ribbon)
    and (ribbon != :best_of_show or show.winners.get(:place(entry.class, 1)) == number)
    and every other, holder in show.winners { holder != number or not other.is_above(ribbon) }
}

// How many ribbons would count against the quilt's maker, if it were given this one.
pub spec fn tally_with(show: Show, number: EntryNumber, ribbon: Ribbon) -> Int {
  Int(show.schedule.counts_toward_limit(ribbon))
    + show.winners.count((other, holder) => counts_beside(show, number, ribbon, other, holder))
}

// Whether another ribbon would still count against that maker. The quilt would leave a lower place,
// and a quilt that it took first place from would lose Best of Show.
pub spec fn counts_beside(
  show: Show,
  number: EntryNumber,
  ribbon: Ribbon,
  other: Ribbon,
  holder: EntryNumber,
) -> Bool {
  entry = show.entries.get(number) else return false
  is_lost = if holder == number {
    ribbon.is_above(other)
  } else {
    other == :best_of_show and show.bears_best_of_show(ribbon)
  }

  other != ribbon
    and not is_lost
    and counts_against(show.schedule, show.entries, other, holder, entry.maker.identity)
}

pub proof fn a_holder_contends(show: Show, ribbon: Ribbon) {
  claim if show.winners.get(ribbon) is some(holder) { is_contender(show, holder, ribbon) }
}

// The code counts by trying the ribbon on the quilt, and `tally_with` comes to the same.
pub proof fn tallies_agree(show: Show, number: EntryNumber, ribbon: Ribbon, winners: Winners) {
  require show.entries.has(number) and winners.get(ribbon) == number

  spec maker = show.entries[number].maker.identity

  require every other, holder in winners {
    if other != ribbon and counts_against(show.schedule, show.entries, other, holder, maker) {
      show.winners.get(other) == holder and counts_beside(show, number, ribbon, other, holder)
    }
  }

  require every other, holder in show.winners {
    if counts_beside(show, number, ribbon, other, holder) { winners.get(other) == holder }
  }

  claim tally(show.schedule, show.entries, winners, maker) == tally_with(show, number, ribbon)

  kept =
    show.winners.entry_list().filter(won => counts_beside(show, number, ribbon, won.key, won.value))
  others = winners.entry_list().filter(
    won => won.key != ribbon
      and counts_against(show.schedule, show.entries, won.key, won.value, maker)
  )
  pigeonhole(kept, won => won, others)
  pigeonhole(others, won => won, kept)
  if winners.entry_list().find_where(won => won.key == ribbon) is some(at) {
    count_differs_at(
      winners.entry_list(),
      at,
      won => counts_against(show.schedule, show.entries, won.key, won.value, maker),
      won => won.key != ribbon
        and counts_against(show.schedule, show.entries, won.key, won.value, maker),
    )
  }
}
