// Who contends for a ribbon, in the guild's terms. Show.is_eligible is proved to agree with this.
import ./eligibility { Winners, counts_against, meets_conditions, tally }
import ./entries { EntryNumber }
import ./orders { is_ahead }
import ./ribbons { Place, Ribbon }
import ./shows { Show, changes_only_ribbons }

pub spec fn is_contender(show: Show, number: EntryNumber, ribbon: Ribbon) -> Bool {
  qualifies(show, number, ribbon) and not is_barred(show, number, ribbon)
}

// The ribbon wouldn't put the quilt's maker over the limit.
pub spec fn has_room(show: Show, number: EntryNumber, ribbon: Ribbon) -> Bool {
  if show.schedule.limit is some(limit) { tally_with(show, number, ribbon) <= limit }
}

// It would put her over. If she keeps her best, it's also known to be the least that she'd have.
pub spec fn is_barred(show: Show, number: EntryNumber, ribbon: Ribbon) -> Bool {
  not has_room(show, number, ribbon)
    and (show.schedule.keeping == :first_won or every other, holder in show.winners {
      if is_at_stake(show, number, ribbon, other, holder) {
        is_better(show, other, holder, ribbon, number)
      }
    })
}

// Another of that maker's ribbons, but not Best of Show or the first place that it would rest on.
pub spec fn is_at_stake(
  show: Show,
  number: EntryNumber,
  ribbon: Ribbon,
  other: Ribbon,
  holder: EntryNumber,
) -> Bool {
  has_best_of_show = if ribbon == :best_of_show {
    holder == number
  } else {
    show.winners.get(:best_of_show) == holder
  }

  counts_beside(show, number, ribbon, other, holder)
    and other != :best_of_show
    and not (other is :place(_, 1) and has_best_of_show)
}

// Whether one ribbon, on its holder, is known to be better than another, on its rival.
pub spec fn is_better(
  show: Show,
  one: Ribbon,
  holder: EntryNumber,
  other: Ribbon,
  rival: EntryNumber,
) -> Bool {
  awards = show.schedule.specials.keys()
  match (one, other) {
    (_, :best_of_show) | (:special(_), :place(_, _)) => false
    (:best_of_show, _) | (:place(_, _), :special(_)) => true
    (:place(class, place), :place(_, other_place)) => place < other_place
      or (place == other_place and is_ahead(show.comparisons.made, :class(class), holder, rival))
    (:special(id), :special(other_id)) =>
      (awards.find(id) else awards.size) < (awards.find(other_id) else awards.size)
  }
}

// Her least ribbon is known, and the new one is better.
pub spec fn is_least(show: Show, number: EntryNumber, ribbon: Ribbon, least: Ribbon) -> Bool {
  loser = show.winners.get(least) else return false
  is_at_stake(show, number, ribbon, least, loser)
    and is_better(show, ribbon, number, least, loser)
    and every other, holder in show.winners {
      if other != least and is_at_stake(show, number, ribbon, other, holder) {
        is_better(show, other, holder, least, loser)
      }
    }
}

// Two of her quilts would have equal places, and the judge has put neither ahead of the other.
pub spec fn is_in_doubt(
  show: Show,
  number: EntryNumber,
  ribbon: Ribbon,
  one: EntryNumber,
  other: EntryNumber,
) -> Bool {
  one != other
    and not is_ahead(show.comparisons.made, ribbon.contest(), one, other)
    and not is_ahead(show.comparisons.made, ribbon.contest(), other, one)
    and any place: Place {
      would_have(show, number, ribbon, one, place)
        and would_have(show, number, ribbon, other, place)
    }
}

spec fn would_have(
  show: Show,
  number: EntryNumber,
  ribbon: Ribbon,
  quilt: EntryNumber,
  place: Place,
) -> Bool {
  show.entries.get(quilt) is some(entry)
    and may_go(show, number, ribbon, :place(entry.class, place), quilt)
}

// It's the new ribbon, or one that's at stake.
pub spec fn may_go(
  show: Show,
  number: EntryNumber,
  ribbon: Ribbon,
  other: Ribbon,
  holder: EntryNumber,
) -> Bool {
  (other == ribbon and holder == number)
    or (show.winners.get(other) == holder and is_at_stake(show, number, ribbon, other, holder))
}

// It meets the conditions, has no better place, and for Best of Show, has won its class.
pub spec fn qualifies(show: Show, number: EntryNumber, ribbon: Ribbon) -> Bool {
  entry = show.entries.get(number) else return false
  meets_conditions(show.schedule, entry, ribbon)
    and (ribbon != :best_of_show or show.winners.get(:place(entry.class, 1)) == number)
    and every other, holder in show.winners { holder != number or not other.is_above(ribbon) }
}

// How many ribbons would count against the quilt's maker, if it were given this one.
pub spec fn tally_with(show: Show, number: EntryNumber, ribbon: Ribbon) -> Int {
  Int(show.schedule.counts_toward_limit(ribbon))
    + show.winners.count((other, holder) => counts_beside(show, number, ribbon, other, holder))
}

// Whether another ribbon would still count against that maker. The quilt would leave a lower place,
// and a quilt that it took first place from would lose Best of Show.
pub spec fn counts_beside(
  show: Show,
  number: EntryNumber,
  ribbon: Ribbon,
  other: Ribbon,
  holder: EntryNumber,
) -> Bool {
  entry = show.entries.get(number) else return false
  is_lost = if holder == number {
    ribbon.is_above(other)
  } else {
    other == :best_of_show and show.bears_best_of_show(ribbon)
  }

  other != ribbon
    and not is_lost
    and counts_against(show.schedule, show.entries, other, holder, entry.maker.identity)
}

pub proof fn a_holder_contends(show: Show, ribbon: Ribbon) {
  claim if show.winners.get(ribbon) is some(holder) {
    is_contender(show, holder, ribbon) and has_room(show, holder, ribbon)
  }
}

// If neither of two ribbons that she might give up is known to be better, they're equal places.
pub proof fn only_equal_places_tie(
  show: Show,
  number: EntryNumber,
  ribbon: Ribbon,
  one: Ribbon,
  holder: EntryNumber,
  other: Ribbon,
  rival: EntryNumber,
) {
  require qualifies(show, number, ribbon) and one != other
  require may_go(show, number, ribbon, one, holder) and may_go(show, number, ribbon, other, rival)
  require not is_better(show, one, holder, other, rival)
    and not is_better(show, other, rival, one, holder)
  require ribbon is not :special(_) or not is_better(show, one, holder, ribbon, number)
  claim is_in_doubt(show, number, ribbon, holder, rival)

  if one is :place(class, place) and other is :place(other_class, _) {
    orders.classes_share_an_order(show.comparisons.made, :class(class), ribbon.contest())
    orders.classes_share_an_order(show.comparisons.made, :class(other_class), ribbon.contest())
    prove would_have(show, number, ribbon, holder, place)
      and would_have(show, number, ribbon, rival, place)
  }
}

pub proof fn moving_up_needs_no_room(
  show: Show,
  number: EntryNumber,
  ribbon: Ribbon,
  lower: Ribbon,
) {
  require show.winners.get(lower) == number and ribbon.is_above(lower)
  claim has_room(show, number, ribbon)

  maker = show.entries[number].maker.identity
  counted = show.winners.entry_list()
    .filter(won => counts_against(show.schedule, show.entries, won.key, won.value, maker))
  kept =
    show.winners.entry_list().filter(won => counts_beside(show, number, ribbon, won.key, won.value))
  prove any won in counted { won.key == lower }
  pigeonhole(kept, won => won, counted)
  prove kept.size < counted.size
}

// The maker's other ribbons are within the limit, so one fewer leaves room for the new one.
pub proof fn giving_up_makes_room(
  before: Show,
  after: Show,
  number: EntryNumber,
  ribbon: Ribbon,
  least: Ribbon,
) {
  require changes_only_ribbons(before, after) and qualifies(before, number, ribbon)
  require before.winners.get(least) is some(loser)
    and is_at_stake(before, number, ribbon, least, loser)
  require every other: Ribbon {
    after.winners.get(other) == (if other == least { none } else { before.winners.get(other) })
  }

  claim qualifies(after, number, ribbon) and has_room(after, number, ribbon)

  prove every other, holder in after.winners { before.winners.get(other) == holder }

  maker = before.entries[number].maker.identity
  counted = before.winners.entry_list()
    .filter(won => counts_against(before.schedule, before.entries, won.key, won.value, maker))
  kept = after.winners.entry_list()
    .filter(won => counts_beside(after, number, ribbon, won.key, won.value))
  prove any won in counted { won.key == least }
  pigeonhole(kept, won => won, counted)
  prove kept.size < counted.size
}

// The code counts by trying the ribbon on the quilt, and `tally_with` comes to the same.
pub proof fn tallies_agree(show: Show, number: EntryNumber, ribbon: Ribbon, winners: Winners) {
  require show.entries.has(number) and winners.get(ribbon) == number

  spec maker = show.entries[number].maker.identity

  require every other, holder in winners {
    if other != ribbon and counts_against(show.schedule, show.entries, other, holder, maker) {
      show.winners.get(other) == holder and counts_beside(show, number, ribbon, other, holder)
    }
  }

  require every other, holder in show.winners {
    if counts_beside(show, number, ribbon, other, holder) { winners.get(other) == holder }
  }

  claim tally(show.schedule, show.entries, winners, maker) == tally_with(show, number, ribbon)

  kept =
    show.winners.entry_list().filter(won => counts_beside(show, number, ribbon, won.key, won.value))
  others = winners.entry_list().filter(
    won => won.key != ribbon
      and counts_against(show.schedule, show.entries, won.key, won.value, maker)
  )
  pigeonhole(kept, won => won, others)
  pigeonhole(others, won => won, kept)
  if winners.entry_list().find_where(won => won.key == ribbon) is some(at) {
    count_differs_at(
      winners.entry_list(),
      at,
      won => counts_against(show.schedule, show.entries, won.key, won.value, maker),
      won => won.key != ribbon
        and counts_against(show.schedule, show.entries, won.key, won.value, maker),
    )
  }
}
