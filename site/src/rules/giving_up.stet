// What a ribbon costs a maker who's at the limit, and when the limit bars her from it instead.
import ./contending {
  has_room, is_at_stake, is_barred, is_better, is_in_doubt, is_least, may_go, qualifies,
}
import ./eligibility { Winners, counts_against }
import ./entries { Entry, EntryNumber }
import ./ribbons { Ribbon }
import ./schedules { Schedule }
import ./shows { Show }

pub type Cost =
  | nothing
  | gives_up(Ribbon)
  // The judge has to compare these two quilts before it's known which ribbon is her least.
  | in_doubt(EntryNumber, EntryNumber)
  | barred

// What it would cost the quilt's maker to have this ribbon pinned on it now.
pub fn cost_of(show: Show, entry: Entry, ribbon: Ribbon) -> Cost {
  spec number = entry.number
  claim if show.entries.get(number) == entry {
    (result == :nothing) == has_room(show, number, ribbon)
      and (result == :barred) == is_barred(show, number, ribbon)
  }

  spec is_qualified = show.entries.get(number) == entry and qualifies(show, number, ribbon)
  claim if is_qualified and result is :gives_up(least) { is_least(show, number, ribbon, least) }

  claim if is_qualified and result is :in_doubt(one, other) {
    is_in_doubt(show, number, ribbon, one, other)
  }

  if show.has_room_for(entry, ribbon) { return :nothing }
  if limit_bars(show, entry, ribbon) { return :barred }

  proof contending.a_holder_contends(show, ribbon)
  stakes = stakes_of(show, entry, ribbon)
  if stakes.keys().first_where(one => is_below_the_rest(show, stakes, one, stakes[one]))
      is some(least) {
    return :gives_up(least)
  }

  lowest = stakes.keys()
    .filter(one => not stakes.any((other, rival) => outranks(show, one, stakes[one], other, rival)))
    .sorted_by(one => stakes[one])
  [one, other, ..] = lowest else panic("a ribbon that's lowest alone is her least")
  prove lowest.all_distinct(won => won)
  prove lowest.has(one) and lowest.has(other) and one != other
  prove not is_better(show, one, stakes[one], other, stakes[other])
  prove not is_better(show, other, stakes[other], one, stakes[one])
  prove if is_qualified {
    is_in_doubt(show, number, ribbon, stakes[one], stakes[other])
  } by {
    contending.only_equal_places_tie(show, number, ribbon, one, stakes[one], other, stakes[other])
  }

  :in_doubt(stakes[one], stakes[other])
}

// The ribbon that a pin would give up. The stage and the pin both go by this.
pub fn given_up_for(show: Show, ribbon: Ribbon, number: EntryNumber) -> Ribbon? {
  :gives_up(least) = cost_of(show, try show.entries.get(number), ribbon) else return none
  least
}

pub fn limit_bars(show: Show, entry: Entry, ribbon: Ribbon) -> Bool {
  claim if show.entries.get(entry.number) == entry {
    result == is_barred(show, entry.number, ribbon)
  }

  if show.has_room_for(entry, ribbon) { return false }
  show.schedule.keeping == :first_won
    or is_below_the_rest(show, stakes_of(show, entry, ribbon), ribbon, entry.number)
}

// The ribbons that the quilt's maker would have with this one, apart from those never given up.
fn stakes_of(show: Show, entry: Entry, ribbon: Ribbon) -> Winners {
  claim if show.entries.get(entry.number) == entry {
    every other, holder in result { may_go(show, entry.number, ribbon, other, holder) }
  }

  claim if show.entries.get(entry.number) == entry {
    every other, holder in show.winners {
      if is_at_stake(show, entry.number, ribbon, other, holder) { result.get(other) == holder }
    }
  }

  claim if show.entries.get(entry.number) == entry and qualifies(show, entry.number, ribbon) {
    result.has(ribbon) or ribbon == :best_of_show or show.winners.get(ribbon) == entry.number
  }

  winners = show.winners_with(ribbon, entry.number)
  prove every other, holder in show.winners {
    if contending.counts_beside(show, entry.number, ribbon, other, holder) {
      winners.get(other) == holder
    }
  }

  prove if ribbon != :best_of_show and winners.get(:best_of_show) is some(best) {
    show.winners.get(:best_of_show) == best
  }

  winners.filter((other, holder) => {
    is_safe = other is :best_of_show | :place(_, 1) and winners.get(:best_of_show) == holder
    not is_safe and counts_against(show.schedule, show.entries, other, holder, entry.maker.identity)
  })
}

fn is_below_the_rest(show: Show, stakes: Winners, ribbon: Ribbon, number: EntryNumber) -> Bool {
  claim result == every other, holder in stakes {
    other == ribbon or is_better(show, other, holder, ribbon, number)
  }

  stakes.all((other, holder) => other == ribbon or outranks(show, other, holder, ribbon, number))
}

// Whether one ribbon, on its holder, is known to be better than another, on its rival.
fn outranks(
  show: Show,
  one: Ribbon,
  holder: EntryNumber,
  other: Ribbon,
  rival: EntryNumber,
) -> Bool {
  claim result == is_better(show, one, holder, other, rival)

  (rank, other_rank) = (rank_of(show.schedule, one), rank_of(show.schedule, other))
  if rank != other_rank { return rank < other_rank }
  one is :place(_, _) and show.comparisons.puts_ahead(holder, rival, one.contest())
}

// The lower, the better.
fn rank_of(schedule: Schedule, ribbon: Ribbon) -> (Int, Int) {
  match ribbon {
    :best_of_show => (1, 0)
    :place(_, place) => (2, place)
    :special(id) => (3, schedule.specials.keys().find(id) else schedule.specials.size)
  }
}

// The rule again, as a maker would put it, with none of the helpers that rank her ribbons.
pub proof fn a_lesser_ribbon_never_bars_a_better(
  show: Show,
  entry: Entry,
  ribbon: Ribbon,
  lesser: Ribbon,
) {
  spec is_lesser = match (ribbon, lesser) {
    (:place(_, place), :place(_, lower)) => place < lower
    (:best_of_show | :place(_, _), :special(_)) => true
    (:best_of_show, :place(_, _)) => lesser != :place(entry.class, 1)
    else => false
  }

  claim if show.schedule.keeping == :best
      and show.entries.get(entry.number) == entry
      and qualifies(show, entry.number, ribbon)
      and show.winner_of(lesser)?.maker == entry.maker
      and is_lesser {
    show.is_eligible(entry, ribbon)
  }

  if show.winners.get(lesser) == entry.number and ribbon.is_above(lesser) {
    contending.moving_up_needs_no_room(show, entry.number, ribbon, lesser)
  }
}

// She loses one of her own, only at the limit, and never for a ribbon of a lower kind.
pub proof fn she_gives_up_only_her_own_for_a_better(show: Show, entry: Entry, ribbon: Ribbon) {
  claim if show.entries.get(entry.number) == entry
      and qualifies(show, entry.number, ribbon)
      and given_up_for(show, ribbon, entry.number) is some(lost) {
    show.schedule.keeping == :best
      and show.schedule.limit == show.tally_of(entry.maker)
      and show.winner_of(lost)?.maker.identity == entry.maker.identity
      and match (ribbon, lost) {
        (_, :best_of_show) | (:special(_), :place(_, _)) => false
        (:place(_, place), :place(_, lower)) => place <= lower and not show.bears_best_of_show(lost)
        (:best_of_show, _) => lost != :place(entry.class, 1)
        else => true
      }
  }
}
