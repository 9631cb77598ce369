// What a ribbon costs a maker who's at the limit, and when the limit bars her from it instead.
import ./contending { has_room, is_barred, is_better, is_in_doubt, is_least }
import ./eligibility { Winners, counts_against }
import ./entries { Entry, EntryNumber }
import ./ribbons { Ribbon }
import ./schedules { Schedule }
import ./shows { Show }

pub type Cost =
  | nothing
  | gives_up(Ribbon)
  // The judge has to compare these two quilts before it's known which ribbon is her least.
  | in_doubt(EntryNumber, EntryNumber)
  | barred

// What it would cost the quilt's maker to have this ribbon pinned on it now.
pub fn cost_of(show: Show, entry: Entry, ribbon: Ribbon) -> Cost {
  spec number = entry.number
  claim if show.entries.get(number) == entry {
    (result == :nothing) == has_room(show, number, ribbon)
      and (result == :barred) == is_barred(show, number, ribbon)
  }

  claim if show.entries.get(number) == entry and result is :gives_up(least) {
    is_least(show, number, ribbon, least)
  }

  claim if show.entries.get(number) == entry and result is :in_doubt(one, other) {
    is_in_doubt(show, number, ribbon, one, other)
  }

  if show.has_room_for(entry, ribbon) { return :nothing }
  if limit_bars(show, entry, ribbon) { return :barred }

  stakes = stakes_of(show, entry, ribbon)
  if stakes.keys().first_where(one => is_below_the_rest(show, stakes, one, stakes[one]))
      is some(least) {
    return :gives_up(least)
  }

  lowest = stakes.filter((one, holder) => {
    not stakes.any((other, rival) => outranks(show, one, holder, other, rival))
  })

  [one, other, ..] =
    lowest.values().sorted() else panic("a ribbon that's lowest alone is her least")
  :in_doubt(one, other)
}

// The ribbon that a pin would give up. The stage and the pin both go by this.
pub fn given_up_for(show: Show, ribbon: Ribbon, number: EntryNumber) -> Ribbon? {
  :gives_up(least) = cost_of(show, try show.entries.get(number), ribbon) else return none
  least
}

pub fn limit_bars(show: Show, entry: Entry, ribbon: Ribbon) -> Bool {
  claim if show.entries.get(entry.number) == entry {
    result == is_barred(show, entry.number, ribbon)
  }

  if show.has_room_for(entry, ribbon) { return false }
  show.schedule.keeping == :first_won
    or is_below_the_rest(show, stakes_of(show, entry, ribbon), ribbon, entry.number)
}

// The ribbons that the quilt's maker would have with this one, apart from those never given up.
fn stakes_of(show: Show, entry: Entry, ribbon: Ribbon) -> Winners {
  winners = show.winners_with(ribbon, entry.number)
  winners.filter((other, holder) => {
    is_safe = other is :best_of_show | :place(_, 1) and winners.get(:best_of_show) == holder
    not is_safe and counts_against(show.schedule, show.entries, other, holder, entry.maker.identity)
  })
}

fn is_below_the_rest(show: Show, stakes: Winners, ribbon: Ribbon, number: EntryNumber) -> Bool {
  stakes.all((other, holder) => other == ribbon or outranks(show, other, holder, ribbon, number))
}

// Whether one ribbon, on its holder, is known to be better than another, on its rival.
fn outranks(
  show: Show,
  one: Ribbon,
  holder: EntryNumber,
  other: Ribbon,
  rival: EntryNumber,
) -> Bool {
  claim result == is_better(show, one, holder, other, rival)

  (rank, other_rank) = (rank_of(show.schedule, one), rank_of(show.schedule, other))
  if rank != other_rank { return rank < other_rank }
  one is :place(_, _) and show.comparisons.puts_ahead(holder, rival, one.contest())
}

// The lower, the better.
fn rank_of(schedule: Schedule, ribbon: Ribbon) -> (Int, Int) {
  match ribbon {
    :best_of_show => (1, 0)
    :place(_, place) => (2, place)
    :special(id) => (3, schedule.specials.keys().find(id) else schedule.specials.size)
  }
}
