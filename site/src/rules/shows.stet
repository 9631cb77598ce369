// A show's entries and its ribbons. Only this file can change them, and each function here has to
// keep the claims on Show.
import json { Json }
import ./comparisons { Comparisons }
import ./contending { has_room, is_contender, qualifies }
import ./eligibility {
  Entries, Winners, is_within_limit, may_hold, meets_conditions, tally_grows_only_by_gains,
}
import ./entries { Entry, EntryId, EntryNumber, swapped }
import ./giving_up { limit_bars }
import ./makers { Maker, lookalike_key }
import ./orders { are_swapped }
import ./refusals { Refusal }
import ./ribbons { Ribbon }
import ./schedules { Schedule }

pub type Show {
  pub title: Text = "",
  pub judge: Text = "",
  pub is_sample: Bool = false,
  pub readonly schedule: Schedule,
  pub readonly entries: Entries = Map(),
  pub readonly winners: Winners = Map(),
  pub readonly withheld: Set<Ribbon> = Set(),
  pub comparisons: Comparisons = Comparisons(),
}
  claim every number, entry in @entries {
    entry.number == number and @schedule.classes.has(entry.class)
  }
  // A ribbon goes only to a quilt that meets its conditions.
  claim every ribbon, number in @winners {
    @entries.get(number) is some(entry) and meets_conditions(@schedule, entry, ribbon)
  }
  // Best of Show is on the winner of a class.
  claim if @winners.get(:best_of_show) is some(number) and @entries.get(number) is some(entry) {
    @winners.get(:place(entry.class, 1)) == number
  }
  // No maker exceeds the guild's award limit.
  claim every _, entry in @entries {
    is_within_limit(@schedule, @entries, @winners, entry.maker.identity)
  }
  // No quilt has two places.
  // allow(slow-guard): A show has a few hundred ribbons at most.
  claim every ribbon, number in @winners {
    every lower, other in @winners { not ribbon.is_above(lower) or number != other }
  }
  // Nobody has a ribbon that was withheld.
  claim every ribbon, _ in @winners { not @withheld.has(ribbon) }

pub Show is Json

// The limit again, as the guild would check it, with none of the helpers that the code uses.
pub proof fn no_maker_takes_home_too_many(show: Show, number: EntryNumber) {
  claim if show.entries.get(number) is some(entry) and show.schedule.limit is some(limit) {
    limit >= show.winners.count((ribbon, holder) => {
      show.entries.get(holder) is some(won)
        and won.maker.identity == entry.maker.identity
        and (ribbon != :best_of_show or show.schedule.limit_counts_best_of_show)
    })
  }
}

// The same for the places, without `is_above`.
pub proof fn no_quilt_takes_two_places(show: Show, one: Ribbon, other: Ribbon) {
  claim if one is :place(_, _)
      and other is :place(_, _)
      and one != other
      and show.winners.has(one) {
    show.winners.get(one) != show.winners.get(other)
  }
}

// No two entries have the same number.
pub proof fn no_number_is_shared(show: Show) {
  claim show.entries.values().all_distinct(entry => entry.number)
}

pub fn Show.new(take schedule: Schedule) -> Show { Show { schedule } }

pub fn Show.name(self) -> Str {
  if @title.is_blank() { "Our Quilt Show" } else { @title }
}

// Two snapshots differ if anything in the show has changed. Comparing the shows themselves with ==
// would miss a new order of classes.
pub fn Show.snapshot(self) -> Text { json.encode(self) }

pub fn Show.entry(self, number: EntryNumber) -> Entry {
  @entries.get(number) else fail Refusal.no_such_entry
}

// An earlier entry as it is now. Its number may have been corrected, and given to another quilt.
pub fn Show.latest(self, earlier: Entry) -> Entry? {
  claim if result is some(now) {
    identical(@entries.get(now.number), now) and now.id() == earlier.id()
  } else {
    every _, entry in @entries { entry.id() != earlier.id() }
  }

  claim if @entries.get(earlier.number) is some(entry) and entry.id() == earlier.id() {
    identical(result, entry)
  }

  if @entries.get(earlier.number) is some(entry) and entry.id() == earlier.id() { return entry }
  @entries.values().first_where(entry => entry.id() == earlier.id())
}

pub fn Show.winner_of(self, ribbon: Ribbon) -> Entry? { @entries.get(try @winners.get(ribbon)) }

// Each maker once, in the order of their names.
pub fn Show.makers(self) -> List<Maker> {
  Map
    .of(@entries.values(), entry => (entry.maker.identity, entry.maker))
    .values()
    .sorted_by(maker => maker.identity[..])
}

// The maker to put on an entry. A name that only looks like one on another entry takes that one's
// spelling, so that the limit counts them together.
pub fn Show.maker_for(self, entry: Entry) -> Maker {
  others = @entries.values().filter(other => other.number != entry.number)
  if others.any(other => other.maker.identity == entry.maker.identity) { return entry.maker }
  key = lookalike_key(entry.maker.name)
  others.first_where(other => lookalike_key(other.maker.name) == key)?.maker else entry.maker
}

// How many of a maker's ribbons count toward the limit.
pub fn Show.tally_of(self, maker: Maker) -> Int {
  eligibility.tally(@schedule, @entries, @winners, maker.identity)
}

pub fn Show.has_reached_limit(self, maker: Maker) -> Bool { @schedule.limit == @tally_of(maker) }

// Whether the ribbon could go to this quilt, in place of any other that has it. Its maker may have
// to give up a lesser one.
pub fn Show.is_eligible(self, entry: Entry, ribbon: Ribbon) -> Bool {
  claim if @entries.get(entry.number) == entry {
    result == is_contender(self, entry.number, ribbon)
  }

  @is_qualified(entry.number, ribbon) and not limit_bars(self, entry, ribbon)
}

fn Show.is_qualified(self, number: EntryNumber, ribbon: Ribbon) -> Bool {
  may_hold(@schedule, @entries, @winners, ribbon, number) and not @is_placed_above(number, ribbon)
}

// Whether the quilt's maker would be within the limit with this ribbon, and nothing given up.
pub fn Show.has_room_for(self, entry: Entry, ribbon: Ribbon) -> Bool {
  claim if @entries.get(entry.number) == entry { result == has_room(self, entry.number, ribbon) }

  is_within_limit(@schedule, @entries, @winners_with(ribbon, entry.number), entry.maker.identity)
}

pub fn Show.is_placed_above(self, number: EntryNumber, ribbon: Ribbon) -> Bool {
  @winners.any((higher, holder) => holder == number and higher.is_above(ribbon))
}

// Who would hold each ribbon if this one were given. A quilt that moves up leaves its lower place,
// and one that loses first place loses Best of Show with it.
pub fn Show.winners_with(self, ribbon: Ribbon, number: EntryNumber) -> Winners {
  claim result.get(ribbon) == number
  claim every other, holder in result { other == ribbon or @winners.get(other) == holder }
  claim if @entries.get(number) is some(entry) {
    eligibility.tally(@schedule, @entries, result, entry.maker.identity)
      == contending.tally_with(self, number, ribbon)
  } by {
    contending.tallies_agree(self, number, ribbon, result)
  }

  var winners =
    @winners.filter((other, holder) => not (holder == number and ribbon.is_above(other)))
  displaced = @winners.get(ribbon)
  if ribbon is :place(_, 1) and displaced != number and displaced == @winners.get(:best_of_show) {
    winners.swap_remove(:best_of_show)
  }

  winners[ribbon] = number
  winners
}

// No other ribbon has changed, except a lower place that this ribbon's quilt has left.
pub spec fn only_fills(before: Show, after: Show, ribbon: Ribbon) -> Bool {
  every other: Ribbon {
    other == ribbon
      or after.winners.get(other) == before.winners.get(other)
      or (ribbon.is_above(other)
        and not after.winners.has(other)
        and before.winners.get(other) == after.winners.get(ribbon))
  }
}

// The same for a ribbon that may be taken from another quilt, which then can't keep a Best of Show
// that rested on it.
pub spec fn only_hands_over(before: Show, after: Show, ribbon: Ribbon) -> Bool {
  is_taken_over = after.winners.get(ribbon) != before.winners.get(ribbon)
  every other: Ribbon {
    is_lost = (ribbon.is_above(other) and before.winners.get(other) == after.winners.get(ribbon))
      or (other == :best_of_show and before.bears_best_of_show(ribbon) and is_taken_over)
    other == ribbon
      or after.winners.get(other) == (if is_lost { none } else { before.winners.get(other) })
  }
}

// The maker has to have room for it. Only the judge's pin makes room, by giving up another.
pub fn Show.give(edit self, ribbon: Ribbon, number: EntryNumber) {
  claim succeeds == (qualifies(old self, number, ribbon) and has_room(old self, number, ribbon))
  claim if fails { identical(self, old self) } else { @winners.get(ribbon) == number }
  claim changes_only_ribbons(old self, self)
  claim every other: Ribbon {
    other == ribbon or @withheld.has(other) == (old @withheld).has(other)
  }

  claim if not (old @winners).has(ribbon) { only_fills(old self, self, ribbon) }
  claim only_hands_over(old self, self, ribbon)

  entry = @entries.get(number) else fail Refusal.no_such_entry
  if not (@is_qualified(number, ribbon) and @has_room_for(entry, ribbon)) {
    fail Refusal.not_eligible
  }

  winners = @winners_with(ribbon, number)
  prove every _, other in @entries {
    is_within_limit(@schedule, @entries, winners, other.maker.identity)
  } by {
    if other.maker.identity != entry.maker.identity {
      tally_grows_only_by_gains(
        @schedule, @entries, @winners, @entries, winners, other.maker.identity,
      )
    }
  }

  @winners = winners
  @withheld.swap_remove(ribbon)
}

// The schedule, the entries with their cards, and the comparisons are all as they were.
pub spec fn changes_only_ribbons(before: Show, after: Show) -> Bool {
  identical(after, Show { ..before, winners: after.winners, withheld: after.withheld })
}

pub spec fn changes_only_comparisons(before: Show, after: Show) -> Bool {
  identical(after, Show { ..before, comparisons: after.comparisons })
}

// Whether this ribbon is the first place that Best of Show rests on.
pub spec fn Show.bears_best_of_show(self, ribbon: Ribbon) -> Bool {
  ribbon is :place(_, 1) and @winners.get(ribbon) == @winners.get(:best_of_show)
}

// Every other ribbon is still given, withheld or open, except a Best of Show that rested on this
// one.
spec fn takes_back_only(before: Show, after: Show, ribbon: Ribbon) -> Bool {
  every other: Ribbon {
    is_lost = other == ribbon or (other == :best_of_show and before.bears_best_of_show(ribbon))
    after.winners.get(other) == (if is_lost { none } else { before.winners.get(other) })
      and (other == ribbon or after.withheld.has(other) == before.withheld.has(other))
  }
}

// Makes a ribbon undecided, whether it was given or withheld.
pub fn Show.reopen(edit self, ribbon: Ribbon) {
  claim not @winners.has(ribbon) and not @withheld.has(ribbon)
  claim takes_back_only(old self, self, ribbon) and changes_only_ribbons(old self, self)

  if ribbon is :place(_, 1) and @winners.get(ribbon) == @winners.get(:best_of_show) {
    @winners.swap_remove(:best_of_show)
  }

  @winners.swap_remove(ribbon)
  @withheld.swap_remove(ribbon)
}

// The judge may withhold any ribbon, at any time.
pub fn Show.withhold(edit self, ribbon: Ribbon) {
  claim @withheld.has(ribbon) and not @winners.has(ribbon)
  claim takes_back_only(old self, self, ribbon) and changes_only_ribbons(old self, self)

  // Nobody loses another ribbon by it, except a Best of Show that rested on this first place.
  // That follows from takes_back_only, but is said here without its helpers, which might slip.
  claim every other, number in old @winners {
    other == ribbon
      or @winners.get(other) == number
      or (other == :best_of_show
        and ribbon is :place(_, 1)
        and (old @winners).get(ribbon) == number)
  }

  @reopen(ribbon)
  @withheld.add(ribbon)
}

// An entry that keeps its maker can't put anyone over the limit.
pub spec fn Show.is_sure_to_accept(self, entry: Entry) -> Bool {
  @schedule.classes.has(entry.class) and @entries.get(entry.number)?.maker == entry.maker
}

// The show has this entry. Every other entry, the schedule and the comparisons are as they were.
pub spec fn replaces_only(before: Show, after: Show, entry: Entry) -> Bool {
  identical(after, Show {
    ..before,
    entries: after.entries,
    winners: after.winners,
    withheld: after.withheld,
  })
    and identical(after.entries.get(entry.number), entry)
    and every other: EntryNumber {
      other == entry.number or identical(after.entries.get(other), before.entries.get(other))
    }
}

// The entry still has each of its ribbons whose conditions it meets.
pub spec fn keeps_what_it_may(before: Show, after: Show, entry: Entry) -> Bool {
  every ribbon, number in before.winners {
    if number == entry.number
        and may_hold(after.schedule, after.entries, before.winners, ribbon, number) {
      after.winners.get(ribbon) == number
    }
  }
}

// Adds an entry, or replaces the one with its number. It loses any ribbon that it may no longer
// hold.
pub fn Show.put_entry(edit self, entry: Entry) {
  claim if (old self).is_sure_to_accept(entry) { succeeds }
  claim if fails { identical(self, old self) } else { replaces_only(old self, self, entry) }
  claim keeps_what_it_may(old self, self, entry)
  claim identical(@schedule, old @schedule) and identical(@withheld, old @withheld)

  // No quilt gains a ribbon, and no other quilt loses one.
  claim every ribbon, number in @winners { (old @winners).get(ribbon) == number }
  claim every ribbon, number in old @winners {
    number == entry.number or @winners.get(ribbon) == number
  }

  var entries = @entries
  entries[entry.number] = entry
  @revise(@schedule, entries)
}

// There may be more entries and classes, but every card, verdict and ribbon is as it was.
pub spec fn only_adds(before: Show, after: Show) -> Bool {
  after.schedule.extends(before.schedule)
    and identical(after.comparisons, before.comparisons)
    and (every number, entry in before.entries { identical(after.entries.get(number), entry) })
    and every ribbon: Ribbon {
      after.winners.get(ribbon) == before.winners.get(ribbon)
        and if before.schedule.offers(ribbon) or after.withheld.has(ribbon) {
          after.withheld.has(ribbon) == before.withheld.has(ribbon)
        }
    }
}

pub fn Show.add_entry(edit self, entry: Entry) {
  claim if fails {
    identical(self, old self)
  } else {
    @entries.get(entry.number) is some(added)
      and identical(added, Entry {
        ..entry,
        maker: (old self).maker_for(entry),
        kept_id: added.kept_id,
      })
      and every _, other in old @entries { other.id() != added.id() }
  }

  claim only_adds(old self, self)
  claim if succeeds { @entries.size == (old @entries).size + 1 }

  if @entries.has(entry.number) { fail Refusal.number_taken(entry.number) }
  var id = EntryId { first_number: entry.number }
  while @entries.any((_, other) => other.id() == id) { id.repeat += 1 }
  @put_entry(Entry { ..entry.with_id(id), maker: @maker_for(entry) })
}

// One quilt has a new number, under which it has all that it had. Nothing else has changed.
pub spec fn is_renumbered(before: Show, after: Show, from: EntryNumber, to: EntryNumber) -> Bool {
  entry = before.entries.get(from) else return false
  renumbered = after.entries.get(to) else return false
  identical(after, Show {
    ..before,
    entries: after.entries,
    winners: after.winners,
    comparisons: after.comparisons,
  })
    and identical(renumbered, Entry { ..entry, number: to, kept_id: renumbered.kept_id })
    and renumbered.id() == entry.id()
    and (to == from or not (before.entries.has(to) or after.entries.has(from)))
    and (every other: EntryNumber {
      other == from or other == to or identical(after.entries.get(other), before.entries.get(other))
    })
    and (every ribbon: Ribbon {
      holder = before.winners.get(ribbon)
      after.winners.get(ribbon) == (if holder == from { some(to) } else { holder })
    })
    and are_swapped(before.comparisons.made, after.comparisons.made, from, to)
}

// Corrects an entry's number. Its ribbons and its comparisons go with it.
pub fn Show.renumber(edit self, from: EntryNumber, to: EntryNumber) {
  claim succeeds == ((old @entries).has(from) and (to == from or not (old @entries).has(to)))
  claim if fails or to == from { identical(self, old self) }
  claim if succeeds { is_renumbered(old self, self, from, to) }

  entry = @entry(from)
  if to == from { return }
  if @entries.has(to) { fail Refusal.number_taken(to) }

  // It keeps its place in the order of entry, which decides how a maker's name is spelled.
  entries = Map.of(@entries.values(), other => {
    if other.number == from { (to, entry.with_number(to)) } else { (other.number, other) }
  })

  prove identical(entries.get(to), entry.with_number(to)) and not entries.has(from)
  prove every other: EntryNumber {
    other == from or other == to or identical(entries.get(other), @entries.get(other))
  }

  winners = Map.of(@winners.keys(), ribbon => (ribbon, swapped(@winners[ribbon], from, to)))
  prove every ribbon: Ribbon {
    holder = @winners.get(ribbon)
    winners.get(ribbon) == (if holder == from { some(to) } else { holder })
  }

  prove every _, other in entries {
    is_within_limit(@schedule, entries, winners, other.maker.identity)
  } by {
    prove is_within_limit(@schedule, @entries, @winners, other.maker.identity)
    tally_grows_only_by_gains(@schedule, @entries, @winners, entries, winners, other.maker.identity)
  }

  (@entries, @winners) = (entries, winners)
  @comparisons.swap(from, to)
}

pub fn Show.next_number(self) -> Int { (@entries.keys().max() else 100) + 1 }

pub fn Show.has_competed(self, number: EntryNumber) -> Bool {
  @winners.any((_, holder) => holder == number)
    or @comparisons.made.any(made => made.winner == number or made.loser == number)
}

// A quilt that has competed has to stay, or the next to have its number would inherit its verdicts.
pub fn Show.remove_entry(edit self, number: EntryNumber) {
  claim fails == (old self).has_competed(number)
  claim if fails { identical(self, old self) } else { not @entries.has(number) }
  claim identical(self, Show { ..old self, entries: @entries, winners: @winners })
  claim every ribbon: Ribbon { @winners.get(ribbon) == (old @winners).get(ribbon) }
  claim every other: EntryNumber {
    other == number or identical(@entries.get(other), (old @entries).get(other))
  }

  if @has_competed(number) { fail Refusal.has_competed }
  @revise(@schedule, @entries.filter((other, _) => other != number))
}

// What was withheld stays withheld for as long as it's offered, and what was given stays given for
// as long as its quilt qualifies. Nothing else is withheld or given, and no verdict is lost.
pub spec fn keeps_the_judging(before: Show, after: Show) -> Bool {
  identical(after.entries, before.entries)
    and identical(after.comparisons, before.comparisons)
    and every ribbon: Ribbon {
      qualifies =
        before.winner_of(ribbon) is some(entry) and meets_conditions(after.schedule, entry, ribbon)
      after.withheld.has(ribbon) == (before.withheld.has(ribbon) and after.schedule.offers(ribbon))
        and after.winners.get(ribbon) == (if qualifies { before.winners.get(ribbon) } else { none })
    }
}

// A ribbon is taken back if the new schedule doesn't offer it, or its quilt no longer qualifies.
pub fn Show.set_schedule(edit self, schedule: Schedule) {
  claim if fails { identical(self, old self) } else { identical(@schedule, schedule) }
  claim if succeeds { keeps_the_judging(old self, self) }

  @revise(schedule, @entries)
  @withheld.retain(ribbon => schedule.ribbons_in(ribbon.contest()).has(ribbon))
}

// Changes the entries or the schedule, and keeps the ribbons that can stand. If a maker would
// then have too many, it's for the judge to say which one goes, so the change is refused.
fn Show.revise(edit self, take schedule: Schedule, take entries: Entries) {
  proved require every number, entry in entries { entry.number == number }
  spec is_harmless = identical(old schedule, old @schedule)
    and every _, entry in old entries { (old self).is_sure_to_accept(entry) }
  claim if is_harmless { succeeds }

  winners =
    @winners.filter((ribbon, number) => may_hold(schedule, entries, @winners, ribbon, number))
  for _, entry in entries {
    prove if is_harmless {
      is_within_limit(schedule, entries, winners, entry.maker.identity)
    } by {
      tally_grows_only_by_gains(
        schedule, @entries, @winners, entries, winners, entry.maker.identity,
      )
    }

    if not schedule.classes.has(entry.class) { fail Refusal.no_such_class }
    if not is_within_limit(schedule, entries, winners, entry.maker.identity) {
      fail Refusal.over_limit(entry.maker.name)
    }
  }

  (@schedule, @entries, @winners) = (schedule, entries, winners)
}
