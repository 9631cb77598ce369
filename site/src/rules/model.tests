// A slow, plain model of who should win what. It knows the judge's tastes, and calls none of the
// rules that are compared with it.
import ./entries { Entry, EntryNumber }
import ./judges { Judge }
import ./ribbons { Ribbon }
import ./shows { Show }

// Every entry, from the one that the judge likes best for this ribbon.
pub fn best_first(show: Show, judge: Judge, ribbon: Ribbon) -> List<Entry> {
  show.entries.values().sorted_by(entry => judge.rank(entry.number, ribbon.contest()))
}

// Who ends with each ribbon, in a show that's judged from the start with no upset.
pub fn model_winners(show: Show, judge: Judge) -> Map<Ribbon, EntryNumber> {
  match show.schedule.keeping {
    :best => model_best_ribbons(show, judge)
    :first_won => model_first_won(show, judge)
  }
}

// The best quilt gets its first place and Best of Show. Then every other pair of a ribbon and a
// quilt is tried, from the best, so the order of the classes doesn't come into it.
pub fn model_best_ribbons(show: Show, judge: Judge) -> Map<Ribbon, EntryNumber> {
  var pairs = List<(Ribbon, Entry)>()
  for ribbon in show.schedule.ribbons() {
    if show.withheld.has(ribbon) { continue }
    for entry in show.entries.values() { pairs.push((ribbon, entry)) }
  }

  pairs.sort_by(((ribbon, entry)) => model_order(show, judge, ribbon, entry.number))
  var winners = Map<Ribbon, EntryNumber>()
  for (ribbon, entry) in pairs {
    for offered in [ribbon, Ribbon.best_of_show] {
      is_open = not winners.has(offered) and not show.withheld.has(offered)
      if is_open and model_allows(show, winners, entry, offered) { winners[offered] = entry.number }
    }
  }

  winners
}

// The lower, the better the ribbon.
pub fn model_grade(show: Show, ribbon: Ribbon) -> Int {
  match ribbon {
    :best_of_show => 0
    :place(_, place) => place
    :special(id) => 10 + (show.schedule.specials.keys().find(id) else panic("it's offered"))
  }
}

// The same, with equal places in the judge's own order, whether or not she has been asked.
pub fn model_order(
  show: Show,
  judge: Judge,
  ribbon: Ribbon,
  number: EntryNumber,
) -> (Int, (Int, Int)) {
  (model_grade(show, ribbon), judge.rank(number, ribbon.contest()))
}

// Each ribbon in turn goes to the best quilt that can have it. The classes come in the judge's
// order, then Best of Show, and then the special awards in the schedule's.
fn model_first_won(show: Show, judge: Judge) -> Map<Ribbon, EntryNumber> {
  ribbons = show.schedule.ribbons().sorted_by(ribbon => match ribbon {
    :place(class, _) => (1, judge.turn(:class(class)))
    :best_of_show => (2, 0)
    :special(_) => (3, 0)
  })

  var winners = Map<Ribbon, EntryNumber>()
  for ribbon in ribbons {
    if show.withheld.has(ribbon) { continue }
    best = best_first(show, judge, ribbon)
      .first_where(entry => model_allows(show, winners, entry, ribbon))
    if best is some(entry) { winners[ribbon] = entry.number }
  }

  winners
}

fn model_allows(
  show: Show,
  winners: Map<Ribbon, EntryNumber>,
  entry: Entry,
  ribbon: Ribbon,
) -> Bool {
  model_fits(show, winners, entry, ribbon) and not model_is_over(show, winners, entry, ribbon)
}

pub fn model_is_over(
  show: Show,
  winners: Map<Ribbon, EntryNumber>,
  entry: Entry,
  ribbon: Ribbon,
) -> Bool {
  won = winners.filter((_, number) => show.entries[number].maker.name == entry.maker.name).keys()
  counted =
    (won + [ribbon]).count(one => one != :best_of_show or show.schedule.limit_counts_best_of_show)
  show.schedule.limit is some(limit) and counted > limit
}

fn model_fits(show: Show, winners: Map<Ribbon, EntryNumber>, entry: Entry, ribbon: Ribbon) -> Bool {
  if entry.verdict != :held or entry.disqualification is not none { return false }
  is_placed = winners.any((other, holder) => other is :place(_, _) and holder == entry.number)
  match ribbon {
    :place(class, _) => entry.class == class and not is_placed
    :best_of_show => winners.get(:place(entry.class, 1)) == entry.number
    :special(id) => {
      special = show.schedule.specials[id]
      (special.class else entry.class) == entry.class
        and Set.of(entry.conditions).has_all(Set.of(special.conditions))
    }
  }
}

// The other ribbons that would stand if the quilt took this one.
pub fn model_kept(show: Show, entry: Entry, ribbon: Ribbon) -> Map<Ribbon, EntryNumber> {
  show.winners.filter((other, holder) => {
    is_lost = if holder == entry.number {
      ribbon.is_above(other)
    } else {
      other == :best_of_show and ribbon == :place(show.entries[holder].class, 1)
    }

    other != ribbon and not is_lost
  })
}

// Those of them that its maker could give up.
pub fn model_spare(show: Show, entry: Entry, ribbon: Ribbon) -> Map<Ribbon, EntryNumber> {
  kept = model_kept(show, entry, ribbon)
  top = if ribbon == :best_of_show { some(entry.number) } else { kept.get(:best_of_show) }
  kept.filter((other, holder) => {
    show.schedule.keeping == :best
      and show.entries[holder].maker.name == entry.maker.name
      and not (holder == top and model_grade(show, other) <= 1)
  })
}

pub fn model_is_ahead(show: Show, one: EntryNumber, other: EntryNumber) -> Bool {
  show.comparisons.made.any(made => {
    made.winner == one
      and made.contest is not :special(_)
      and (made.loser == other or model_is_ahead(show, made.loser, other))
  })
}

// The quilts that could have this ribbon while the better ones stand, with the best first.
pub fn model_contenders(show: Show, judge: Judge, ribbon: Ribbon) -> List<EntryNumber> {
  grade = model_grade(show, ribbon)
  allowed = best_first(show, judge, ribbon).filter(entry => {
    kept = model_kept(show, entry, ribbon)
    may_have_a_lesser = model_spare(show, entry, ribbon).any((other, holder) => {
      model_grade(show, other) > grade
        or (model_grade(show, other) == grade and not model_is_ahead(show, holder, entry.number))
    })

    model_fits(show, kept, entry, ribbon)
      and (may_have_a_lesser or not model_is_over(show, kept, entry, ribbon))
  })

  allowed.map(entry => entry.number)
}
