// The ways in which the helper can change the schedule.
import ./makers { lookalike_key, tidy }
import ./refusals { Refusal }
import ./ribbons { ClassId, ConditionId, Ribbon, SpecialId }
import ./schedules { Class, Keeping, Limit, Schedule, Special }
import ./shows { Show, keeps_the_judging }

// A `put` with no id adds something new.
pub type Revision =
  | put_class(ClassId?, Class)
  | put_condition(ConditionId?, Text)
  | put_special(SpecialId?, Special)
  | remove_class(ClassId)
  | remove_condition(ConditionId)
  | remove_special(SpecialId)
  | order_classes(List<ClassId>)
  | order_specials(List<SpecialId>)
  | set_limit(limit: Limit?, counts_best_of_show: Bool, keeping: Keeping)

// Whether the helper is asking for this ribbon to be offered no longer.
spec fn Revision.drops(self, ribbon: Ribbon) -> Bool {
  match self {
    :put_class(id, class) => ribbon is :place(own, place) and own == id and place > class.places
    :remove_class(id) => ribbon.contest() == :class(id)
    :remove_special(id) => ribbon == :special(id)
    else => false
  }
}

// No award asks for a class or a condition that the helper can't see in Setup.
spec fn shows_every_term(schedule: Schedule) -> Bool {
  every _, special in schedule.specials {
    (if special.class is some(class) { schedule.classes.has(class) })
      and every condition in special.conditions { schedule.conditions.has(condition) }
  }
}

pub fn Revision.apply(self, edit show: Show) {
  claim if fails { identical(show, old show) } else { keeps_the_judging(old show, show) }

  // No change in Setup brings back a ribbon that the judge withheld.
  claim every ribbon in (old show).withheld {
    if (old show).schedule.offers(ribbon) { show.withheld.has(ribbon) or @drops(ribbon) }
  }

  // The limit and an award's conditions change only when the helper asks, and as asked.
  spec earlier = (old show).schedule
  claim limit_terms(show.schedule)
    == if succeeds and self is :set_limit(limit, counts, keeping) {
      (limit, counts, keeping)
    } else {
      limit_terms(earlier)
    }

  // No change to the limit takes back a ribbon.
  claim if self is :set_limit(_, _, _) {
    every ribbon: Ribbon { show.winners.get(ribbon) == (old show).winners.get(ribbon) }
  }

  claim every id, special in earlier.specials {
    if succeeds and self is :put_special(named, asked) and named == id {
      show.schedule.specials.get(id) is some(kept)
        and kept.conditions == asked.conditions
        and kept.class == asked.class
    } else {
      show.schedule.specials.get(id) == special or @drops(:special(id))
    }
  }

  // No award appears unasked.
  claim every id, _ in show.schedule.specials {
    earlier.specials.has(id) or (self is :put_special(named, _) and (named is none or named == id))
  }

  claim never fails :changed_meanwhile
  claim if shows_every_term(earlier) { shows_every_term(show.schedule) }

  var schedule = copy show.schedule
  match self {
    :put_class(id, class) => {
      check_name(
        class.name,
        schedule.classes.filter((other, _) => other != id).map((_, other) => other.name),
      )
      key = id else ClassId(schedule.new_id())
      schedule.classes[key] = Class { ..class, name: tidy(class.name) }
    }
    :put_condition(id, name) => {
      check_name(name, schedule.conditions.filter((other, _) => other != id).values())
      key = id else ConditionId(schedule.new_id())
      schedule.conditions[key] = tidy(name)
    }
    :put_special(id, special) => {
      check_name(
        special.name,
        schedule.specials.filter((other, _) => other != id).map((_, other) => other.name),
      )
      check_terms(schedule, special)
      key = id else SpecialId(schedule.new_id())
      schedule.specials[key] = Special { ..special, name: tidy(special.name) }
    }
    :remove_class(id) => {
      if show.entries.any((_, entry) => entry.class == id) { fail Refusal.class_has_entries }
      check_unused(schedule, special => special.class == id)
      schedule.classes.retain((other, _) => other != id)
    }
    :remove_condition(id) => {
      check_unused(schedule, special => special.conditions.has(id))
      schedule.conditions.retain((other, _) => other != id)
    }
    :remove_special(id) => schedule.specials.retain((other, _) => other != id)
    :order_classes(ids) => schedule.classes = in_order(schedule.classes, ids)
    :order_specials(ids) => schedule.specials = in_order(schedule.specials, ids)
    :set_limit(limit, counts, keeping) => (
      schedule.limit,
      schedule.limit_counts_best_of_show,
      schedule.keeping,
    ) = (limit, counts, keeping)
  }

  show.set_schedule(schedule)
}

// Makes the revision for a form, which was opened when the schedule was `opened_on`.
pub fn Revision.submit(self, edit show: Show, opened_on: Schedule) {
  spec now = (old show).schedule
  claim if fails { identical(show, old show) }
  claim if fails :changed_meanwhile { not identical(now, opened_on) }

  // Whatever has been added, changed or removed since the form opened stays as it is. Only
  // something new may take an id that's free.
  claim every id: ClassId {
    now.classes.get(id) == opened_on.classes.get(id)
      or show.schedule.classes.get(id) == now.classes.get(id)
      or (self is :put_class(none, _) and not now.classes.has(id))
  }

  claim every id: ConditionId {
    now.conditions.get(id) == opened_on.conditions.get(id)
      or show.schedule.conditions.get(id) == now.conditions.get(id)
      or (self is :put_condition(none, _) and not now.conditions.has(id))
  }

  claim every id: SpecialId {
    now.specials.get(id) == opened_on.specials.get(id)
      or show.schedule.specials.get(id) == now.specials.get(id)
      or (self is :put_special(none, _) and not now.specials.has(id))
  }

  claim limit_terms(now) == limit_terms(opened_on) or limit_terms(show.schedule) == limit_terms(now)

  if not @edits_the_same_in(opened_on, show.schedule) { fail Refusal.changed_meanwhile }
  @apply(edit show)
}

// Whether the part that this revision edits is the same in both schedules.
fn Revision.edits_the_same_in(self, one: Schedule, other: Schedule) -> Bool {
  match self {
    :put_class(none, _) | :put_condition(none, _) | :put_special(none, _) => true
    :put_class(some(id), _) | :remove_class(id) => one.classes.get(id) == other.classes.get(id)
    :put_condition(some(id), _) | :remove_condition(id) =>
      one.conditions.get(id) == other.conditions.get(id)
    :put_special(some(id), _) | :remove_special(id) =>
      one.specials.get(id) == other.specials.get(id)
    :order_classes(_) => one.classes.keys() == other.classes.keys()
    :order_specials(_) => one.specials.keys() == other.specials.keys()
    :set_limit(_, _, _) => one.limit == other.limit
      and one.limit_counts_best_of_show == other.limit_counts_best_of_show
      and one.keeping == other.keeping
  }
}

spec fn limit_terms(schedule: Schedule) -> (Limit?, Bool, Keeping) {
  (schedule.limit, schedule.limit_counts_best_of_show, schedule.keeping)
}

fn check_name(name: Str, taken: [Text]) {
  if taken.any(other => lookalike_key(other) == lookalike_key(name)) { fail Refusal.name_taken }
}

// Another tab may have removed one while the award was being written.
fn check_terms(schedule: Schedule, special: Special) {
  if special.class is some(class) and not schedule.classes.has(class) { fail Refusal.no_such_term }
  if special.conditions.any(id => not schedule.conditions.has(id)) { fail Refusal.no_such_term }
}

// To drop one of an award's terms unseen would open it to quilts that it isn't meant for.
fn check_unused(schedule: Schedule, depends: fn(Special) -> Bool) {
  for _, special in schedule.specials {
    if depends(special) { fail Refusal.needed_by(special.name) }
  }
}

fn in_order<K: Key + Copy, V: Copy>(items: Map<K, V>, ids: [K]) -> Map<K, V> {
  claim every id: K { identical(result.get(id), items.get(id)) }

  Map.of(items.keys().sorted_by(id => ids.find(id) else ids.size), id => (id, items[id]))
}
