// The guild's schedule of awards: its classes, its special awards and its limit for each maker.
import json { Json }
import ./entries { Entry }
import ./makers { lookalike_key, tidy }
import ./ribbons { ClassId, ConditionId, Contest, Place, Ribbon, SpecialId, place_name }

pub data Class { name: Text, places: Place = 3 }

// A quilt has to meet all of `conditions`, and be in `class` if there is one.
pub data Special { name: Text, conditions: List<ConditionId> = [], class: ClassId? = none }

pub type Limit = Int where it >= 1, "The limit has to be 1 or more."

// Which ribbons a maker keeps, once she's at the limit.
pub table Keeping | label: Str {
  best            | "her best ribbons"
  first_won       | "the first she wins"
}

pub data Schedule {
  classes: Map<ClassId, Class> = Map(),
  conditions: Map<ConditionId, Text> = Map(),
  specials: Map<SpecialId, Special> = Map(),
  // The most ribbons that one maker may take home, if the guild has a limit.
  limit: Limit? = none,
  limit_counts_best_of_show: Bool = true,
  // The default is for shows that were saved before there was a choice.
  keeping: Keeping = :first_won,
  // Ids are never used twice, so a new award can't inherit the verdicts of one that was removed.
  last_id: Int = 0,
}

pub Schedule is Json

// An edited backup may have too low a `last_id`, and a new class mustn't replace one that's there.
pub fn Schedule.new_id(edit self) -> Int {
  claim never panics
  claim not @has_id(result)
  claim result > old @last_id or every id: Int { id <= old @last_id or @has_id(id) }
  claim identical(self, Schedule { ..old self, last_id: result })

  var id = id_after(@last_id)
  while @has_id(id) {
    invariant if id > @last_id {
      every passed in @last_id + 1..id { @has_id(passed) }
    } else {
      every passed: Int { passed <= @last_id or @has_id(passed) }
    }

    id = id_after(id)
  }

  @last_id = id
  id
}

// An edited backup may also leave no ids above its last. Counting starts at 1, so the lowest
// numbers are still unused.
fn id_after(id: Int) -> Int {
  if id == Int.max_value() { Int.min_value() } else { id + 1 }
}

fn Schedule.has_id(self, id: Int) -> Bool {
  @classes.has(ClassId(id)) or @conditions.has(ConditionId(id)) or @specials.has(SpecialId(id))
}

// It has all of the earlier schedule's awards and its limit, on the same terms.
pub spec fn Schedule.extends(self, earlier: Schedule) -> Bool {
  identical(self, Schedule {
    ..earlier,
    classes: @classes,
    conditions: @conditions,
    last_id: @last_id,
  }) and every id, class in earlier.classes { @classes.get(id) == class }
}

// Adds the class if there's none of that name.
pub fn Schedule.class_named(edit self, name: Str) -> ignorable ClassId {
  claim @extends(old self)

  for id, class in @classes {
    if lookalike_key(class.name) == lookalike_key(name) { return id }
  }

  id = ClassId(@new_id())
  @classes[id] = Class { name: tidy(name) }
  id
}

// Adds the condition if there's none of that name.
pub fn Schedule.condition_named(edit self, name: Str) -> ignorable ConditionId {
  claim @extends(old self)

  for id, condition in @conditions {
    if lookalike_key(condition) == lookalike_key(name) { return id }
  }

  id = ConditionId(@new_id())
  @conditions[id] = tidy(name)
  id
}

// Whether the quilt is of the kind that the ribbon is for, whatever the judge thinks of it.
pub fn Schedule.fits(self, entry: Entry, ribbon: Ribbon) -> Bool {
  match ribbon {
    :place(id, place) => entry.class == id and place <= (@classes.get(id)?.places else 0)
    :best_of_show => true
    :special(id) => {
      special = @specials.get(id) else return false
      (special.class is none or special.class == entry.class)
        and special.conditions.all(condition => entry.conditions.has(condition))
    }
  }
}

pub fn Schedule.counts_toward_limit(self, ribbon: Ribbon) -> Bool {
  @limit_counts_best_of_show or ribbon != :best_of_show
}

// The order of judging. Best of Show comes before the special awards, so that a lesser ribbon
// doesn't use up the limit of a maker who might have won it.
pub fn Schedule.contests(self) -> List<Contest> {
  claim every ribbon: Ribbon {
    if @offers(ribbon) { result.has(ribbon.contest()) }
  }

  @classes.map((id, _) => Contest.class(id))
    + [Contest.best_of_show]
    + @specials.map((id, _) => Contest.special(id))
}

pub spec fn Schedule.offers(self, ribbon: Ribbon) -> Bool {
  match ribbon {
    :place(id, place) => @classes.get(id) is some(class) and place <= class.places
    :best_of_show => true
    :special(id) => @specials.has(id)
  }
}

pub fn Schedule.ribbons_in(self, contest: Contest) -> List<Ribbon> {
  claim every ribbon: Ribbon {
    result.has(ribbon) == (ribbon.contest() == contest and @offers(ribbon))
  }

  match contest {
    :class(id) => {
      class = @classes.get(id) else return []
      places = List.filled_by(class.places, index => Ribbon.place(id, index + 1))
      prove every place: Place {
        place > class.places or places[place - 1] == :place(id, place)
      }

      places
    }
    :best_of_show => [:best_of_show]
    :special(id) => if @specials.has(id) { [:special(id)] } else { [] }
  }
}

// Every ribbon, in the order of judging.
pub fn Schedule.ribbons(self) -> List<Ribbon> {
  @contests().flat_map(contest => @ribbons_in(contest))
}

pub fn Schedule.class_name(self, id: ClassId) -> Text { @classes.get(id)?.name else "No class" }

pub fn Schedule.condition_names(self, ids: [ConditionId]) -> List<Text> {
  @conditions.filter((id, _) => ids.has(id)).values()
}

pub fn Schedule.contest_name(self, contest: Contest) -> Text {
  match contest {
    :class(id) => @class_name(id)
    :best_of_show => "Best of Show"
    :special(id) => @specials.get(id)?.name else "Special award"
  }
}

// Which quilts a contest is for.
pub fn Schedule.terms_of(self, contest: Contest) -> Text {
  match contest {
    :class(_) => "Held quilts go head to head for each place"
    :best_of_show => "First-place winners only"
    :special(id) => {
      special = @specials.get(id) else return ""
      var terms = @condition_names(special.conditions)
      terms.insert(
        0,
        if special.class is some(class) { "{@class_name(class)} only" } else { "Any class" },
      )
      terms.join(" · ")
    }
  }
}

// What a ribbon is called within its contest, such as "First place".
pub fn Schedule.short_name(self, ribbon: Ribbon) -> Text {
  if ribbon is :place(_, place) { place_name(place) } else { @contest_name(ribbon.contest()) }
}

// What a ribbon is called in the whole show, such as "First place, Bed Quilts".
pub fn Schedule.full_name(self, ribbon: Ribbon) -> Text {
  :place(class, place) = ribbon else return @short_name(ribbon)
  "{place_name(place)}, {@class_name(class)}"
}
