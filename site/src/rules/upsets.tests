// Generated shows, and all that can happen to one while it's being judged.
import ./corrections { Correction }
import ./entries { Entry, EntryNumber }
import ./fixtures { beds, by_hand, first_time, quilt, walls }
import ./importing { with_entries_from }
import ./judges { Judge }
import ./judging
import ./revisions { Revision }
import ./ribbons { ConditionId }
import ./schedules { Class, Keeping, Schedule, Special }
import ./shows { Show }

pub type Few = Int where 1 <= it <= 4
pub type Pick = Int where 0 <= it <= 23

pub data Sketch { maker: Few, is_wall: Bool, is_by_hand: Bool, is_first_time: Bool }
pub type Sketches = List<Sketch> where 1 <= it.size <= 12

pub data Plan {
  sketches: Sketches,
  judge: Judge,
  counts_best_of_show: Bool,
  keeping: Keeping,
  is_upset_early: Bool,
}

pub type Upset =
  | disqualify(Pick)
  | reinstate(Pick)
  | move(Pick, class: Pick)
  | hold(Pick)
  | release(Pick)
  | describe(Pick, Sketch)
  | remove(Pick)
  | enter_late(Sketch)
  | import_late(maker: Few)
  | withhold(Pick)
  | reopen(Pick)
  | judge_again(Pick)
  | set_up(SetupChange)
  | answer(contest: Pick, questions: Few)
  | carry_on

// A `put` with no pick adds something new.
pub type SetupChange =
  | put_class(Pick?, places: Few)
  | put_special(Pick?, terms: Sketch)
  | remove_class(Pick)
  | remove_special(Pick)
  | reverse_classes
  | reverse_specials
  | set_limit(Few?, counts_best_of_show: Bool, keeping: Keeping)

pub fn picked<T: Copy>(items: [T], pick: Pick?) -> T? {
  if items.is_empty() { none } else { items[(try pick) % items.size] }
}

fn Sketch.conditions(self) -> List<ConditionId> {
  var conditions = List<ConditionId>()
  if @is_by_hand { conditions.push(by_hand) }
  if @is_first_time { conditions.push(first_time) }
  conditions
}

fn Sketch.entry(self, number: EntryNumber) -> Entry {
  class = if @is_wall { walls } else { beds }
  Entry { ..quilt(number, class, "Maker {@maker}", @conditions()), verdict: :unseen }
}

fn Plan.entered(self, limit: Few? = none) -> Show {
  var show = Show(Schedule {
    ..fixtures.small_schedule(),
    limit,
    limit_counts_best_of_show: @counts_best_of_show,
    keeping: @keeping,
  })

  for index, sketch in @sketches { show.add_entry(sketch.entry(index + 1)) }
  show
}

pub fn Plan.judged(self, limit: Few? = none) -> Show {
  var show = @entered(limit)
  @judge.finish(edit show)
  show
}

// The upsets begin either before the first look, or once the judging is over.
pub fn Plan.upset_by(self, upsets: [Upset], limit: Few? = none) -> Show {
  var show = if @is_upset_early { @entered(limit) } else { @judged(limit) }
  for upset in upsets { upset.apply(edit show, @judge) }
  show
}

pub fn Upset.apply(self, edit show: Show, judge: Judge) {
  ribbons = show.schedule.ribbons()
  match self {
    :disqualify(pick) => correct(edit show, pick, :disqualify(""))
    :reinstate(pick) => correct(edit show, pick, :reinstate)
    :move(pick, to) => {
      class = picked(show.schedule.classes.keys(), to) else return
      correct(edit show, pick, :move(class))
    }
    :hold(pick) => correct(edit show, pick, :hold)
    :release(pick) => correct(edit show, pick, :release)
    :describe(pick, sketch) => {
      number = picked(show.entries.keys(), pick) else return
      correct(edit show, pick, :describe(number, sketch.entry(1).details()))
    }
    :remove(pick) => correct(edit show, pick, :remove)
    :enter_late(sketch) => {
      entry = sketch.entry(show.next_number())
      if show.schedule.classes.has(entry.class) { show.add_entry(entry) }
    }
    :import_late(maker) => show = with_entries_from(
      copy show,
      "Title,Maker,Class\nTiny {show.next_number()},Maker {maker},Minis",
    )
    :withhold(pick) => show.withhold(picked(ribbons, pick) else return)
    :reopen(pick) => show.reopen(picked(ribbons, pick) else return)
    :judge_again(pick) => {
      contest = picked(show.schedule.contests(), pick) else return
      judging.judge_again(edit show, contest)
    }
    :set_up(change) => {
      revision = change.revision(show.schedule) else return
      revision.apply(edit show) catch refusal {
        expect (change, refusal) is (:set_limit(_, _, _), :over_limit(_))
          | (:remove_class(_), :class_has_entries | :needed_by(_))
      }
    }
    :answer(pick, questions) => for _ in 0..questions {
      task = picked(judge.open_tasks(show), pick) else return
      judge.answer(edit show, task)
    }
    :carry_on => judge.finish(edit show)
  }
}

fn correct(edit show: Show, pick: Pick, correction: Correction) {
  number = picked(show.entries.keys(), pick) else return
  correction.apply(edit show, number) catch refusal {
    expect (correction, refusal) is (:describe(_, _), :over_limit(_)) | (:remove, :has_competed)
  }
}

fn SetupChange.revision(self, schedule: Schedule) -> Revision? {
  (classes, specials) = (schedule.classes.keys(), schedule.specials.keys())
  new_name = "New {schedule.last_id}"
  match self {
    :put_class(pick, places) => {
      id = picked(classes, pick)
      :put_class(id, Class {
        name: id.map(known => schedule.class_name(known)) else new_name,
        places,
      })
    }
    :put_special(pick, terms) => {
      id = picked(specials, pick)
      :put_special(id, Special {
        name: id.map(known => schedule.contest_name(:special(known))) else new_name,
        conditions: terms.conditions(),
        class: if terms.is_wall { classes.last() } else { none },
      })
    }
    :remove_class(pick) => :remove_class(try picked(classes, pick))
    :remove_special(pick) => :remove_special(try picked(specials, pick))
    :reverse_classes => :order_classes(classes.reversed())
    :reverse_specials => :order_specials(specials.reversed())
    :set_limit(limit, counts_best_of_show, keeping) =>
      :set_limit(limit, counts_best_of_show, keeping)
  }
}
