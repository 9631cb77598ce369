// The judging queue. It's worked out from the show, so it can't fall out of step with it.
import ./contending { has_room, is_barred, is_contender, is_in_doubt }
import ./entries { Entry, EntryNumber }
import ./giving_up { cost_of, given_up_for, limit_bars }
import ./orders { is_ahead }
import ./ribbons { Contest, Ribbon }
import ./shows { Show }

// Where a ribbon stands. One that has been given goes back to `compare` or `confirm` if it gets a
// contender that its holder hasn't beaten. The holder keeps it until the judge says otherwise.
pub type Step =
  | waiting
  | compare(EntryNumber, EntryNumber)
  // The leader's maker would be over the limit, and either of these may have her least ribbon.
  | compare_places(leader: EntryNumber, one: EntryNumber, other: EntryNumber)
  | confirm(EntryNumber)
  | given(EntryNumber)
  | withheld
  | no_contenders

pub fn Step.needs_judge(self) -> Bool {
  self is :compare(_, _) | :compare_places(_, _, _) | :confirm(_)
}

pub fn Step.is_settled(self) -> Bool { self is :given(_) | :withheld | :no_contenders }

// What the judge should do next in one contest.
pub type Task =
  | first_look(EntryNumber)
  | compare(Ribbon, EntryNumber, EntryNumber)
  | compare_places(ribbon: Ribbon, leader: EntryNumber, one: EntryNumber, other: EntryNumber)
  | confirm(Ribbon, EntryNumber)
  | wait
  | done

pub type Queue {
  pub readonly steps: Map<Ribbon, Step> = Map(),
  pub readonly tasks: Map<Contest, Task> = Map(),
}

// The quilt may have the ribbon, and the judge has put it ahead of every other that may.
pub spec fn is_best(show: Show, number: EntryNumber, ribbon: Ribbon) -> Bool {
  is_contender(show, number, ribbon) and every other: EntryNumber {
    if other != number and is_contender(show, other, ribbon) {
      is_ahead(show.comparisons.made, ribbon.contest(), number, other)
    }
  }
}

// There's nothing to ask about a ribbon that's withheld, is on the best quilt, or has no contender.
pub spec fn is_decided(show: Show, ribbon: Ribbon) -> Bool {
  if show.withheld.has(ribbon) { return true }
  if show.winners.get(ribbon) is some(holder) { return is_best(show, holder, ribbon) }
  every number: EntryNumber { not is_contender(show, number, ribbon) }
}

pub spec fn is_all_decided(show: Show) -> Bool {
  every ribbon: Ribbon { is_decided(show, ribbon) or not show.schedule.offers(ribbon) }
}

// The judge is asked only about an undecided ribbon: to compare two of its contenders, to compare
// the equal places of the best one's maker, or to pin it on the best once its cost is known.
spec fn Step.is_fair(self, show: Show, ribbon: Ribbon) -> Bool {
  match self {
    :compare(one, other) => not is_decided(show, ribbon)
      and one != other
      and is_contender(show, one, ribbon)
      and is_contender(show, other, ribbon)
    :compare_places(leader, one, other) => not is_decided(show, ribbon)
      and is_best(show, leader, ribbon)
      and not has_room(show, leader, ribbon)
      and is_in_doubt(show, leader, ribbon, one, other)
    :confirm(leader) => not is_decided(show, ribbon)
      and is_best(show, leader, ribbon)
      and (has_room(show, leader, ribbon) or given_up_for(show, ribbon, leader) is not none)
    else => true
  }
}

// The same goes for what's on the stage, and a contest is done only when its ribbons are decided.
spec fn Task.is_fair(self, show: Show, contest: Contest) -> Bool {
  match self {
    :compare(ribbon, one, other) => Step.compare(one, other).is_fair(show, ribbon)
    :compare_places(ribbon, leader, one, other) =>
      Step.compare_places(leader, one, other).is_fair(show, ribbon)
    :confirm(ribbon, leader) => Step.confirm(leader).is_fair(show, ribbon)
    :done => every ribbon: Ribbon {
      if ribbon.contest() == contest and show.schedule.offers(ribbon) { is_decided(show, ribbon) }
    }
    :first_look(_) | :wait => true
  }
}

spec fn Task.follows_first_looks(self, show: Show, contest: Contest) -> Bool {
  self is :first_look(_) | :wait or every number, entry in show.entries {
    not is_in_field(show, number, contest) or entry.verdict != :unseen or entry.is_disqualified()
  }
}

spec fn Queue.is_fair(self, show: Show) -> Bool {
  (every ribbon, step in @steps { step.is_fair(show, ribbon) })
    and every contest, task in @tasks { task.is_fair(show, contest) }
}

pub fn Queue.new(show: Show) -> Queue {
  claim result.is_fair(show)
  claim if result.next_contest() is none { is_all_decided(show) }

  // A contest neither goes head to head nor ends while one of its quilts has yet to be seen.
  claim every contest, task in result.tasks { task.follows_first_looks(show, contest) }

  var queue = Queue {}
  contests = show.schedule.contests()
  for at, contest in contests {
    invariant queue.is_fair(show) and every added in contests[..at] { queue.tasks.has(added) }

    queue.add(show, contest)
  }

  queue
}

pub fn Queue.step(self, ribbon: Ribbon) -> Step { @steps.get(ribbon) else :waiting }

// The first contest that isn't finished. It never has to wait for another.
pub fn Queue.next_contest(self) -> Contest? {
  claim (result is none) == every _, task in @tasks { task == :done }

  @tasks.keys().first_where(contest => @tasks[contest] != :done)
}

fn Queue.add(edit self, show: Show, contest: Contest) {
  proved require @is_fair(show)
  claim @is_fair(show)
  claim every other: Contest {
    @tasks.has(other) == (other == contest or (old @tasks).has(other))
  }

  claim every other, task in @tasks {
    if other == contest {
      task.follows_first_looks(show, other)
    } else {
      (old @tasks).get(other) == task
    }
  }

  var task = Task.done
  if waits_its_turn(show, contest) and @next_contest() is not none {
    task = :wait
  } else if field(show, contest).first_where(entry => entry.needs_first_look()) is some(entry) {
    task = :first_look(entry.number)
  }

  ribbons = show.schedule.ribbons_in(contest)
  for at, ribbon in ribbons {
    invariant @is_fair(show) and identical(@tasks, old @tasks)
    invariant task.follows_first_looks(show, contest)
    invariant if task == :done {
      every earlier in ribbons[..at] { is_decided(show, earlier) }
    } else {
      task.is_fair(show, contest)
    }

    step = step_for(show, ribbon, is_due: task == :done)
    @steps[ribbon] = step
    if step is :compare(one, other) { task = :compare(ribbon, one, other) }
    if step is :compare_places(leader, one, other) {
      task = :compare_places(ribbon, leader, one, other)
    }

    if step is :confirm(leader) { task = :confirm(ribbon, leader) }
  }

  @tasks[contest] = task
}

// Under a limit, the special awards wait so that they can't cost a maker a place or Best of Show.
fn waits_its_turn(show: Show, contest: Contest) -> Bool {
  match contest {
    :class(_) => false
    :best_of_show => true
    :special(_) => show.schedule.limit is not none
  }
}

fn step_for(show: Show, ribbon: Ribbon, is_due: Bool) -> Step {
  claim result.is_fair(show, ribbon)
  claim result.needs_judge() == (is_due and not is_decided(show, ribbon))

  if show.withheld.has(ribbon) { return :withheld }
  holder = show.winners.get(ribbon)
  if not is_due {
    return if holder is some(number) { :given(number) } else { :waiting }
  }

  match show.comparisons.unbeaten(contenders(show, ribbon), ribbon.contest()) {
    [] => :no_contenders
    [leader] if holder == leader => :given(leader)
    [leader] => match cost_of(show, show.entries[leader], ribbon) {
      :in_doubt(one, other) => :compare_places(leader, one, other)
      else => :confirm(leader)
    }
    [one, other, ..] => :compare(min(one, other), max(one, other))
  }
}

// The quilts that could be given this ribbon now, by number.
pub fn contenders(show: Show, ribbon: Ribbon) -> List<EntryNumber> {
  claim every number, entry in show.entries {
    result.has(number) == show.is_eligible(entry, ribbon)
  }

  claim every number: EntryNumber { result.has(number) == is_contender(show, number, ribbon) }
  claim result.all_distinct(number => number)
  claim if show.winners.get(ribbon) is some(holder) { result.has(holder) } by {
    contending.a_holder_contends(show, ribbon)
  }

  show.entries.keys().filter(number => show.is_eligible(show.entries[number], ribbon)).sorted()
}

// The class winners that the limit bars from Best of Show, by number.
pub fn barred_winners(show: Show) -> List<EntryNumber> {
  claim every number: EntryNumber {
    result.has(number)
      == (is_in_field(show, number, :best_of_show) and is_barred(show, number, :best_of_show))
  }

  show.entries.keys()
    .filter(number => {
      entry = show.entries[number]
      show.winners.get(:place(entry.class, 1)) == number and limit_bars(show, entry, :best_of_show)
    })
    .sorted()
}

// The quilts that a contest is about, whether or not they're still in the running, by number.
pub fn field(show: Show, contest: Contest) -> List<Entry> {
  claim every entry in result { is_in_field(show, entry.number, contest) }
  claim every number, entry in show.entries {
    if is_in_field(show, number, contest) { result.has(entry) }
  }

  show.entries
    .filter((number, entry) => match contest {
      :class(id) => entry.class == id
      :best_of_show => show.winners.get(:place(entry.class, 1)) == number
      :special(id) => show.schedule.fits(entry, :special(id))
    })
    .values()
    .sorted_by(entry => entry.number)
}

pub spec fn is_in_field(show: Show, number: EntryNumber, contest: Contest) -> Bool {
  entry = show.entries.get(number) else return false
  match contest {
    :class(id) => entry.class == id
    :best_of_show => show.winners.get(:place(entry.class, 1)) == number
    :special(id) => show.schedule.fits(entry, :special(id))
  }
}
