// A judge with tastes of her own, which all follow from her seed.
import random
import ./entries { EntryNumber }
import ./judging
import ./queues { Queue, Task }
import ./ribbons { Contest }
import ./shows { Show }

pub data Judge { seed: u16 }

type Question = hold | merit | special_merit | turn

fn Judge.whim(self, question: Question, subject: Int, award: Int = 0) -> Int {
  var rng = random.new(((Int(@seed) * 4 + Int(question)) * 1000 + subject) * 1000 + award)
  rng.below(1000)
}

pub fn Judge.holds(self, number: EntryNumber) -> Bool { @whim(:hold, number) < 800 }

// The lower, the better. The classes and Best of Show share an order, and each special award has
// its own.
pub fn Judge.rank(self, number: EntryNumber, contest: Contest) -> (Int, Int) {
  :special(id) = contest else return (@whim(:merit, number), number)
  (@whim(:special_merit, number, award: Int(id)), number)
}

// The lower, the sooner she takes the contest, unless it has to wait.
pub fn Judge.turn(self, contest: Contest) -> Int {
  match contest {
    :class(id) => @whim(:turn, Int(id))
    :best_of_show => @whim(:turn, 0)
    :special(id) => @whim(:turn, Int(id))
  }
}

// What she could be asked now, in the order that she'd take it.
pub fn Judge.open_tasks(self, show: Show) -> List<Task> {
  open = Queue(show).tasks.filter((_, task) => task is not :wait | :done)
  open.keys().sorted_by(contest => @turn(contest)).map(contest => open[contest])
}

pub fn Judge.answer(self, edit show: Show, task: Task) {
  match task {
    :first_look(number) =>
      judging.set_verdict(edit show, number, if @holds(number) { :held } else { :released })
    :compare(ribbon, one, other) | :compare_places(ribbon, _, one, other) => {
      pair = [one, other].sorted_by(number => @rank(number, ribbon.contest()))
      judging.prefer(edit show, ribbon, pair[0], pair[1])
    }
    :confirm(ribbon, leader) => judging.pin(edit show, ribbon, leader)
    :wait | :done => panic("there's nothing to answer")
  }
}

pub fn Judge.finish(self, edit show: Show) {
  for _ in 0..2000 { @answer(edit show, @open_tasks(show).first() else return) }
  panic("the queue doesn't come to an end")
}
