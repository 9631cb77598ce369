// Checks each question that the queue asks, and each pin, against the model.
import ./entries { EntryNumber }
import ./giving_up { given_up_for }
import ./judges { Judge }
import ./judging { pin }
import ./model {
  model_contenders, model_grade, model_is_ahead, model_is_over, model_kept, model_order,
  model_spare,
}
import ./queues { Task }
import ./ribbons { Ribbon }
import ./shows { Show }

// Answers a question, after checking it against the model.
pub fn answer_fairly(edit show: Show, judge: Judge, task: Task) {
  match task {
    :first_look(number) => { expect show.entries[number].status() == "Not yet seen" }
    :compare(ribbon, one, other) => {
      expect [one, other].all(number => model_contenders(show, judge, ribbon).has(number))
      expect not show.comparisons.made.any(made => {
        made.contest == ribbon.contest() and [made.winner, made.loser].sorted() == [one, other]
      })
    }
    :compare_places(ribbon, leader, one, other) => {
      entry = show.entries[leader]
      expect model_contenders(show, judge, ribbon).first() == leader
      expect model_is_over(show, model_kept(show, entry, ribbon), entry, ribbon)
      expect not model_is_ahead(show, one, other) and not model_is_ahead(show, other, one)

      var hers = model_spare(show, entry, ribbon)
      hers[ribbon] = leader
      lowest = hers.keys().map(won => model_grade(show, won)).max()
      in_doubt = hers.filter((won, _) => model_grade(show, won) == lowest).values()
      expect one != other and in_doubt.has(one) and in_doubt.has(other)
    }
    :confirm(ribbon, leader) => return pin_fairly(edit show, judge, ribbon, leader)
    :wait | :done => panic("there's nothing to answer")
  }

  judge.answer(edit show, task)
}

fn pin_fairly(edit show: Show, judge: Judge, ribbon: Ribbon, leader: EntryNumber) {
  before = copy show
  entry = before.entries[leader]
  expect model_contenders(before, judge, ribbon).first() == leader

  is_over = model_is_over(before, model_kept(before, entry, ribbon), entry, ribbon)
  spare = model_spare(before, entry, ribbon).keys().filter(_ => is_over)
  least = spare.max_by(won => model_order(before, judge, won, before.winners[won]))
  expect given_up_for(before, ribbon, leader) == least

  // Apart from those that the leader displaces, the only quilt that's worse off has lost that one.
  pin(edit show, ribbon, leader)
  for won, holder in model_kept(before, entry, ribbon) {
    if won == least {
      expect show.winners.get(won) != holder
      expect model_order(before, judge, ribbon, leader) < model_order(before, judge, won, holder)
    } else if not ribbon.is_above(won) {
      expect show.winners.any((now, same) => same == holder and (now == won or now.is_above(won)))
    }
  }
}
