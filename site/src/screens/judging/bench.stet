// Which contest is in front of the judge, and the calls that the helper taps in.
import router
import ../../desk
import ../../pause
import ../../rules/entries { EntryNumber, Verdict }
import ../../rules/judging
import ../../rules/ribbons { Contest, Ribbon }

pub type Call =
  | look(EntryNumber, Verdict)
  | prefer(ribbon: Ribbon, winner: EntryNumber, loser: EntryNumber)
  | pin(Ribbon, EntryNumber)
  | withhold(Ribbon)
  | reopen(Ribbon)
  | judge_again(Contest)
  | go_to(Contest)

// A verdict or "Next" may be tapped twice, and the second tap would answer a new question. The
// other two calls give no verdict, and are made only from beside the stage.
fn Call.needs_a_pause(self) -> Bool {
  match self {
    :look(_, _) | :prefer(_, _, _) | :pin(_, _) | :withhold(_) | :go_to(_) => true
    :reopen(_) | :judge_again(_) => false
  }
}

// Judging is the screen at "/".
pub fn is_judging_open() -> Bool { router.segments().is_empty() }

var chosen: Contest? = none

pub live contest = if @chosen is some(chosen) and desk.queue.tasks.has(chosen) {
  chosen
} else {
  desk.queue.next_contest() else :best_of_show
}

pub live next_task = desk.queue.tasks[@contest]

task start_a_new_show_from_the_top {
  run while desk.show.entries.is_empty()

  @chosen = none
}

pub fn choose(contest: Contest) {
  @chosen = contest

  // The running order may be far below the stage, as it is on a phone.
  Window.scroll("html", 0, 0)
}

// Every button on the stage calls this.
pub fn tap(call: Call) {
  if pause.takes_taps { enter(call) }
}

pub fn enter(call: Call) {
  // A contest stays up when it ends, so that its ribbons can be seen.
  @chosen = @contest

  match call {
    :look(number, verdict) => desk.change(
      "No. {number}: {verdict.label}",
      show => judging.set_verdict(edit show, number, verdict),
    )
    :prefer(ribbon, winner, loser) => desk.change(
      "No. {winner} over No. {loser}",
      show => judging.prefer(edit show, ribbon, winner, loser),
    )
    :pin(ribbon, number) =>
      desk.change("No. {number}: {name_of(ribbon)}", show => judging.pin(edit show, ribbon, number))
    :withhold(ribbon) => desk.change("Withheld {name_of(ribbon)}", show => show.withhold(ribbon))
    :reopen(ribbon) => desk.change("Reopened {name_of(ribbon)}", show => show.reopen(ribbon))
    :judge_again(again) => desk.change(
      "Began {desk.schedule.contest_name(again)} again",
      show => judging.judge_again(edit show, again),
    )
    :go_to(next) => choose(next)
  }

  if call.needs_a_pause() { pause.begin() }
}

fn name_of(ribbon: Ribbon) -> Text { desk.schedule.full_name(ribbon) }
