import icons { Icon }
import ../../art/rosette { Rosette }
import ../../desk
import ../../rules/queues { Task }
import ./bench

pub view RunningOrder() {
  total = desk.queue.steps.size
  decided = total - desk.open_count

  <aside class="running-order" aria-label="Order of judging">
    <label class="eyebrow progress">
      "{decided} of {total} ribbons decided"
      <progress max={total} value={decided}></progress>
    </label>
    <ol class="bare">
      for contest, next in desk.queue.tasks key contest {
        <li>
          <button
            class="plain contest"
            aria-current={contest == bench.contest}
            on.click={bench.choose(contest)}
          >
            <span class="words">
              <span class="name">{desk.schedule.contest_name(contest)}</span>
              <small>
                if next == :done { <Icon name={icons.check}/> } {stage_name(next)}
              </small>
            </span>
            for ribbon in desk.schedule.ribbons_in(contest) key ribbon {
              <Rosette ribbon={ribbon} is_faded={not desk.show.winners.has(ribbon)}/>
            }
          </button>
        </li>
      }
    </ol>
  </aside>
}

fn stage_name(next: Task) -> Str {
  match next {
    :first_look(_) => "Hold or release"
    :compare(_, _, _) | :compare_places(_, _, _, _) => "Head to head"
    :confirm(_, _) => "Ready to pin"
    :wait => "Waiting"
    :done => "Finished"
  }
}
