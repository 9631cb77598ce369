// The one question that's in front of the judge. Makers' names are kept off it, as at a real show.
import icons { Icon }
import ../../desk
import ../../pause
import ../../rules/entries { Entry, listed }
import ../../rules/giving_up { given_up_for }
import ../../rules/queues
import ../../rules/ribbons { Contest, Ribbon }
import ./bench
import ./hung_quilt { HungQuilt }

pub view Stage() {
  entries = desk.show.entries

  <div class="stage wall" tabindex="-1">
    match bench.next_task {
      :first_look(number) => <FirstLook entry={entries[number]}/>
      :compare(ribbon, one, other) => <HeadToHead
        ribbon={ribbon}
        one={entries[one]}
        other={entries[other]}
      />
      :compare_places(ribbon, leader, one, other) => <EqualPlaces
        ribbon={ribbon}
        leader={entries[leader]}
        one={entries[one]}
        other={entries[other]}
      />
      :confirm(ribbon, number) => <Confirm ribbon={ribbon} leader={entries[number]}/>
      :wait => <Waiting contest={bench.contest}/>
      :done => <Results contest={bench.contest}/>
    }
    if bench.contest == :best_of_show and bench.next_task is not :wait | :done { <BarredWinners/> }
  </div>
}

view Question(context: Str, question: Str) {
  <hgroup aria-live="polite"><p class="eyebrow">{context}</p><h2>{question}</h2></hgroup>
}

view FirstLook(entry: Entry) {
  left = queues.field(desk.show, bench.contest).count(other => other.needs_first_look())
  chances = desk.schedule.specials
    .filter((id, _) => desk.schedule.fits(entry, :special(id)))
    .map((_, special) => special.name)

  <Question context="First look · {left} to see" question="Hold it, or release it?"/>
  <HungQuilt key={entry.number} entry={entry}/>
  <p class="note">
    if not chances.is_empty() {
      "If it's held, it also contends for {chances.join(" and ")}."
    }
  </p>
  <div class="calls">
    <button class="primary" on.click={bench.tap(:look(entry.number, :held))}>"Hold"</button>
    <button on.click={bench.tap(:look(entry.number, :released))}>"Release"</button>
  </div>
}

view HeadToHead(ribbon: Ribbon, one: Entry, other: Entry) {
  left = desk.show.comparisons.unbeaten(queues.contenders(desk.show, ribbon), ribbon.contest()).size

  <Question
    context="{desk.schedule.short_name(ribbon)} · {left} unbeaten"
    question="Which does the judge prefer?"
  />
  <Pair ribbon={ribbon} one={one} other={other}/>
}

view EqualPlaces(ribbon: Ribbon, leader: Entry, one: Entry, other: Entry) {
  <Question
    context="{desk.schedule.short_name(ribbon)} · No. {leader.number} leads"
    question="Which does the judge prefer?"
  />
  <p class="note">
    "Pinning No. {leader.number} would put its maker over the limit, and she keeps her best ribbons. "
    "These two would have equal places, so the better ribbon is the one on the better quilt."
  </p>
  <Pair ribbon={ribbon} one={one} other={other}/>
}

view Pair(ribbon: Ribbon, one: Entry, other: Entry) {
  <div class="pair">
    <Choice ribbon={ribbon} entry={one} rival={other}/>
    <span class="or">"or"</span>
    <Choice ribbon={ribbon} entry={other} rival={one}/>
  </div>
  <button on.click={bench.tap(:withhold(ribbon))}>"Withhold this ribbon"</button>
}

view Choice(ribbon: Ribbon, entry: Entry, rival: Entry) {
  <button
    class="plain choice"
    aria-label="Prefer {entry.label()}"
    on.click={bench.tap(:prefer(ribbon, entry.number, rival.number))}
  >
    <HungQuilt
      key={entry.number}
      entry={entry}
      ribbon={if desk.show.winners.get(ribbon) == entry.number { ribbon } else { none }}
    />
  </button>
}

view Confirm(ribbon: Ribbon, leader: Entry) {
  is_alone = queues.contenders(desk.show, ribbon).size == 1

  <Question
    context={if is_alone { "The only contender" } else { "Ahead of every other contender" }}
    question="{desk.schedule.short_name(ribbon)} to No. {leader.number}?"
  />
  <HungQuilt key={leader.number} entry={leader} ribbon={ribbon}/>
  if desk.show.winner_of(ribbon) is some(holder) {
    <p class="note">"It would take this ribbon from {holder.label()}."</p>
  }
  if given_up_for(desk.show, ribbon, leader.number) is some(least)
      and desk.show.winner_of(least) is some(loser) {
    <p class="alert warning" role="status">
      "Its maker is at the limit, so pinning it gives up {desk.schedule.full_name(least)}, on {loser.label()}."
    </p>
  }
  <div class="calls">
    <button class="primary" on.click={bench.tap(:pin(ribbon, leader.number))}>
      "Pin the ribbon"
    </button>
    <button on.click={bench.tap(:withhold(ribbon))}>"Withhold it"</button>
  </div>
}

view BarredWinners() {
  barred = queues.barred_winners(desk.show)

  if not barred.is_empty() {
    <p class="alert warning barred" role="status">
      "The limit bars {listed(barred)} from Best of Show. "
      "Taking back a maker's other ribbon can let her quilt contend."
    </p>
  }
}

view Waiting(contest: Contest) {
  <Question context="Not yet" question="This one waits its turn"/>
  <p class="note">
    if contest == :best_of_show {
      "The winner of each class comes here once all the classes are placed."
    } else {
      "The guild has an award limit, so the ribbons that come before this one are decided first."
    }
  </p>
  <Onward/>
}

view Results(contest: Contest) {
  ribbons = desk.schedule.ribbons_in(contest)
  has_winner = ribbons.any(ribbon => desk.show.winners.has(ribbon))

  <Question
    context={if desk.is_finished { "All the judging is done" } else { "Finished" }}
    question={if has_winner { "Pinned and ready to hang" } else { "No ribbon was given" }}
  />
  <div class="winners">
    for ribbon in ribbons key ribbon {
      if desk.show.winner_of(ribbon) is some(entry) { <HungQuilt entry={entry} ribbon={ribbon}/> }
    }
  </div>
  <Onward/>
}

view Onward() {
  <div class="calls">
    if desk.queue.next_contest() is some(next) {
      <button class="primary" on.click={bench.tap(:go_to(next))}>
        "Next: {desk.schedule.contest_name(next)}"<Icon name={icons.arrow_right}/>
      </button>
    } else {
      <a
        class="button primary"
        href="/awards"
        on.click={if not pause.takes_taps { event.prevent_default() }}
      >
        "See the awards"
      </a>
    }
  </div>
}
