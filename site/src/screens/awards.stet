// The list of awards, to read out or to print.
import icons { Icon }
import ../art/patchwork { Patchwork }
import ../art/rosette { Rosette }
import ../desk
import ../frame { Frame }
import ../parts/ribbon_line { RibbonLine }
import ../rules/entries { Entry }
import ../rules/ribbons { Ribbon }

view Awards() at "/awards" in Frame {
  <title>"Awards · {desk.show.name()}"</title>
  <main class="flow">
    <header>
      <hgroup><h1>{desk.show.name()}</h1><p>{summary()}</p></hgroup>
      <button class="primary screen-only" on.click={Window.print()}>
        <Icon name={icons.printer}/>"Print the awards"
      </button>
    </header>
    if not desk.is_finished {
      <p class="alert warning">"Judging isn't finished, so these awards may still change."</p>
    }
    if desk.show.winner_of(:best_of_show) is some(entry) { <BestOfShow entry={entry}/> }
    <div class="groups">
      for id, class in desk.schedule.classes key id {
        <Group name={class.name} ribbons={desk.schedule.ribbons_in(:class(id))}/>
      }
      if not desk.show.winners.has(:best_of_show) {
        <Group name="Best of Show" ribbons={[Ribbon.best_of_show]}/>
      }
      if not desk.schedule.specials.is_empty() {
        <Group
          name="Special awards"
          ribbons={desk.schedule.specials.map((id, _) => Ribbon.special(id))}
        />
      }
    </div>
  </main>
}

fn summary() -> Text {
  var parts: List<Text> = ["{desk.show.winners.size.with_noun("ribbon", "ribbons")} awarded"]
  withheld = desk.queue.steps.count((_, step) => step == :withheld)
  if withheld > 0 { parts.push("{withheld} withheld") }
  if desk.open_count > 0 { parts.push("{desk.open_count} to decide") }
  if not desk.show.judge.is_blank() { parts.push("Judged by {desk.show.judge}") }
  parts.join(" · ")
}

view BestOfShow(entry: Entry) {
  <div class="best wall">
    <Patchwork look={entry.look}/>
    <div class="best-words">
      <p class="eyebrow">"Best of Show"</p>
      <h2>{entry.title}</h2>
      <p class="by">"by {entry.maker.name}"</p>
      <p>"No. {entry.number} · {desk.schedule.class_name(entry.class)}"</p>
    </div>
    <Rosette ribbon={:best_of_show}/>
  </div>
}

view Group(name: Str, ribbons: [Ribbon]) {
  <div class="panel">
    <h2>{name}</h2>
    <ul class="bare">
      for ribbon in ribbons key ribbon { <RibbonLine ribbon={ribbon} names_maker={true}/> }
    </ul>
  </div>
}
