import ../art/patchwork { Patchwork }
import ../art/rosette { Rosette }
import ../desk
import ../rules/queues { Step }
import ../rules/ribbons { Ribbon }

// A ribbon and the quilt that has it, or else why none does.
pub view RibbonLine(ribbon: Ribbon, names_maker: Bool, children: view()) {
  live winner = desk.show.winner_of(ribbon)
  live step = desk.queue.step(ribbon)

  <li class="ribbon-line">
    <Rosette ribbon={ribbon} is_faded={@winner is none}/>
    <div class="ribbon-words">
      <div class="eyebrow">{desk.schedule.short_name(ribbon)}</div>
      if @winner is some(entry) {
        <div class="outcome winner">{entry.label()}</div>
        if names_maker { <div class="maker">{entry.maker.name}</div> }
        if @step.needs_judge() { <span class="badge warning">"Has a new contender"</span> }
      } else {
        <div class="outcome muted">{why_nobody(@step)}</div>
      }
    </div>
    if @winner is some(entry) { <Patchwork look={entry.look} across={2}/> }
    children()
  </li>
}

table why_nobody(step: Step) -> Str {
  :withheld      => "Withheld by the judge"
  :no_contenders => "No eligible quilt"
  else           => "Not yet decided"
}
