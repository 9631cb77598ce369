import widgets/shortcuts
import ../../art/looks { Look }
import ../../art/patchwork { Patchwork }
import ../../desk
import ../../frame { Frame }
import ../../parts/critique_form { CritiqueForm }
import ../../parts/show_file { NewShowButton }
import ./bench
import ./field_list { FieldList }
import ./keys
import ./ribbon_board { RibbonBoard }
import ./running_order { RunningOrder }
import ./stage { Stage }

view Judging() at "/" in Frame {
  <title>"Judging · {desk.show.name()}"</title>
  if desk.show.entries.is_empty() { <NoQuilts/> } else { <JudgingTable/> }
}

view NoQuilts() {
  <main class="flow narrow">
    <div class="wall no-quilts">
      <Patchwork look={Look {}}/>
      <h1>"No quilts have been entered yet"</h1>
      <a class="button primary" href="/entries">"Enter the quilts"</a>
    </div>
  </main>
}

view JudgingTable() {
  <main class="judging">
    if desk.show.is_sample {
      <div class="panel row welcome">
        <p>
          <b>"This is a sample show. "</b>
          "Play the judge: pick the better quilt, pin the ribbons, then disqualify a winner and watch them pass down."
        </p>
        <NewShowButton class="small end">"Start your own"</NewShowButton>
      </div>
    }
    <RunningOrder/>
    <div class="center">
      <hgroup>
        <h1>{desk.schedule.contest_name(bench.contest)}</h1>
        <p class="terms">{desk.schedule.terms_of(bench.contest)}</p>
      </hgroup>
      <Stage/>
      <div class="row muted">
        <p class="last-change" role="status">
          if not desk.last_change.is_empty() { "Recorded “{desk.last_change}”" }
        </p>
        <p class="row end wide-only">
          for command in keys.commands key command.keys {
            <span><shortcuts.KeyCaps keys={command.keys}/>" {command.label}"</span>
          }
        </p>
      </div>
    </div>
    <div class="beside">
      if bench.next_task is :first_look(number) {
        <div class="panel">
          <h2>"Card for No. {number}"</h2>
          <CritiqueForm entry={desk.show.entries[number]}/>
        </div>
      }
      <RibbonBoard contest={bench.contest}/>
      <FieldList contest={bench.contest}/>
    </div>
  </main>
}
