import widgets/shortcuts
import ../../desk
import ../../frame { Frame }
import ../../parts/critique_form { CritiqueForm }
import ./bench
import ./field_list { FieldList }
import ./keys
import ./ribbon_board { RibbonBoard }
import ./running_order { RunningOrder }
import ./stage { Stage }

view Judging() at "/" in Frame {
  var listener = shortcuts.Listener()

  fn press(key: KeyEvent) {
    if not key.repeat and @listener.press(key, keys.commands) is some(call) { bench.tap(call) }
  }

  <title>"Judging · {desk.show.name()}"</title>
  <main class="judging" on.keydown={press(event)}>
    <RunningOrder/>
    <div class="center">
      <hgroup>
        <h1>{desk.schedule.contest_name(bench.contest)}</h1>
        <p class="terms">{desk.schedule.terms_of(bench.contest)}</p>
      </hgroup>
      <Stage/>
      <div class="row muted">
        <p class="last-change" role="status">
          if not desk.last_change.is_empty() { "Recorded “{desk.last_change}”" }
        </p>
        <p class="row end wide-only">
          for command in keys.commands key command.keys {
            <span><shortcuts.KeyCaps keys={command.keys}/>" {command.label}"</span>
          }
        </p>
      </div>
    </div>
    <div class="beside">
      if bench.next_task is :first_look(number) {
        <article class="panel">
          <h2>"Card for No. {number}"</h2>
          <CritiqueForm entry={desk.show.entries[number]}/>
        </article>
      }
      <RibbonBoard contest={bench.contest}/>
      <FieldList contest={bench.contest}/>
    </div>
  </main>
}
