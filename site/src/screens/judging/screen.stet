import ../../desk
import ../../frame { Frame }
import ./bench
import ./field_list { FieldList }
import ./ribbon_board { RibbonBoard }
import ./running_order { RunningOrder }
import ./stage { Stage }

view Judging() at "/" in Frame {
  <title>"Judging · {desk.show.name()}"</title>
  <main class="judging">
    <RunningOrder/>
    <div class="center">
      <hgroup>
        <h1>{desk.schedule.contest_name(bench.contest)}</h1>
        <p class="terms">{desk.schedule.terms_of(bench.contest)}</p>
      </hgroup>
      <Stage/>
    </div>
    <div class="beside">
      <RibbonBoard contest={bench.contest}/>
      <FieldList contest={bench.contest}/>
    </div>
  </main>
}
