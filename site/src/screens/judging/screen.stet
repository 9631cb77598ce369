import ../../desk
import ../../frame { Frame }
import ./bench
import ./stage { Stage }

view Judging() at "/" in Frame {
  <title>"Judging · {desk.show.name()}"</title>
  <main class="flow">
    <h1>{desk.schedule.contest_name(bench.contest)}</h1>
    <Stage/>
  </main>
}
