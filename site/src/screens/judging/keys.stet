import widgets/shortcuts { Command, Keys }
import ../../desk
import ./bench { Call }

// The keys that answer the question that's on the stage.
pub live commands: List<Command<Call>> = match bench.next_task {
  :first_look(number) => [
    command("h", "Hold", :look(number, :held)),
    command("r", "Release", :look(number, :released)),
  ]
  :compare(ribbon, one, other) | :compare_places(ribbon, _, one, other) => [
    command("left", "No. {one}", :prefer(ribbon, one, other)),
    command("right", "No. {other}", :prefer(ribbon, other, one)),
    command("w", "Withhold", :withhold(ribbon)),
  ]
  :confirm(ribbon, number) => [
    command("p", "Pin", :pin(ribbon, number)),
    command("w", "Withhold", :withhold(ribbon)),
  ]
  :wait | :done => if desk.queue.next_contest() is some(next) {
    [command("n", "Next", :go_to(next))]
  } else {
    []
  }
}

var listener = shortcuts.Listener()

pub fn press(key: KeyEvent) {
  if not key.repeat and @listener.press(key, @commands) is some(call) { bench.tap(call) }
}

fn command(keys: Keys, label: Str, call: Call) -> Command<Call> {
  Command { id: call, label, keys }
}
