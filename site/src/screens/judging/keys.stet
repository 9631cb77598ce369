import widgets/shortcuts { Command, Keys }
import ../../desk
import ../../pause
import ./bench { Call }

// The keys that answer the question that's on the stage. None of them types a character, even with
// Alt, so none can be in a sentence.
pub live commands: List<Command<Call>> = match bench.next_task {
  :first_look(number) => [
    command("f2", "Hold", :look(number, :held)),
    command("f4", "Release", :look(number, :released)),
  ]
  :compare(ribbon, one, other) | :compare_places(ribbon, _, one, other) => [
    command("left", "No. {one}", :prefer(ribbon, one, other)),
    command("right", "No. {other}", :prefer(ribbon, other, one)),
    command("f9", "Withhold", :withhold(ribbon)),
  ]
  :confirm(ribbon, number) => [
    command("f8", "Pin", :pin(ribbon, number)),
    command("f9", "Withhold", :withhold(ribbon)),
  ]
  :wait | :done => if desk.queue.next_contest() is some(next) {
    [command("mod+enter", "Next", :go_to(next))]
  } else {
    []
  }
}

var listener = shortcuts.Listener()

pub fn press(key: KeyEvent) {
  // An open menu lets the function keys through.
  if key.repeat or not Window.find("[role=menu]", "").is_empty() { return }
  if @listener.press(key, @commands) is some(call) and pause.takes_keys { bench.enter(call) }
}

fn command(keys: Keys, label: Str, call: Call) -> Command<Call> {
  Command { id: call, label, keys }
}
