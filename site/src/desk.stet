// The show that's open. It's kept in the browser, and is the same in every tab.
import storage
import widgets/toasts
import ./rules/queues { Queue }
import ./rules/refusals { Refusal }
import ./rules/shows { Show }
import ./sample/sample { sample_show }

// The area :unsent outlasts a crash of the browser, and a day's judging can't be done again.
live saved = storage.slot("show", sample_show(), area: :unsent)

pub live show = @saved.value
pub live schedule = @show.schedule
pub live queue = Queue(@show)
pub live open_count = @queue.steps.count((_, step) => not step.is_settled())
pub live is_finished = @queue.next_contest() is none

// What the latest change was, such as "Held No. 301".
pub var last_change = ""

// Makes a change and saves it. If the rules refuse it, this says why and returns false.
pub fn change(label: Str, make_change: pure fn(edit Show) fails Refusal) -> ignorable Bool {
  @saved.change(make_change) catch refusal {
    toasts.show(refusal.sentence(), kind: :error, duration: 8s)
    return false
  }

  @last_change = label
  true
}
