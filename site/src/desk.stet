// The show that's open. It's kept in the browser, and is the same in every tab.
import storage
import ./rules/queues { Queue }
import ./sample/sample { sample_show }

// The area :unsent outlasts a crash of the browser, and a day's judging can't be done again.
live saved = storage.slot("show", sample_show(), area: :unsent)

pub live show = @saved.value
pub live schedule = @show.schedule
pub live queue = Queue(@show)
pub live open_count = @queue.steps.count((_, step) => not step.is_settled())
pub live is_finished = @queue.next_contest() is none
