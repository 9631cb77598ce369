// The show that's open, and its history. The show is kept in the browser, and is the same in every
// tab.
import storage
import extra/undo { History }
import widgets/toasts
import ./rules/queues { Queue }
import ./rules/refusals { Refusal }
import ./rules/shows { Show }
import ./sample/sample { sample_show }

// The area :unsent outlasts a crash of the browser, and a day's judging can't be done again.
live saved = storage.slot(
  "show",
  sample_show(),
  area: :unsent,
  shows_notice: false,
  on.outside_change: forget_history(),
)

pub live show = @saved.value
pub live has_save_failed = @saved.has_failed
pub live is_unreadable = @saved.is_unreadable
pub live schedule = @show.schedule
pub live queue = Queue(@show)
pub live open_count = @queue.steps.count((_, step) => not step.is_settled())
pub live is_finished = @queue.next_contest() is none

// A tab hears nothing from the browser of its own saves, so other modules follow them by this.
pub var save_attempts = 0

// Writes the show as it is. That's no change, so it's never refused and can't be undone.
pub fn save_again() { @saved.set(copy @show) }

// A show, and the change that led to it.
data Version { show: Show, label: Text }

var history = History<Version>.new(max_steps: 200)

// What the latest change was, such as "No. 301: Held".
pub var last_change = ""

pub live can_undo = @history.can_undo()
pub live can_redo = @history.can_redo()

pub data Unsaved { reason: Text }

// Every change is saved here, and this returns the show as it was. The helper chose the change by
// what's on the screen, so it's refused if another tab has saved something else meanwhile.
fn save(make_change: pure fn(edit Show) fails Refusal) -> ignorable Show {
  @save_attempts += 1
  seen = @show.snapshot()
  @saved.change(show => {
    earlier = copy show
    make_change(edit show) catch refusal { fail Unsaved { reason: refusal.sentence() } }
    if earlier.snapshot() != seen {
      fail Unsaved { reason: "Another tab had changed the show, so that wasn't saved. Look again." }
    }

    earlier
  })
}

// Makes a change and saves it. With `merges`, a run of changes with one label is undone together,
// as suits typing.
pub fn try_change(label: Str, make_change: pure fn(edit Show) fails Refusal, merges: Bool = false) {
  before = save(make_change)
  is_same_step = merges and label == @last_change and not @history.can_redo()
  if not is_same_step {
    @history.record(Version { show: before, label: @last_change })
  }

  @last_change = label
}

// The same, but if the change is refused, this says why and returns false.
pub fn change(
  label: Str,
  make_change: pure fn(edit Show) fails Refusal,
  merges: Bool = false,
) -> ignorable Bool {
  try_change(label, make_change, merges) catch unsaved {
    explain(unsaved)
    return false
  }

  true
}

fn explain(unsaved: Unsaved) { toasts.show(unsaved.reason, kind: :error, duration: 8s) }

pub fn undo_change() {
  var version = Version { show: @show, label: @last_change }
  if @history.undo(edit version) { restore(version, "Undid “{@last_change}”") }
}

pub fn redo_change() {
  var version = Version { show: @show, label: @last_change }
  if @history.redo(edit version) { restore(version, "Redid “{version.label}”") }
}

fn restore(version: Version, notice: Str) {
  save(show => show = copy version.show) catch unsaved {
    explain(unsaved)
    return
  }

  @last_change = version.label
  toasts.show(notice)
}

// Once another tab has changed the show, Undo here would erase its work.
fn forget_history() {
  @history.clear()
  @last_change = ""
}
