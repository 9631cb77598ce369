// The show that's open. It's kept in the browser, and is the same in every tab.
import json
import storage
import extra/undo { History }
import widgets/toasts
import ./rules/queues { Queue }
import ./rules/refusals { Refusal }
import ./rules/shows { Show }
import ./sample/sample { sample_show }

// The area :unsent outlasts a crash of the browser, and a day's judging can't be done again.
live saved = storage.slot(
  "show",
  sample_show(),
  area: :unsent,
  shows_notice: false,
  on.outside_change: forget_history(),
)

pub live show = @saved.value
pub live has_save_failed = @saved.has_failed
pub live schedule = @show.schedule
pub live queue = Queue(@show)
pub live open_count = @queue.steps.count((_, step) => not step.is_settled())
pub live is_finished = @queue.next_contest() is none

// At the first save over a text that it can't read, the slot copies that to "show.unread", or to
// "show.unread.2" and so on if that's taken.
fn read_texts() -> Map<Text, Text> {
  var found = Map<Text, Text>()
  for key in Storage.keys(:unsent).filter(key => key == "show" or key.starts_with("show.unread")) {
    if Storage.get(:unsent, key) is some(text) { found[key] = text }
  }

  found
}

var texts = read_texts()
live other_tabs = storage.watch("show", on.outside_change: @texts = read_texts())

// What's saved in place of the show, if that can't be read. The slot's answer alone may be out of
// date, while it's behind or can't save.
pub live unreadable_text = if @saved.is_unreadable
    and @texts.get("show") is some(text)
    and json.try_decode<Show>(text) is none {
  some(copy text)
} else {
  none
}

// Every saved show that couldn't be read and hasn't been discarded, now or on an earlier visit.
pub live unread_texts =
  Set.of(@texts.filter((key, text) => key != "show" or text == @unreadable_text).values())

pub fn discard(unread: Str) {
  open_show = copy @show
  for key, text in read_texts() {
    if text != unread { continue }
    if not Storage.set(:unsent, key, none) {
      toasts.show("This browser couldn't discard it.", kind: :error)
    } else if key == "show" {
      @saved.set(open_show)  // It may not be the sample, which an empty slot would go back to.
    }
  }

  @texts = read_texts()
}

// A show, and the change that led to it.
data Version { show: Show, label: Text }

var history = History<Version>.new(max_steps: 200)

// What the latest change was, such as "No. 301: Held".
pub var last_change = ""

pub live can_undo = @history.can_undo()
pub live can_redo = @history.can_redo()

pub data Unsaved { reason: Text }

// Every change is saved here, and this returns the show as it was. The helper chose the change by
// what's on the screen, so it's refused if another tab has saved something else meanwhile.
fn save(make_change: pure fn(edit Show) fails Refusal) -> ignorable Show {
  seen = json.encode(@show)  // Comparing with == would miss a new order of classes.
  before = @saved.change(show => {
    earlier = copy show
    make_change(edit show) catch refusal { fail Unsaved { reason: refusal.sentence() } }
    if json.encode(earlier) != seen {
      fail Unsaved { reason: "Another tab had changed the show, so that wasn't saved. Look again." }
    }

    earlier
  }) catch unsaved {
    @texts = read_texts()  // The slot has caught up, and may have found a text that it can't read.
    fail unsaved
  }

  @texts = read_texts()
  before
}

// Makes a change and saves it. With `merges`, a run of changes with one label is undone together,
// as suits typing.
pub fn try_change(label: Str, make_change: pure fn(edit Show) fails Refusal, merges: Bool = false) {
  before = save(make_change)
  is_same_step = merges and label == @last_change and not @history.can_redo()
  if not is_same_step {
    @history.record(Version { show: before, label: @last_change })
  }

  @last_change = label
}

// The same, but if the change is refused, this says why and returns false.
pub fn change(
  label: Str,
  make_change: pure fn(edit Show) fails Refusal,
  merges: Bool = false,
) -> ignorable Bool {
  try_change(label, make_change, merges) catch unsaved {
    explain(unsaved)
    return false
  }

  true
}

fn explain(unsaved: Unsaved) { toasts.show(unsaved.reason, kind: :error, duration: 8s) }

pub fn undo_change() {
  var version = Version { show: @show, label: @last_change }
  if @history.undo(edit version) { restore(version, "Undid “{@last_change}”") }
}

pub fn redo_change() {
  var version = Version { show: @show, label: @last_change }
  if @history.redo(edit version) { restore(version, "Redid “{version.label}”") }
}

fn restore(version: Version, notice: Str) {
  save(show => show = copy version.show) catch unsaved {
    explain(unsaved)
    return
  }

  @last_change = version.label
  toasts.show(notice)
}

// Once another tab has changed the show, Undo here would erase its work.
fn forget_history() {
  @history.clear()
  @last_change = ""
}
