// Saved shows that couldn't be read. Each text is kept until the helper discards it.
import json
import storage
import widgets/toasts
import ./desk
import ./rules/shows { Show }

// At the first save over a text that it can't read, the desk's slot copies that to "show.unread",
// or to "show.unread.2" and so on if that's taken.
fn read_texts() -> Map<Text, Text> {
  var found = Map<Text, Text>()
  for key in Storage.keys(:unsent).filter(key => key == "show" or key.starts_with("show.unread")) {
    if Storage.get(:unsent, key) is some(text) { found[key] = text }
  }

  found
}

var texts = read_texts()

fn look_again() { @texts = read_texts() }

live other_tabs = storage.watch("show", on.outside_change: look_again())

// Even a save that's refused makes the desk catch up, and it may find a text that it can't read.
task follow_the_desk {
  restart on desk.save_attempts

  look_again()
}

// What's saved in place of the show, if that can't be read. The desk's answer alone may be out of
// date, while it's behind or can't save.
pub live in_place_of_show = if desk.is_unreadable
    and @texts.get("show") is some(text)
    and json.try_decode<Show>(text) is none {
  some(copy text)
} else {
  none
}

// Every one that hasn't been discarded, whether it was found now or on an earlier visit.
pub live all =
  Set.of(@texts.filter((key, text) => key != "show" or text == @in_place_of_show).values())

pub fn discard(unread: Str) {
  for key, text in read_texts() {
    if text != unread { continue }
    if not Storage.set(:unsent, key, none) {
      toasts.show("This browser couldn't discard it.", kind: :error)
    } else if key == "show" {
      desk.save_again()  // The show may not be the sample, which an empty slot would go back to.
    }
  }

  look_again()
}
