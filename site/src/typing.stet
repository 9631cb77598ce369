// A helper who takes down the judge's words doesn't look where the focus is. Left alone, her spaces
// would press the button that she last tapped, and her letters would pick from an open menu.
import browser
import widgets/menus
import ./screens/judging/bench

// All of Judging is guarded from stray typing. Elsewhere, only what's inside this class is.
pub const guarded_class: Literal = "guarded-from-typing"

// Stray typing goes to the box that has this class, if one is up.
pub const comment_box_class: Literal = "takes-stray-typing"

// The focus is where a tap or a letter found it, so Space and Enter aren't meant for that control.
var is_focus_stray = false

// These come before any control's own handler, and hear inside menus and dialogs too.
pub fn listen() {
  document.on_keydown(key => hear(key), capture: true)
  document.on_click(click => if click.detail > 0 { follow_tap() }, capture: true)
  document.on_focusin(_ => if not follow_tap.running { @is_focus_stray = false })
}

// This runs while the tap may still move the focus, by opening or closing a menu or a dialog.
action follow_tap() {
  restart if running

  @is_focus_stray = true
  await sleep(300ms)
}

fn hear(key: KeyboardEvent) {
  follow_tap.stop()
  focused = document.active_element else return
  is_guarded = bench.is_judging_open() or focused.closest(".{guarded_class}") is not none
  if not is_guarded or focused.matches("input, select, textarea") or not is_typed(key) { return }
  is_press = key.key is " " | "Enter" and focused.matches("a, button") and not @is_focus_stray
  if is_press { return }

  @is_focus_stray = true
  key.stop_propagation()
  if comment_box() is some(box) {
    // The browser goes on to put the character in the box, as it does one that takes two keys.
    end = box.value.utf16_size()
    box.focus()
    box.set_selection_range(end, end)
    menus.close_menu()
  } else if not key.alt_key {
    key.prevent_default()
  }
}

// Some characters are typed with Alt, or with AltGr, which comes as Ctrl and Alt.
fn is_typed(key: KeyboardEvent) -> Bool {
  is_shortcut = key.meta_key or (key.ctrl_key and not key.alt_key)
  not is_shortcut and (key.key.char_count() == 1 or key.key is "Enter" | "Dead" | "Process")
}

// A card that's behind an open dialog can't be written on.
fn comment_box() -> HTMLTextAreaElement? {
  front = document.query_selector("dialog[open]") else document.document_element
  front.query_selector(".{comment_box_class}")?.as<HTMLTextAreaElement>()
}
