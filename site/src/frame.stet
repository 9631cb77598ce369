import icons { Icon }
import router
import widgets/shortcuts { Command }
import widgets/toasts
import ./art/rosette { Rosette }
import ./desk
import ./parts/unread_shows { DownloadButton }
import ./screens/judging/bench
import ./screens/judging/keys
import ./typing
import ./unread_saves

type Travel = back | forward

const travel_keys: List<Command<Travel>> = [
  Command { id: Travel.back, label: "Undo", keys: "mod+z" },
  Command { id: Travel.forward, label: "Redo", keys: "mod+shift+z" },
]

pub view Frame(children: view()) {
  var listener = shortcuts.Listener()

  fn press(key: KeyEvent) {
    // The verdict keys are heard here, so that they work while the focus is in the bar.
    if bench.is_judging_open() { keys.press(key) }
    match @listener.press(key, travel_keys) else return {
      :back => desk.undo_change()
      :forward => desk.redo_change()
    }
  }

  <div class="shell" on.mount={typing.listen()} on.keydown={press(event)}>
    <header class="screen-only">
      <a class="brand" href="/"><Rosette ribbon={:best_of_show}/>"Quilt Show Ribbons"</a>
      <nav>
        <a href="/setup" aria-current={current("setup")}><Icon name={icons.scissors}/>"Setup"</a>
        <a href="/entries" aria-current={current("entries")}>
          <Icon name={icons.layout_grid}/>"Entries"
        </a>
        <a href="/" aria-current={current("")}><Icon name={icons.gavel}/>"Judging"</a>
        <a href="/awards" aria-current={current("awards")}><Icon name={icons.award}/>"Awards"</a>
        <a href="/cards" aria-current={current("cards")}>
          <Icon name={icons.message_square_text}/>"Cards"
        </a>
      </nav>
      <div class="row {typing.guarded_class}">
        <button
          class="ghost"
          aria-label="Undo"
          disabled={not desk.can_undo}
          on.click={desk.undo_change()}
        >
          <Icon name={icons.undo_2}/><span class="wide-only">"Undo"</span>
        </button>
        <button
          class="ghost icon"
          aria-label="Redo"
          disabled={not desk.can_redo}
          on.click={desk.redo_change()}
        >
          <Icon name={icons.redo_2}/>
        </button>
      </div>
    </header>
    <div class="below-bar">
      <Trouble/>
      children()
    </div>
    <toasts.ToastList/>
  </div>
}

view Trouble() {
  if desk.has_save_failed {
    <p class="alert danger trouble screen-only" role="alert">
      "This browser couldn't save the last change. Save a backup under Setup before you close the page."
    </p>
  } else if unread_saves.in_place_of_show is some(text) {
    <div class="alert danger row trouble screen-only" role="alert">
      <span>
        "The saved show couldn't be read, so this is the sample. You can open a backup under Setup."
      </span>
      <DownloadButton text={text}>"Download the saved text"</DownloadButton>
    </div>
  }
}

fn current(segment: Str) -> Literal? {
  if (router.segments().first() else "") == segment { "page" } else { none }
}
