// Starting another show, and keeping a copy of this one outside the browser.
import browser
import json
import router
import uploads { FileButton }
import widgets/dialog { AlertDialog }
import widgets/toasts
import ../desk
import ../rules/refusals { Refusal }
import ../rules/shows { Show }
import ../sample/sample { sample_show }

pub view ShowFile() {
  var offered: Show? = none

  action read_backup(file: File) {
    restart if running

    text = await Files.read_text(file)
    @offered = json.try_decode<Show>(text else "")
    if @offered is none {
      toasts.show("That file isn't a show's backup, or it's damaged.", kind: :error)
    }
  }

  <div class="panel stack">
    <h2>"Backups and new shows"</h2>
    <p class="muted">
      "The show is saved as you go, in this browser only. A backup keeps it safe, or takes it to another device."
    </p>
    <div class="row">
      <button on.click={Files.download(File([json.encode(desk.show)], "{desk.show.name()}.json"))}>
        "Save a backup"
      </button>
      <FileButton
        accept=".json"
        multiple={false}
        on.files={for file in value { read_backup(file) }}
      >
        "Open a backup"
      </FileButton>
    </div>
    <div class="row">
      <NewShowButton>"Start a new show"</NewShowButton>
      <button on.click={@offered = sample_show()}>"Open the sample"</button>
    </div>
    if @offered is some(next) {
      <ReplaceDialog
        question="Open {next.name()}?"
        on.accept={replace_show("Opened {next.name()}", next)}
        on.close={@offered = none}
      />
    }
  </div>
}

// A guild's schedule changes little from year to year, so a new show starts with this one's.
pub view NewShowButton(children: view(), ...button) {
  var is_asking = false

  fn start() {
    router.push("/setup")
    replace_show("Started a new show", Show(desk.schedule))
  }

  <button on.click={@is_asking = true} ...>children()</button>
  if @is_asking {
    <ReplaceDialog
      question="Start a new show, with these classes and awards?"
      on.accept={start()}
      on.close={@is_asking = false}
    />
  }
}

view ReplaceDialog(question: Str, on.accept, on.close) {
  var opened_on = desk.show.snapshot()
  live has_changed = desk.show.snapshot() != @opened_on

  <AlertDialog aria-label={question} on.close={on.close()}>
    <h2>{question}</h2>
    <p>"This replaces the entries, verdicts and ribbons of {desk.show.name()}."</p>
    if @has_changed {
      <p class="alert danger" role="alert">{Refusal.changed_meanwhile.sentence()}</p>
    }
    <footer>
      <button type="button" on.click={on.close()}>"Cancel"</button>
      <button
        type="button"
        class="primary"
        disabled={@has_changed}
        on.click={
          on.accept()
          on.close()
        }
      >
        "Replace"
      </button>
    </footer>
  </AlertDialog>
}

fn replace_show(label: Str, next: Show) { desk.change(label, show => show = copy next) }
