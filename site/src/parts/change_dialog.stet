// A change to an entry that may have been judged, with a forecast of what it does to the ribbons.
import widgets/toasts
import ../art/rosette { Rosette }
import ../desk
import ../pause
import ../rules/consequences { consequences_of }
import ../rules/corrections { Correction }
import ../rules/entries { Entry }
import ../rules/shows { Show }
import ./trial_dialog { TrialDialog, try_on_a_copy }

// `entry` is as it was when the dialog opened.
pub view ChangeDialog(
  entry: Entry,
  correction: Correction,
  is_ready: Bool = true,
  on.close,
  children: view(),
) {
  live trial = try_on_a_copy(show => correction.submit(edit show, entry))
  live latest = desk.show.latest(entry) else entry

  fn accept() {
    label = "{correction.past_tense} No. {correction.number_after(@latest.number)}"
    (made, opened_on) = (copy correction, copy entry)
    if desk.change(label, show => made.submit(edit show, opened_on)) {
      // The stage pauses after any verdict, and this dialog may have been covering it.
      if made.is_verdict() { pause.begin() }
      toasts.show(label, kind: :success)
      on.close()
    }
  }

  <TrialDialog
    class.roomy={correction is :describe(_, _)}
    aria-label="{correction.verb} No. {@latest.number}"
    heading="{correction.verb} {@latest.label()}"
    verb={correction.verb}
    trial={@trial}
    is_ready={is_ready}
    on.accept={accept()}
    on.close={on.close()}
  >
    view forecast(after) { <Consequences after={after}/> }
    children()
  </TrialDialog>
}

view Consequences(after: Show) {
  live consequences = consequences_of(desk.show, after)

  <div class="consequences" role="status">
    for consequence in @consequences {
      <div class="consequence">
        <Rosette ribbon={consequence.ribbon}/>
        <p><b>{desk.schedule.full_name(consequence.ribbon)}</b><span>{consequence.words}</span></p>
      </div>
    }
    <p class="muted">
      if @consequences.is_empty() {
        "No ribbon changes hands."
      } else {
        "No other ribbon changes hands."
      }
    </p>
  </div>
}
