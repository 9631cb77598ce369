// Changes to an entry that may have been judged. Each is tried on a copy of the show first, so the
// helper sees what it will do to the ribbons before it's made.
import widgets/dialog { AlertDialog }
import widgets/toasts
import ../art/rosette { Rosette }
import ../desk
import ../pause
import ../rules/consequences { Consequence, consequences_of }
import ../rules/corrections { Correction }
import ../rules/entries { Entry }

type Forecast = allowed(List<Consequence>) | refused(Text)

fn forecast(opened_on: Entry, correction: Correction) -> Forecast {
  var trial = copy desk.show
  correction.submit(edit trial, opened_on) catch refusal { return :refused(refusal.sentence()) }
  :allowed(consequences_of(desk.show, trial))
}

// `entry` is as it was when the dialog opened.
pub view ChangeDialog(
  entry: Entry,
  correction: Correction,
  is_ready: Bool = true,
  on.close,
  children: view(),
) {
  live outlook = forecast(entry, correction)
  live latest = desk.show.latest(entry) else entry

  fn accept() {
    label = "{correction.past_tense} No. {correction.number_after(@latest.number)}"
    (made, opened_on) = (copy correction, copy entry)
    if desk.change(label, show => made.submit(edit show, opened_on)) {
      if made is :hold | :release { pause.begin() }
      toasts.show(label, kind: :success)
      on.close()
    }
  }

  <AlertDialog
    class.roomy={correction is :describe(_, _)}
    aria-label="{correction.verb} No. {@latest.number}"
    on.close={on.close()}
  >
    <h2>"{correction.verb} {@latest.label()}"</h2>
    <form on.submit={accept()}>
      children()
      match @outlook {
        :allowed(consequences) => <Consequences consequences={consequences}/>
        :refused(why) => <p class="alert danger" role="alert">{why}</p>
      }
      <footer>
        <button type="button" on.click={on.close()}>"Cancel"</button>
        <button class="primary" disabled={not is_ready or @outlook is :refused(_)}>
          {correction.verb}
        </button>
      </footer>
    </form>
  </AlertDialog>
}

view Consequences(consequences: [Consequence]) {
  <div class="consequences" role="status">
    for consequence in consequences {
      <div class="consequence">
        <Rosette ribbon={consequence.ribbon}/>
        <p><b>{desk.schedule.full_name(consequence.ribbon)}</b><span>{consequence.words}</span></p>
      </div>
    }
    <p class="muted">
      if consequences.is_empty() {
        "No ribbon changes hands."
      } else {
        "No other ribbon changes hands."
      }
    </p>
  </div>
}
