// A form whose change is tried on a copy of the show first. The helper sees what it will do before
// she agrees, or why it would be refused.
import widgets/dialog { AlertDialog }
import ../desk
import ../rules/refusals { Refusal }
import ../rules/shows { Show }

pub type Trial = allowed(after: Show) | refused(Refusal)

pub fn try_on_a_copy(make_change: fn(edit Show) fails Refusal) -> Trial {
  var after = copy desk.show
  make_change(edit after) catch refusal { return :refused(refusal) }
  :allowed(after)
}

// The children are the form's fields. `forecast` is drawn below them, for the show as it would be.
pub view TrialDialog(
  heading: Str,
  verb: Str,
  trial: Trial,
  is_ready: Bool,
  on.accept,
  on.close,
  forecast: view(Show),
  children: view(),
  ...dialog,
) {
  <AlertDialog on.close={on.close()} ...>
    <h2>{heading}</h2>
    <form on.submit={on.accept()}>
      children()
      match trial {
        :allowed(after) => forecast(after)
        :refused(refusal) => <p class="alert danger" role="alert">{refusal.sentence()}</p>
      }
      <footer>
        <button type="button" on.click={on.close()}>"Cancel"</button>
        <button class="primary" disabled={not is_ready or trial is :refused(_)}>{verb}</button>
      </footer>
    </form>
  </AlertDialog>
}
