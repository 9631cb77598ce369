import widgets/dialog { Dialog }
import ../rules/entries { Entry }
import ../typing
import ./critique_form { CritiqueForm }

pub view CritiqueDialog(entry: Entry, on.close) {
  <Dialog class={typing.guarded_class} aria-label="Comment card" on.close={on.close()}>
    <h2>{entry.label()}</h2>
    <CritiqueForm entry={entry}/>
    <footer><button type="button" class="primary" on.click={on.close()}>"Done"</button></footer>
  </Dialog>
}
