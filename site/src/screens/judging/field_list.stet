import ../../art/patchwork { Patchwork }
import ../../desk
import ../../parts/entry_menu { EntryDialogs, EntryMenu, Request }
import ../../rules/entries { Entry }
import ../../rules/limit_marks { is_marked_at_limit }
import ../../rules/queues
import ../../rules/ribbons { Contest }

// Every quilt that a contest is about, so that the helper can see why one wasn't brought up.
pub view FieldList(contest: Contest) {
  var request: Request? = none
  live quilts = queues.field(desk.show, contest)

  if not @quilts.is_empty() {
    <p class="eyebrow hint">"Tap a quilt to move or disqualify it"</p>
  }
  <ul class="bare field" aria-label="The quilts in this contest">
    for entry in @quilts {
      <li>
        <EntryMenu
          entry={entry}
          request={edit @request}
          class="plain tile"
          class.out={entry.verdict == :released or entry.is_disqualified()}
        >
          <Patchwork look={entry.look} across={2}/>
          <b>"No. {entry.number}"</b>
          <small class="standing">{standing(entry, contest)}</small>
        </EntryMenu>
      </li>
    }
  </ul>
  <EntryDialogs request={edit @request}/>
}

fn standing(entry: Entry, contest: Contest) -> Text {
  ribbons = desk.schedule.ribbons_in(contest)
  if ribbons.first_where(ribbon => desk.show.winners.get(ribbon) == entry.number) is some(won) {
    return if contest is :class(_) { desk.schedule.short_name(won) } else { "Winner" }
  }

  if is_marked_at_limit(desk.show, desk.queue, entry, contest) {
    "Maker at the limit"
  } else {
    entry.status()
  }
}
