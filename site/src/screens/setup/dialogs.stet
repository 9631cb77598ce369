import ../../desk
import ../../parts/condition_picker { ConditionPicker }
import ../../parts/trial_dialog { TrialDialog, try_on_a_copy }
import ../../rules/revisions { Revision }
import ../../rules/ribbons { ClassId, ConditionId, Place, SpecialId }
import ../../rules/schedules { Class, Keeping, Limit, Schedule, Special }
import ../../rules/shows { Show }

pub type Subject =
  | class(ClassId?)
  | condition(ConditionId?)
  | special(SpecialId?)
  | limit
  | removal(name: Text, revision: Revision)

pub view SetupDialog(subject: Subject, on.close) {
  match subject {
    :class(id) => <ClassDialog key={id} id={id} on.close={on.close()}/>
    :condition(id) => <ConditionDialog key={id} id={id} on.close={on.close()}/>
    :special(id) => <SpecialDialog key={id} id={id} on.close={on.close()}/>
    :limit => <LimitDialog on.close={on.close()}/>
    :removal(name, revision) => <RevisionDialog
      heading="Remove {name}"
      revision={revision}
      verb="Remove"
      on.close={on.close()}
    />
  }
}

pub table places_offered(places: Place) -> Str {
  1    => "First only"
  2    => "First and second"
  3    => "First to third"
  else => "First to third, and honorable mention"
}

fn existing<K: Key, V: Copy>(items: Map<K, V>, id: K?) -> V? { items.get(try id) }

view ClassDialog(id: ClassId?, on.close) {
  var class = existing(desk.schedule.classes, id) else Class { name: "" }

  <RevisionDialog
    heading={if id is none { "Add a class" } else { "Edit a class" }}
    revision={:put_class(id, @class)}
    is_ready={not @class.name.is_blank()}
    on.close={on.close()}
  >
    <label>"Name" <input value={edit @class.name}/></label>
    <label>
      "Places"
      <select value={edit @class.places}>
        for places in 1..=4 { <option value={places}>{places_offered(places)}</option> }
      </select>
    </label>
  </RevisionDialog>
}

view ConditionDialog(id: ConditionId?, on.close) {
  var name = existing(desk.schedule.conditions, id) else ""

  <RevisionDialog
    heading={if id is none { "Add a condition" } else { "Edit a condition" }}
    revision={:put_condition(id, @name)}
    is_ready={not @name.is_blank()}
    on.close={on.close()}
  >
    <label>"Name" <input value={edit @name}/></label>
  </RevisionDialog>
}

view SpecialDialog(id: SpecialId?, on.close) {
  var special = existing(desk.schedule.specials, id) else Special { name: "" }

  <RevisionDialog
    heading={if id is none { "Add a special award" } else { "Edit a special award" }}
    revision={:put_special(id, @special)}
    is_ready={not @special.name.is_blank()}
    on.close={on.close()}
  >
    <label>"Name" <input value={edit @special.name}/></label>
    <ConditionPicker label="A quilt must meet all of" chosen={edit @special.conditions}/>
    <label>
      "Open to"
      <select
        value={@special.class.map(class => Int(class))}
        on.change={@special.class = value.map(class => ClassId(class))}
      >
        <option value="">"Any class"</option>
        for class_id, class in desk.schedule.classes key class_id {
          <option value={Int(class_id)}>{class.name}</option>
        }
      </select>
    </label>
  </RevisionDialog>
}

view LimitDialog(on.close) {
  var limit: Limit? = desk.schedule.limit
  var counts_best = desk.schedule.limit_counts_best_of_show
  var keeping = desk.schedule.keeping

  <RevisionDialog
    heading="Change the award limit"
    revision={:set_limit(@limit, @counts_best, @keeping)}
    on.close={on.close()}
  >
    <label>
      "Most ribbons for one maker"
      <select value={edit @limit}>
        <option value="">"No limit"</option>
        for most in 1..=10 { <option value={most}>"{most}"</option> }
      </select>
    </label>
    <label>
      <input type="checkbox" disabled={@limit is none} checked={edit @counts_best}/>
      "Best of Show counts toward it"
    </label>
    <label>
      "At the limit, a maker keeps"
      <select disabled={@limit is none} value={edit @keeping}>
        for choice in Keeping.all { <option value={choice.name}>{choice.label}</option> }
      </select>
    </label>
    if @limit == 1 and @counts_best {
      <p class="alert warning">
        "Every class winner will be at the limit, so nobody can win Best of Show."
      </p>
    }
  </RevisionDialog>
}

view RevisionDialog(
  heading: Str,
  revision: Revision,
  verb: Str = "Save",
  is_ready: Bool = true,
  on.close,
  children: view(),
) {
  var opened_on = desk.schedule
  live trial = try_on_a_copy(show => revision.submit(edit show, @opened_on))

  <TrialDialog
    aria-label={heading}
    heading={heading}
    verb={verb}
    trial={@trial}
    is_ready={is_ready}
    on.accept={if revise(heading, revision, @opened_on) { on.close() }}
    on.close={on.close()}
  >
    view forecast(after) { <TakenBack after={after}/> }
    children()
  </TrialDialog>
}

view TakenBack(after: Show) {
  lost = desk.show.winners
    .filter((ribbon, _) => not after.winners.has(ribbon))
    .map((ribbon, number) => "{desk.schedule.short_name(ribbon)} from No. {number}")

  if not lost.is_empty() {
    <p class="alert warning" role="alert">"This takes back {lost.join(" and ")}."</p>
  }
}

pub fn revise(label: Str, revision: Revision, opened_on: Schedule) -> ignorable Bool {
  desk.change(label, show => revision.submit(edit show, opened_on))
}
