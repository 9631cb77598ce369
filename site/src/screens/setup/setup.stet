import icons { Icon }
import extra/sortable { Move, Sortable }
import ../../desk
import ../../frame { Frame }
import ../../parts/show_file { ShowFile }
import ../../parts/unread_shows { UnreadShows }
import ../../rules/revisions { Revision }
import ./dialogs { SetupDialog, Subject, places_offered, revise }

view Setup() at "/setup" in Frame {
  var subject: Subject? = none

  <title>"Setup · {desk.show.name()}"</title>
  <main class="flow">
    <header><hgroup><h1>"Setup"</h1><p>"The guild's classes, awards and rules"</p></hgroup></header>
    <div class="panels">
      <Names/>
      <Panel
        heading="Award limit"
        about={limit_in_words()}
        button="Change the limit"
        on.click={@subject = :limit}
      >
        if desk.schedule.limit is not none {
          <p class="muted">"At the limit, a maker keeps {desk.schedule.keeping.label}."</p>
        }
        <Tallies/>
      </Panel>
      <Panel
        heading="Classes"
        about="Each winner goes on to Best of Show. Drag them into the order of judging."
        button="Add a class"
        on.click={@subject = :class(none)}
      >
        <Classes subject={edit @subject}/>
      </Panel>
      <Panel
        heading="Special awards"
        about="These are judged last, among the held quilts that meet their conditions."
        button="Add an award"
        on.click={@subject = :special(none)}
      >
        <Specials subject={edit @subject}/>
      </Panel>
      <Panel
        heading="Conditions"
        about="Facts about a quilt or its maker that a special award can ask for."
        button="Add a condition"
        on.click={@subject = :condition(none)}
      >
        for id, name in desk.schedule.conditions key id {
          count = desk.show.entries.count((_, entry) => entry.conditions.has(id))
          <Item
            name={name}
            detail={count.with_noun("quilt", "quilts")}
            editor={:condition(id)}
            removal={:remove_condition(id)}
            subject={edit @subject}
          />
        }
      </Panel>
      <ShowFile/>
      <UnreadShows/>
    </div>
    if @subject is some(subject) {
      <SetupDialog subject={subject} on.close={@subject = none}/>
    }
  </main>
}

view Panel(heading: Str, about: Str, button: Str, on.click, children: view()) {
  <div class="panel stack">
    <div class="row">
      <h2>{heading}</h2><button class="small end" on.click={on.click()}>{button}</button>
    </div>
    <p class="muted">{about}</p>
    children()
  </div>
}

view Names() {
  fn set_title(title: Str) {
    desk.change("Named the show", show => show.title = title, merges: true)
  }

  fn set_judge(judge: Str) {
    desk.change("Named the judge", show => show.judge = judge, merges: true)
  }

  <div class="panel stack">
    <h2>"The show"</h2>
    <label>"Name of the show" <input value={desk.show.title} on.input={set_title(value)}/></label>
    <label>"Name of the judge" <input value={desk.show.judge} on.input={set_judge(value)}/></label>
  </div>
}

fn limit_in_words() -> Text {
  limit = desk.schedule.limit else return "A maker may win any number of ribbons."
  best = if desk.schedule.limit_counts_best_of_show { "counting" } else { "not counting" }
  "No maker may win more than {limit.with_noun("ribbon", "ribbons")}, {best} Best of Show."
}

view Tallies() {
  limit = desk.schedule.limit else return

  <div class="row tight">
    for maker in desk.show.makers() key maker.identity {
      tally = desk.show.tally_of(maker)
      if tally > 0 {
        <span class="badge tally" class.warning={tally == limit}>
          "{maker.name}: {tally} of {limit}"
        </span>
      }
    }
  </div>
}

view Classes(edit subject: Subject?) {
  live ids = desk.schedule.classes.keys()

  <Sortable
    items={@ids}
    id={id => id}
    name={id => desk.schedule.class_name(id)}
    label="Order of classes"
    on.move={revise("Reordered the classes", :order_classes(reordered(@ids, value)), desk.schedule)}
  >
    view row(id) {
      class = desk.schedule.classes.get(id) else return
      count = desk.show.entries.count((_, entry) => entry.class == id)
      <Item
        name={class.name}
        detail="{count.with_noun("quilt", "quilts")} · {places_offered(class.places)}"
        editor={:class(id)}
        removal={:remove_class(id)}
        subject={edit @subject}
      />
    }
  </Sortable>
}

view Specials(edit subject: Subject?) {
  live ids = desk.schedule.specials.keys()

  <Sortable
    items={@ids}
    id={id => id}
    name={id => desk.schedule.contest_name(:special(id))}
    label="Order of special awards"
    on.move={revise("Reordered the awards", :order_specials(reordered(@ids, value)), desk.schedule)}
  >
    view row(id) {
      <Item
        name={desk.schedule.contest_name(:special(id))}
        detail={desk.schedule.terms_of(:special(id))}
        editor={:special(id)}
        removal={:remove_special(id)}
        subject={edit @subject}
      />
    }
  </Sortable>
}

fn reordered<K: Key + Copy + Equal>(take ids: List<K>, move: Move<K>) -> List<K> {
  move.apply(edit ids, id => id)
  ids
}

view Item(name: Str, detail: Str, editor: Subject, removal: Revision, edit subject: Subject?) {
  <div class="item">
    <p><b>{name}</b><small class="muted">{detail}</small></p>
    <button class="ghost icon" aria-label="Edit {name}" on.click={@subject = editor}>
      <Icon name={icons.pencil}/>
    </button>
    <button
      class="ghost icon"
      aria-label="Remove {name}"
      on.click={@subject = :removal(name, removal)}
    >
      <Icon name={icons.trash}/>
    </button>
  </div>
}
