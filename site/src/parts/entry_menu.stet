import widgets/menus { Menu, MenuItem }
import ../desk
import ../rules/corrections { Correction }
import ../rules/entries { Entry, EntryNumber }
import ../rules/ribbons { ClassId }
import ./change_dialog { ChangeDialog }
import ./critique_dialog { CritiqueDialog }
import ./entry_form { DetailFields }

pub type Errand = describe | comment | move(ClassId) | disqualify | confirm(Correction)

// `entry` is as it was when the helper asked, so that a form can tell what has changed since.
pub data Request { entry: Entry, errand: Errand }

// The screen keeps the request and draws its dialog, since a change may take this menu's row away.
pub view EntryMenu(entry: Entry, edit request: Request?, children: view(), ...button) {
  live other_class = desk.schedule.classes.keys().first_where(id => id != entry.class)

  fn ask(errand: Errand) { @request = Request { entry, errand } }

  <Menu aria-label="Change No. {entry.number}" ...>
    view label() { children() }
    <MenuItem on.click={ask(:describe)}>"Edit details…"</MenuItem>
    <MenuItem on.click={ask(:comment)}>"Comment card…"</MenuItem>
    if @other_class is some(class) {
      <MenuItem on.click={ask(:move(class))}>"Move to another class…"</MenuItem>
    }
    if entry.is_disqualified() {
      <MenuItem on.click={ask(:confirm(:reinstate))}>"Reinstate…"</MenuItem>
    } else {
      if entry.verdict == :held {
        <MenuItem on.click={ask(:confirm(:release))}>"Release after all…"</MenuItem>
      }
      if entry.verdict == :released {
        <MenuItem on.click={ask(:confirm(:hold))}>"Hold after all…"</MenuItem>
      }
      <MenuItem on.click={ask(:disqualify)}>"Disqualify…"</MenuItem>
    }
    if not desk.show.has_competed(entry.number) {
      <MenuItem on.click={ask(:confirm(:remove))}>"Remove…"</MenuItem>
    }
  </Menu>
}

pub view EntryDialogs(edit request: Request?) {
  Request { entry, errand } = @request else return
  number = entry.number

  match errand {
    :describe => <Describe key={number} entry={entry} on.close={@request = none}/>
    :comment => if desk.show.latest(entry) is some(latest) {
      <CritiqueDialog entry={latest} on.close={@request = none}/>
    }
    :move(class) => <Move key={number} entry={entry} suggested={class} on.close={@request = none}/>
    :disqualify => <Disqualify key={number} entry={entry} on.close={@request = none}/>
    :confirm(correction) => <ChangeDialog
      entry={entry}
      correction={correction}
      on.close={@request = none}
    />
  }
}

view Describe(entry: Entry, on.close) {
  var number: EntryNumber? = entry.number
  var details = entry.details()

  <ChangeDialog
    entry={entry}
    correction={:describe(@number else entry.number, @details)}
    is_ready={@number is not none and @details.is_complete()}
    on.close={on.close()}
  >
    <DetailFields number={edit @number} details={edit @details}/>
  </ChangeDialog>
}

view Move(entry: Entry, suggested: ClassId, on.close) {
  var class = Int(suggested)

  <ChangeDialog entry={entry} correction={:move(ClassId(@class))} on.close={on.close()}>
    <label>
      "From {desk.schedule.class_name(entry.class)} to"
      <select value={edit @class}>
        for id, offered in desk.schedule.classes.filter((other, _) => other != entry.class) key id {
          <option value={Int(id)}>{offered.name}</option>
        }
      </select>
    </label>
  </ChangeDialog>
}

view Disqualify(entry: Entry, on.close) {
  var reason = ""

  <ChangeDialog entry={entry} correction={:disqualify(@reason.trim())} on.close={on.close()}>
    <label>"Reason, for the maker's card" <input value={edit @reason}/></label>
  </ChangeDialog>
}
