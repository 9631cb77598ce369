// Every form that changes what's already there, left open while another tab works on the show.
import test_tabs { BrowserTab, css, open_tab, role }
import ./helpers {
  call, fall_behind, follow, listed_entries, open_form, open_show_of, open_tabs_apart, saved_text,
}

with test_tabs

// `rivals` change what the form edits, and `bystander` changes something close by.
data Form { opening: Text, button: Text, rivals: List<Text>, bystander: Text }

const entry = "Entries; Change No. 305"
const retitle = "{entry}; Edit details…; Title=Elm; Update"
const renumber = "{entry}; Edit details…; Number=350; Update"
const move = "{entry}; Move to another class…; From Miniatures to=Wall Quilts; Move"
const disqualify = "{entry}; Disqualify…; Reason, for the maker's card=A kit; Disqualify"
const remove = "{entry}; Remove…; Remove"
const name_judge = "Setup; Name of the judge=Pat Amos"
const add_class = "Setup; Add a class; Name=Youth; Save"
const add_condition = "Setup; Add a condition; Name=Wool; Save"

const forms: List<Form> = [
  Form {
    opening: "{entry}; Edit details…; Title=Oak",
    button: "Update",
    rivals: ["{entry}; Edit details…; Tulip; Plum; Update", renumber, remove],
    bystander: move,
  },
  Form {
    opening: "{entry}; Move to another class…",
    button: "Move",
    rivals: [move],
    bystander: retitle,
  },
  Form {
    opening: "{entry}; Disqualify…",
    button: "Disqualify",
    rivals: [disqualify],
    bystander: move,
  },
  Form {
    opening: "{disqualify}; Change No. 305; Reinstate…",
    button: "Reinstate",
    rivals: ["{entry}; Reinstate…; Reinstate; Change No. 305; Disqualify…; Disqualify"],
    bystander: retitle,
  },
  Form {
    opening: "Entries; Change No. 202; Hold after all…",
    button: "Hold",
    rivals: ["Entries; Change No. 202; Hold after all…; Hold"],
    bystander: "Entries; Change No. 202; Comment card…; Color: Excellent",
  },
  Form {
    opening: "{entry}; Remove…",
    button: "Remove",
    rivals: [retitle, renumber, "{entry}; Comment card…; Color: Good"],
    bystander: name_judge,
  },
  Form {
    opening: "{add_class}; Edit Youth; Name=Juniors",
    button: "Save",
    rivals: ["Setup; Edit Youth; Places=First only; Save", "Setup; Remove Youth; Remove"],
    bystander: "Setup; Edit Miniatures; Name=Minis; Save",
  },
  Form {
    opening: "{add_condition}; Edit Wool; Name=Felt",
    button: "Save",
    rivals: ["Setup; Edit Wool; Name=Silk; Save", "Setup; Remove Wool; Remove"],
    bystander: add_class,
  },
  Form {
    opening: "Setup; Edit Best First Entry; Name=Best Debut",
    button: "Save",
    rivals: [
      "Setup; Edit Best First Entry; Open to=Miniatures; Save",
      "Setup; Remove Best First Entry; Remove",
    ],
    bystander: "Setup; Edit First-time maker; Name=Newcomer; Save",
  },
  Form {
    opening: "Setup; Change the limit; Most ribbons for one maker=3",
    button: "Save",
    rivals: [
      "Setup; Change the limit; Best of Show counts toward it; Save",
      "Setup; Change the limit; At the limit, a maker keeps=the first she wins; Save",
    ],
    bystander: add_class,
  },
  Form {
    opening: "{add_condition}; Remove Wool",
    button: "Remove",
    rivals: ["Setup; Edit Wool; Name=Silk; Save"],
    bystander: add_class,
  },
]

// Opens a form in one tab, and makes a change in another. Returns the form's tab.
fn interrupted(opening: Str, change: Str) -> BrowserTab {
  (tab, other) = (open_tab("/setup"), open_tab("/setup"))
  follow(tab, opening)
  before = saved_text(tab)
  follow(other, change)
  expect saved_text(tab) != before
  tab
}

fn expect_refusal(tab: BrowserTab, button: Str) {
  newer = saved_text(tab)
  if tab.is_enabled(button) { tab.click(button) }
  expect saved_text(tab) == newer
  expect tab.has_text(css("dialog .danger"), "changed since")
}

test "no form is saved once what it edits has been changed, and it says why" {
  set_time_limit(300s)
  form = forms[each(0..forms.size)]
  expect_refusal(interrupted(form.opening, form.rivals[each(0..form.rivals.size)]), form.button)
}

test "a change to anything else stops no form" {
  set_time_limit(300s)
  form = forms[each(0..forms.size)]
  tab = interrupted(form.opening, form.bystander)
  newer = saved_text(tab)
  tab.click(form.button)
  expect tab.count(css("dialog")) == 0 and saved_text(tab) != newer

  // The form's own change was made on top of the other's.
  tab.click("Undo")
  expect saved_text(tab) == newer
}

test "a show that has been changed since the helper was asked isn't replaced" {
  set_time_limit(120s)
  expect_refusal(interrupted(each("Start a new show", "Open the sample"), move), "Replace")
}

test "a tab that catches up doesn't undo the change at its second try" {
  set_time_limit(120s)
  (tab, other) = open_tabs_apart("/setup")
  follow(tab, "Edit Miniatures; Name=Minis")
  follow(other, "Edit Miniatures; Places=First only; Save")
  fall_behind(tab, saved_text(other))
  tab.click("Save")
  expect_refusal(tab, "Save")
  expect saved_text(tab) == saved_text(other)
}

test "a field that saves as it's typed in shows what another tab has typed" {
  set_time_limit(120s)
  (opening, field) = each(
    ("Setup", "Name of the show"),
    ("Setup", "Name of the judge"),
    ("{entry}; Comment card…", "Judge's comments"),
  )
  tab = interrupted("{opening}; {field}=First", "{opening}; {field}=Second")
  expect tab.value(field) == "Second"
}

test "details that were opened before another tab's correction don't undo it" {
  set_time_limit(120s)
  (first, second) = (open_show_of(["1,Oak,Ann Lee,Bed Quilts"]), open_tab("/entries"))
  for tab in [first, second] { open_form(tab, 1, "Edit details…") }
  first.type("Maker", "Bo Ray")
  first.press_in("Title", "enter")
  second.type("Title", "Oak Leaves")
  second.press_in("Title", "enter")
  expect listed_entries(first) == ["1 | Oak | Bo Ray | Bed Quilts | Not yet seen"]
  expect second.has_text(css("dialog .danger"), "changed since") and second.is_disabled("Update")

  second.click("Cancel")
  open_form(second, 1, "Edit details…")
  second.type("Title", "Oak Leaves")
  second.click("Update")
  expect listed_entries(first) == ["1 | Oak Leaves | Bo Ray | Bed Quilts | Not yet seen"]
}

test "details are saved although another tab has held the quilt, which stays held" {
  set_time_limit(120s)
  (first, second) = (open_show_of(["1,Oak,Ann Lee,Bed Quilts"]), open_tab("/entries"))
  open_form(second, 1, "Edit details…")
  call(first, "Judging; Hold")
  second.type("Title", "Oak Leaves")
  second.click("Update")
  expect listed_entries(second) == ["1 | Oak Leaves | Ann Lee | Bed Quilts | Held"]
}

test "an award can't be saved with a term that another tab has just removed" {
  set_time_limit(120s)
  (tab, other) = (open_tab("/setup"), open_tab("/setup"))
  (add, field) = each(("Add a condition", "A quilt must meet all of"), ("Add a class", "Open to"))
  other.click(add)
  other.type("Name", "Youth")
  other.click("Save")
  tab.click("Add an award")
  tab.type("Name", "Thimble")
  tab.type(field, "Youth")
  if add == "Add a condition" { tab.click(role(:option, "Youth")) }
  follow(other, "Remove Youth; Remove")
  expect tab.is_disabled("Save")
  expect tab.is_visible("This asks for a class or a condition that's no longer in Setup.")
}
