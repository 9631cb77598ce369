import test_tabs { css, open_tab, role }

with test_tabs

// Each form that has the picker, and the controls that open it.
table Form  | address: Str | opener: Str             | item: Str?      | name: Str | button: Str {
  new_entry | "/entries"   | "Add entries"           | none            | "Title"   | "Add this entry"
  details   | "/entries"   | "Change No. 305"        | "Edit details…" | "Title"   | "Update"
  new_award | "/setup"     | "Add an award"          | none            | "Name"    | "Save"
  award     | "/setup"     | "Edit Best First Entry" | none            | "Name"    | "Save"
}

test "no form is saved while its conditions have text that hasn't been picked" {
  set_time_limit(120s)
  form = Form.all[each(0..Form.all.size)]
  tab = open_tab(form.address)
  tab.click(form.opener)
  if form.item is some(item) { tab.click(item) }
  if form == :new_entry { tab.type("Maker", "Zoe Park") }
  tab.type(form.name, "Thimble")
  tab.type(css("#conditions"), each("Hand quilted", "Wool"))
  tab.press("tab")
  tab.click(form.button)
  tab.press_in(form.name, "enter")
  expect tab.is_disabled("Undo")
    and tab.is_visible("Pick a condition from the list, or clear the text.")

  tab.type(css("#conditions"), "hand")
  tab.click(role(:option, "Hand quilted"))
  expect not tab.is_visible("Pick a condition from the list, or clear the text.")
  tab.press_in(form.name, "enter")
  expect tab.is_enabled("Undo")
}
