import test_tabs { css, open_tab, role }
import ../../helpers { call, finish_contest, follow, go_to_contest }

with test_tabs

test "a new award brings up only the quilts that meet its terms" {
  set_time_limit(120s)
  tab = open_tab("/setup")
  tab.click("Add an award")
  expect tab.is_disabled("Save")
  tab.type("Name", "Founder's Thimble")
  tab.type("Open to", "Wall Quilts")
  tab.type("A quilt must meet all of", "first")
  tab.click(role(:option, "First-time maker"))
  tab.press_in("Name", "enter")
  tab.click("Judging")
  go_to_contest(tab, "Founder's Thimble")
  expect tab.texts(css(".terms")) == ["Wall Quilts only · First-time maker"]
  expect tab.texts(css(".tile b")) == ["No. 203", "No. 205"]
}

test "the limit can't be set below what a maker already has" {
  tab = open_tab("/")
  finish_contest(tab)
  tab.click("Setup")
  expect tab.texts(css(".tally")) == [
    "Alma Whitfield: 1 of 2",
    "Inés Ortega: 1 of 2",
    "Keiko Mori: 1 of 2",
    "Priya Raman: 1 of 2",
    "Ruth Yoder: 2 of 2",
  ]
  tab.click("Change the limit")
  tab.type("Most ribbons for one maker", "1")
  expect tab.has_text(css(".alert.danger"), "Ruth Yoder over the award limit")
    and tab.is_disabled("Save")
  tab.type("Most ribbons for one maker", "3")
  tab.click("Best of Show counts toward it")
  tab.click("Save")
  expect tab.is_visible("No maker may win more than 3 ribbons, not counting Best of Show.")
}

test "the choice of which ribbons a maker keeps is saved, and goes on to a new show" {
  set_time_limit(120s)
  tab = open_tab("/setup")
  for choice in ["the first she wins", "her best ribbons"] {
    tab.click("Change the limit")
    tab.type("At the limit, a maker keeps", choice)
    follow(tab, "Save; Start a new show; Replace")
    tab.reload()
    expect tab.is_visible("At the limit, a maker keeps {choice}.")
  }

  tab.click("Change the limit")
  tab.type("Most ribbons for one maker", "No limit")
  expect tab.is_disabled("At the limit, a maker keeps")
  tab.click("Save")
  expect not tab.screen().contains("At the limit")
}

test "a change says which ribbons it will take back" {
  set_time_limit(120s)
  tab = open_tab("/setup")
  tab.click("Edit Bed Quilts")
  tab.type("Places", "First and second")
  expect tab.is_visible("This takes back Third place from No. 106.")
  tab.click("Save")
  expect tab.texts(css(".item small"))[..2]
    == ["7 quilts · First and second", "6 quilts · First to third"]
}

test "an honorable mention is judged, goes on its card, and is taken back with its place" {
  set_time_limit(120s)
  tab = open_tab("/setup")
  follow(tab, "Edit Bed Quilts; Places=First to third, and honorable mention; Save; Judging")
  expect tab.texts(css(".progress")) == ["3 of 14 ribbons decided"]
  expect tab.texts(css(".stage hgroup > *"))
    == ["The only contender", "Honorable mention to No. 102?"]
  call(tab, "Pin the ribbon; Cards")
  expect tab.texts(css("[data-number='102'] .won b")) == ["Honorable mention"]
  follow(tab, "Setup; Edit Bed Quilts; Places=First and second")
  expect tab.texts(css("dialog .alert"))
    == ["This takes back Third place from No. 106 and Honorable mention from No. 102."]
}

test "a class that has entries can't be removed, and no class can take another's name" {
  set_time_limit(120s)
  (steps, button, refusal) = each(
    ("Remove Miniatures", "Remove", "This class has entries. Move them to another class first."),
    ("Add a class; Name=wall  quilts", "Save", "There's already one with that name."),
  )
  tab = open_tab("/setup")
  follow(tab, steps)
  expect tab.texts(css("dialog .danger")) == [refusal] and tab.is_disabled(button)
}

test "a condition can be added and removed, unless an award needs it" {
  tab = open_tab("/setup")
  tab.click("Add a condition")
  tab.type("Name", "Under 18")
  tab.click("Save")
  expect tab.texts(css(".item small"))[6..] == ["6 quilts", "5 quilts", "4 quilts", "0 quilts"]
  tab.click("Remove Under 18")
  tab.click("Remove")
  expect tab.count(css(".item")) == 9
  tab.click("Remove Hand quilted")
  expect tab.is_visible("Best Hand Quilting depends on this. Change that award first.")
}

test "the classes are judged in the order that they're put in" {
  set_time_limit(120s)
  tab = open_tab("/setup")
  tab.focus(css("[aria-label='Order of classes'] li:first-child button:not(.icon)"))
  for key in ["space", "down", "space"] { tab.press(key) }
  tab.click("Judging")
  expect tab.texts(css(".contest .name"))[..3] == ["Wall Quilts", "Bed Quilts", "Miniatures"]
}

test "an award isn't saved without a condition that was typed and not picked" {
  set_time_limit(120s)
  tab = open_tab("/setup")
  tab.click("Add an award")
  tab.type("Name", "Founder's Thimble")
  tab.type("A quilt must meet all of", "Hand quilted")
  tab.press("tab")
  tab.click("Save")
  expect tab.is_disabled("Undo") and tab.count(css("dialog")) == 1
}
