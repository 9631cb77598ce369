import test_tabs { css, open_tab, role }
import ../helpers { add_sheet, follow, listed_entries, open_own_show }

with test_tabs

test "the entries are listed, and can be found by their conditions" {
  tab = open_tab("/entries")
  expect tab.texts(css("hgroup p")) == ["18 quilts from 11 makers"]
  tab.type(css("input[type=search]"), "original")
  expect tab.texts(css("td .title"))
    == ["Tracks in the Snow", "Midnight Carousel", "Crosswalk", "Marmalade"]
  expect tab.texts(css("td .badge")) == ["Held", "Held", "Held", "Not yet seen"]
  expect tab.texts(css("td .won")).join("") == "Third place"
}

test "an entry is added with its class and conditions, and the form is ready for the next" {
  set_time_limit(120s)
  tab = open_tab("/entries")
  tab.click("Add entries")
  tab.type("Title", " Night  Ferry")
  expect tab.is_disabled("Add this entry")
  tab.type("Maker", "ruth")
  tab.click(role(:option, "Ruth Yoder"))
  tab.type(css("dialog select"), "Miniatures")
  tab.type("Conditions it meets", "hand")
  tab.click(role(:option, "Hand quilted"))
  tab.click("Add this entry")
  expect tab.value("Number") == "307" and tab.value("Title") == "" and tab.is_focused("Title")

  tab.click("Close")
  expect tab.texts(css("hgroup p")) == ["19 quilts from 11 makers"]
  tab.type(css("input[type=search]"), "ferry")
  expect tab.texts(css("tbody td"))[..5]
    == ["306", "Night Ferry Hand quilted", "Ruth Yoder", "Miniatures", "Not yet seen"]
}

test "a number that's taken is refused, and what was typed is kept" {
  set_time_limit(120s)
  tab = open_tab("/entries")
  tab.click("Add entries")
  tab.type("Maker", "Ann Lee")
  tab.type("Title", "Night Ferry")
  tab.type("Number", "104")
  tab.click("Add this entry")
  expect tab.is_visible("There's already an entry No. 104.") and tab.value("Title") == "Night Ferry"
  tab.type("Number", "B4")
  expect tab.is_disabled("Add this entry")
}

test "a quilt keeps the picture that's picked for it" {
  tab = open_tab("/entries")
  follow(tab, "Change No. 101; Edit details…; Tulip; Plum; Update; Change No. 101; Edit details…")
  expect tab.attribute("Tulip", "aria-pressed") == "true"
    and tab.attribute("Plum", "aria-pressed") == "true"
}

test "with no classes, entries can't be typed in until an import names one" {
  set_time_limit(120s)
  advice = "Add a class under Setup first, or import a sheet that names the classes."
  tab = open_own_show()
  tab.click("Setup")
  for class in ["Bed Quilts", "Wall Quilts", "Miniatures"] { follow(tab, "Remove {class}; Remove") }
  tab.click("Entries")
  expect tab.is_visible(advice) and tab.is_disabled("Add entries")

  add_sheet(tab, ["Title,Maker,Class", "Oak,Ann,Crib Quilts"])
  expect listed_entries(tab) == ["101 | Oak | Ann | Crib Quilts | Not yet seen"]
  expect not tab.is_visible(advice) and tab.is_enabled("Add entries")
  tab.click("Awards")
  expect tab.texts(css("h1")) == ["Our Quilt Show"]
}
