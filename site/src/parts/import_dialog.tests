import test_tabs { css, open_tab }
import ../helpers {
  add_sheet, choose_file, follow, listed_entries, open_form, open_own_show, preview_sheet,
}
import ../rules/importing { with_entries_from }
import ../rules/schedules { Schedule }
import ../rules/shows { Show }

with test_tabs

test "a pasted sheet is added whole, or not at all" {
  tab = open_tab("/entries")
  tab.click("Import")
  sheet = "Title\tMaker\tClass\tConditions\nOak\tAnn Lee\tbed quilts\tWool\nElm\tRuth Yoder\t"
  tab.type("Paste rows from a spreadsheet", sheet)
  expect tab.is_visible("Row 3: The class is missing.") and tab.is_disabled("Add them")
  tab.type("Paste rows from a spreadsheet", sheet + "Crib")
  expect tab.is_visible("This adds 2 entries. New classes: Crib. New conditions: Wool.")
  tab.click("Add them")
  expect tab.texts(css("hgroup p")) == ["20 quilts from 12 makers"]
}

test "an updated sheet adds its new rows, and the preview lists the others" {
  set_time_limit(120s)
  tab = open_own_show()
  add_sheet(tab, ["Title,Maker,Class", "Oak,Ann Lee,Bed Quilts", "Elm,Bo Ray,Bed Quilts"])
  open_form(tab, 102, "Move to another class…")
  tab.type(css("dialog select"), "Miniatures")
  tab.click("Move")

  sheet: List<Str> = [
    "Title,Maker,Class",
    "OAK,ann lee,Art Quilts",
    "Elm,Bo Ray,Bed Quilts",
    "Oak,Cy Fox,Bed Quilts",
  ]
  preview_sheet(tab, sheet)
  expect tab.is_visible("This adds 1 entry.")
  expect tab.texts(css(".differing li")) == [
    "Row 2, Oak, has Art Quilts where No. 101 is in Bed Quilts.",
    "Row 3, Elm, has Bed Quilts where No. 102 is in Miniatures.",
  ]
  tab.click("Add them")
  expect listed_entries(tab) == [
    "101 | Oak | Ann Lee | Bed Quilts | Not yet seen",
    "102 | Elm | Bo Ray | Miniatures | Not yet seen",
    "103 | Oak | Cy Fox | Bed Quilts | Not yet seen",
  ]

  preview_sheet(tab, sheet)
  expect tab.texts(css(".left-out li"))
    == ["Row 4 is left out. It's already entered as No. 103, Oak."]
  expect tab.is_visible("Every row is already entered, so there's nothing to add.")
  expect tab.is_disabled("Add them")
  follow(tab, "Cancel; Setup")
  expect tab.is_visible("Edit Miniatures") and not tab.is_visible("Edit Art Quilts")
}

test "the preview warns of a left-out row whose class or conditions differ, and gives both" {
  set_time_limit(120s)
  tab = open_tab("/entries")
  sheet: List<Str> = [
    "Number,Title,Maker,Class,Conditions",
    "102,Monday's Wash,Dot Kowalski,Bed Quilts,Hand quilted",
    "206,Windfall,Peggy Doyle,Miniatures,",
    "203,First of May,Priya Raman,wall quilts,First-time maker; hand quilted",
  ]
  moved = "Row 3, Windfall, has Miniatures where No. 206 is in Wall Quilts."
  preview_sheet(tab, sheet)
  expect tab.texts(css(".differing li"))
    == ["Row 2, Monday's Wash, has “Hand quilted” where No. 102 has no conditions.", moved]
  expect tab.texts(css(".left-out li"))
    == ["Row 4 is left out. It's already entered as No. 203, First of May."]
  expect tab.is_disabled("Add them")

  tab.click("Cancel")
  preview_sheet(tab, sheet.map(line => line.cut_last(',').0))
  expect tab.texts(css(".differing li")) == [moved] and tab.count(css(".left-out li")) == 2

  tab.click("Cancel")
  preview_sheet(tab, [sheet[0], ",Low Tide,Ruth Yoder,,Wool; Silk"])
  expect tab.texts(css(".differing li")) == [
    "Row 2, Low Tide, has no class where No. 204 is in Wall Quilts, and “Wool; Silk” where No. 204 has “Hand quilted”.",
  ]
}

test "the helper is warned if a sheet's numbers and conditions won't be read" {
  tab = open_tab("/entries")
  tab.click("Import")
  tab.type(
    "Paste rows from a spreadsheet",
    "No.,Title,Maker,Class,Condition\n410,Oak,Ann Lee,Miniatures,Hand quilted",
  )
  expect tab.texts(css("dialog .warning")) == ["These columns won't be read: No., Condition."]
}

test "every column with something in it is either read or named in the warning" {
  set_time_limit(120s)
  tab = open_tab("/entries")
  tab.click("Import")
  (heading, cell) = each(
    ("NUMBER", "410"),
    ("Conditions", "Hand quilted"),
    ("Block", "Fan"),
    ("Fabrics", "Amish"),
    ("Entry #", "410"),
    ("Hand quilted", "Yes"),
    ("Maker", "Bea Ng"),
    ("", "Hand quilted"),
  )
  sheet = "Title,Maker,Class,{heading}\nOak,Ann Lee,Miniatures,"
  tab.type("Paste rows from a spreadsheet", sheet)
  expect tab.count(css("dialog .warning")) == 0
  tab.type("Paste rows from a spreadsheet", sheet + cell)

  empty = Show(Schedule {})
  is_read = with_entries_from(empty, sheet + cell) != with_entries_from(empty, sheet)
  name = if heading.is_empty() { "column 4" } else { heading }
  expect tab.texts(css("dialog .warning")).join("")
    == if is_read { "" } else { "These columns won't be read: {name}." }
}

test "a CSV file from Excel is read" {
  tab = open_tab("/entries")
  tab.click("Import")
  choose_file(tab, "entries.csv", "\u{feff}Title,Maker,Class\r\nOak,\"Lee, Ann\",Miniatures\r\n")
  expect tab.is_visible("This adds 1 entry.")
}

test "a sheet with no rows, no Class column or an unclosed quotation mark can't be added" {
  (sheet, problem) = each(
    ("Title,Maker,Class", "There are no entries below the headings."),
    ("Title,Maker\nOak,Ann", "The first row has to name the columns Title, Maker and Class."),
    (
      "Title,Maker,Class\nOak,Ann,Miniatures\n\"Elm,Bo,Miniatures",
      "The quotation marks on line 3 don't match up.",
    ),
  )
  tab = open_tab("/entries")
  preview_sheet(tab, sheet.lines())
  expect tab.texts(css("dialog .danger")) == [problem] and tab.is_disabled("Add them")
}

test "a CSV file that isn't UTF-8 can't be added" {
  tab = open_tab("/entries")
  tab.click("Import")
  choose_file(tab, "entries.csv", concat(["Title,Maker,Class\nOak,In", [233], "s,Miniatures"]))
  expect tab.texts(css("dialog .danger"))
    == ["That file can't be read. Save it as “CSV UTF-8”, or paste its rows."]
  expect tab.is_disabled("Add them")
}
