import test_tabs { becomes_true, css, open_tab }
import ../helpers {
  add_sheet, choose_file, finish_show, follow, listed_entries, on_stage, open_backup, open_form,
  open_own_show, prefer, question,
}

with test_tabs

test "a guild starts its own show, and takes one quilt from entry to Best of Show" {
  set_time_limit(120s)
  tab = open_tab("/")
  prefer(tab, 203)
  tab.click("Start your own")
  tab.click("Replace")
  tab.type("Name of the show", "Piecemakers 2027")
  tab.click("Cards")
  expect tab.is_disabled("Print the cards")
  tab.click("Judging")
  expect tab.is_visible("No quilts have been entered yet") and not tab.is_visible("Start your own")

  tab.click("Enter the quilts")
  add_sheet(tab, ["Title,Maker,Class", "Oak,Ann Lee,Miniatures"])
  tab.click("Judging")
  expect question(tab) == "Hold it, or release it?"
  finish_show(tab)
  tab.click("Awards")
  expect tab.texts(css("h1, .best h2")) == ["Piecemakers 2027", "Oak"]
  expect tab.count(css(".outcome", text: "No eligible quilt")) == 11
}

test "a show is replaced only if the helper agrees, and Undo brings it back" {
  tab = open_tab("/")
  tab.click("Start your own")
  tab.click("Cancel")
  expect on_stage(tab) == [201, 203]
  tab.click("Start your own")
  tab.click("Replace")
  tab.click("Undo")
  expect tab.value("Name of the show") == "Cedar Valley Quilt Show"
}

test "a backup carries the judging to another device, and a damaged one is refused" {
  laptop = open_tab("/")
  prefer(laptop, 203)
  laptop.click("Setup")
  laptop.click("Save a backup")
  backup = laptop.downloads()[0].body

  tablet = open_tab("/setup", browser: "tablet")
  choose_file(tablet, "cut.json", backup[..500])
  expect becomes_true(
    10s,
    () => tablet.is_visible("That file isn't a show's backup, or it's damaged."),
  )
  open_backup(tablet, backup)
  tablet.click("Judging")
  expect on_stage(tablet) == [204, 205]
}

test "a backup whose last id is the largest there is can still take a new class" {
  set_time_limit(120s)
  tab = open_own_show()
  follow(tab, "Setup; Save a backup")
  backup = tab.downloads()[0].text()
  edited = backup.replace(`"last_id":9`, `"last_id":9223372036854775807`)
  expect edited != backup
  open_backup(tab, edited.bytes)
  tab.click("Entries")
  add_sheet(tab, ["Title,Maker,Class", "Oak,Ann Lee,Art Quilts", "Elm,Bo Ray,Crib Quilts"])
  tab.reload()
  open_form(tab, 102, "Move to another class…")
  tab.type(css("dialog select"), "Art Quilts")
  tab.click("Move")
  expect listed_entries(tab) == [
    "101 | Oak | Ann Lee | Art Quilts | Not yet seen",
    "102 | Elm | Bo Ray | Art Quilts | Not yet seen",
  ]
}
