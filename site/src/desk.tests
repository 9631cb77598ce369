// Undo and saving, in one tab.
import test_tabs { css, open_tab }
import ./helpers { call, on_stage, prefer }

with test_tabs

test "a mistaken verdict can be undone and redone" {
  tab = open_tab("/")
  expect tab.is_disabled("Undo")
  prefer(tab, 203)
  tab.click("Undo")
  expect on_stage(tab) == [201, 203] and tab.is_visible("Undid “No. 203 over No. 201”")
  tab.click("Redo")
  expect on_stage(tab) == [204, 205]
  tab.press("ctrl+z")
  tab.reload()
  expect on_stage(tab) == [201, 203]
}

test "verdicts outlast a reload" {
  tab = open_tab("/")
  prefer(tab, 203)
  tab.reload()
  expect on_stage(tab) == [204, 205]
}

test "while the browser can't save, the judging and Undo go on, and are saved once it can" {
  tab = open_tab("/")
  prefer(tab, 203)
  tab.set_storage_full(true)
  for winner in [205, 203] { prefer(tab, winner) }
  tab.click("Undo")
  prefer(tab, 205)
  tab.set_storage_full(false)
  call(tab, "Pin the ribbon")
  tab.reload()
  expect tab.texts(css(".outcome"))[0] == "No. 205, Crosswalk"
}

test "the helper is told if the show can't be read, or can't be saved" {
  tab = open_tab("/")
  tab.store(:unsent, "show", "not a show")
  tab.reload()
  expect tab.has_text(css(".trouble"), "couldn't be read")
  prefer(tab, 203)
  expect tab.count(css(".trouble")) == 0
  tab.set_storage_full(true)
  prefer(tab, 204)
  expect tab.has_text(css(".trouble"), "couldn't save")
}
