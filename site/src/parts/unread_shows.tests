import test_tabs { BrowserTab, css, open_tab }
import ../helpers { fall_behind, open_tabs_apart, saved_text }

with test_tabs

// Cuts the end off the saved show, reloads, and returns what was left.
fn damage(tab: BrowserTab, judge: Str) -> Text {
  tab.type("Name of the judge", judge)
  saved = saved_text(tab) else panic("nothing was saved")
  cut = Text(saved.first_bytes(saved.size - 20))
  tab.store(:unsent, "show", cut)
  tab.reload()
  cut
}

// Downloads each text that Setup offers.
fn offered(tab: BrowserTab) -> List<Text> {
  earlier = tab.downloads().size
  for at in 1..=tab.count(css(".unread-shows .row")) {
    tab.click(css(".unread-shows .row:nth-of-type({at}) button", text: "Download"))
  }

  tab.downloads()[earlier..].map(file => file.text())
}

fn discard_first(tab: BrowserTab, answer: Str = "Discard") {
  tab.click(css(".unread-shows .row:nth-of-type(1) button", text: "Discard…"))
  tab.click(answer)
}

test "a show that can't be read is offered exactly as it was saved, until it's discarded" {
  set_time_limit(120s)
  tab = open_tab("/setup")
  expect tab.count(css(".unread-shows")) == 0
  cut = damage(tab, "Inés")
  tab.click("Download the saved text")
  expect tab.downloads().map(file => file.text()) == [cut]
  expect offered(tab) == [cut]

  tab.type("Name of the judge", "Pat Amos")
  expect offered(tab) == [cut] and tab.count(css(".trouble")) == 0
  discard_first(tab, answer: "Cancel")
  tab.reload()
  expect offered(tab) == [cut]

  discard_first(tab)
  expect tab.count(css(".unread-shows")) == 0
  tab.reload()
  expect tab.count(css(".unread-shows")) == 0 and tab.value("Name of the judge") == "Pat Amos"
}

test "one that's discarded before any change doesn't come back" {
  set_time_limit(120s)
  tab = open_tab("/setup")
  _ = damage(tab, "Inés")
  discard_first(tab)
  expect tab.count(css(".trouble, .unread-shows")) == 0
  tab.type("Name of the judge", "Pat Amos")
  tab.reload()
  expect tab.count(css(".trouble, .unread-shows")) == 0
}

test "a second one doesn't replace the first, and each is discarded by itself" {
  set_time_limit(120s)
  tab = open_tab("/setup")
  (first, second) = (damage(tab, "Ann"), damage(tab, "Bo"))
  tab.click("Download the saved text")
  expect tab.downloads()[0].text() == second and offered(tab) == [second, first]
  tab.type("Name of the judge", "Pat Amos")
  expect offered(tab) == [first, second]
  discard_first(tab)
  third = damage(tab, "Cy")
  tab.type("Name of the judge", "Pat Amos")
  expect offered(tab).sorted() == [second, third]
}

test "every tab offers it, and discarding it keeps the show that's open" {
  set_time_limit(120s)
  (tab, other) = (open_tab("/setup"), open_tab("/setup"))
  tab.type("Name of the judge", "Pat Amos")
  text = each("", " \{\"title\":\r\n")
  tab.store(:unsent, "show", text)
  expect offered(tab) == [text]
  other.reload()
  expect offered(other) == [text]
  discard_first(tab)
  for one in [tab, other] {
    expect one.count(css(".trouble, .unread-shows")) == 0
    expect one.value("Name of the judge") == "Pat Amos"
  }
}

test "discarding it in a tab that's behind doesn't erase what another has saved since" {
  set_time_limit(120s)
  (tab, other) = open_tabs_apart("/setup")
  cut = damage(tab, "Ann")
  other.type("Name of the judge", "Pat Amos")
  tab.store(:unsent, "show.unread", cut, is_heard: false)
  fall_behind(tab, saved_text(other))
  discard_first(tab)
  expect tab.count(css(".trouble, .unread-shows")) == 0
  tab.reload()
  expect tab.count(css(".unread-shows")) == 0 and tab.value("Name of the judge") == "Pat Amos"
}

test "it's still offered while the browser can't save" {
  set_time_limit(120s)
  tab = open_tab("/setup")
  cut = damage(tab, "Ann")
  tab.set_storage_full(true)
  tab.type("Name of the judge", "Pat Amos")
  expect offered(tab) == [cut]
  tab.set_storage_full(false)
  tab.type("Name of the judge", "Pat")
  tab.reload()
  expect offered(tab) == [cut]
}

test "discarding it to make room keeps the changes that couldn't be saved" {
  set_time_limit(120s)
  tab = open_tab("/setup")
  _ = damage(tab, "Ann")
  if each(false, true) { tab.type("Name of the judge", "Bo") }
  tab.set_storage_full(true)
  tab.type("Name of the judge", "Pat Amos")
  tab.set_storage_full(false)
  discard_first(tab)
  expect tab.count(css(".unread-shows")) == 0 and tab.value("Name of the judge") == "Pat Amos"
  tab.type("Name of the show", "Piecemakers")
  tab.reload()
  expect tab.count(css(".unread-shows")) == 0 and tab.value("Name of the judge") == "Pat Amos"
  expect tab.value("Name of the show") == "Piecemakers"
}

test "a tab that's behind offers a text that it finds as it saves" {
  set_time_limit(120s)
  tab = open_tab("/setup")
  tab.type("Name of the judge", "Ann")
  fall_behind(tab, "not a show")
  tab.type("Name of the judge", "Bo")
  expect offered(tab) == ["not a show"]
}
