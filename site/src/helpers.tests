// Steps that the page tests share.
import test_tabs { BrowserTab, becomes_true, css, open_tab, role, wait }

// Steps are divided by semicolons. Each is a control to click, or "Field=text" to type.
pub fn follow(tab: BrowserTab, steps: Str) {
  for step in steps.split_text("; ") {
    match step.cut('=') {
      (field, some(text)) => tab.type(field, text)
      (control, none) => tab.click(control)
    }
  }
}

// Clicks each control, and leaves the pause that a person would between two verdicts. These are
// divided by semicolons too.
pub fn call(tab: BrowserTab, controls: Str) {
  for control in controls.split_text("; ") {
    tab.click(control)
    wait(1s)
  }
}

// Picks an item from an entry's menu.
pub fn open_form(tab: BrowserTab, number: Int, item: Str) {
  follow(tab, "Change No. {number}; {item}")
}

pub fn prefer(tab: BrowserTab, number: Int) {
  call(tab, css("[aria-label^='Prefer No. {number},']"))
}

pub fn go_to_contest(tab: BrowserTab, name: Str) { tab.click(css(".contest .name", text: name)) }

pub fn question(tab: BrowserTab) -> Text { tab.texts(css(".stage h2")).join("") }

pub fn on_stage(tab: BrowserTab) -> List<Int> {
  tab.texts(css(".stage .tag")).filter_map(tag => tag[4..].to_int())
}

// What each quilt in the contest that's up is marked, by number.
pub fn standings(tab: BrowserTab) -> List<Text> { tab.texts(css(".standing")) }

// Judges the contest that's up, holding every quilt and preferring the lower number.
pub fn finish_contest(tab: BrowserTab) {
  loop {
    if tab.is_visible(role(:button, "Hold")) {
      call(tab, "Hold")
    } else if tab.is_visible("Pin the ribbon") {
      call(tab, "Pin the ribbon")
    } else if tab.count(css(".choice")) == 2 {
      prefer(tab, on_stage(tab).sorted()[0])
    } else {
      return
    }
  }
}

pub fn finish_show(tab: BrowserTab) {
  finish_contest(tab)
  while not tab.is_visible("See the awards") {
    call(tab, css(".calls button"))
    finish_contest(tab)
  }
}

// Goes to Judging, by way of the limit's form in Setup.
pub fn choose_keeping(tab: BrowserTab, choice: Str) {
  follow(tab, "Setup; Change the limit; At the limit, a maker keeps={choice}; Save; Judging")
}

// Gives the page its print styles, at the width of A4 within its margins. Letter is a little wider.
pub fn lay_out_for_paper(tab: BrowserTab) {
  tab.resize(718, 1046)
  tab.set_printing(true)
}

// Opens Entries, in a show that has none.
pub fn open_own_show() -> BrowserTab {
  tab = open_tab("/")
  follow(tab, "Start your own; Replace; Entries")
  tab
}

// Opens Entries, in a new show. Each row has a number, a title, a maker, a class and any
// conditions.
pub fn open_show_of(rows: [Str]) -> BrowserTab {
  tab = open_own_show()
  add_sheet(tab, ["Number,Title,Maker,Class,Conditions", rows.join("\n")])
  tab
}

// Opens Judging, once those rows have been judged to the end.
pub fn open_finished_show(rows: [Str], keeping: Str? = none) -> BrowserTab {
  tab = open_show_of(rows)
  if keeping is some(choice) { choose_keeping(tab, choice) } else { tab.click("Judging") }
  finish_show(tab)
  tab
}

pub fn preview_sheet(tab: BrowserTab, lines: [Str]) {
  tab.click("Import")
  tab.type("Paste rows from a spreadsheet", lines.join("\n"))
}

pub fn add_sheet(tab: BrowserTab, lines: [Str]) {
  preview_sheet(tab, lines)
  tab.click("Add them")
}

pub fn choose_file(tab: BrowserTab, name: Str, contents: [u8]) {
  tab.add_file(name, if name.ends_with(".csv") { "text/csv" } else { "application/json" }, contents)
  tab.type(css("input[type=file]"), name)
}

// The tab has to be in Setup.
pub fn open_backup(tab: BrowserTab, backup: [u8]) {
  choose_file(tab, "show.json", backup)
  expect becomes_true(10s, () => tab.count(css("dialog")) == 1)
  tab.click("Replace")
}

pub fn saved_text(tab: BrowserTab) -> Text? { tab.stored(:unsent, "show") }

// Two tabs that hear nothing of each other, since each is in a browser of its own.
pub fn open_tabs_apart(address: Str) -> (BrowserTab, BrowserTab) {
  (open_tab(address), open_tab(address, browser: "other"))
}

// Puts the tab behind, as if another had saved this text while it was frozen.
pub fn fall_behind(tab: BrowserTab, newer: Str?) {
  tab.store(:unsent, "show", newer, is_heard: false)
}

pub fn forecast(tab: BrowserTab) -> List<Text> { tab.texts(css(".consequence p")) }

// The number, title, maker, class and status of each row of Entries.
pub fn listed_entries(tab: BrowserTab) -> List<Text> {
  tab.texts(css("tbody td")).chunks(7).map(cells => cells[..5].join(" | "))
}

// Types wherever the focus happens to be, at five keys a second unless a `gap` is given.
pub fn type_on(tab: BrowserTab, sentence: Str, gap: Duration = 200ms) {
  for char in sentence.chars {
    tab.press(match char {
      ' ' => "space"
      '\n' => "enter"
      else => "{char}"
    })

    wait(gap)
  }
}
