// Steps that the page tests share.
import test_tabs { BrowserTab, css, role, wait }

// Leaves the pause that a person would between two verdicts.
pub fn call(tab: BrowserTab, label: Str) {
  tab.click(label)
  wait(1s)
}

pub fn prefer(tab: BrowserTab, number: Int) {
  tab.click(css("[aria-label^='Prefer No. {number},']"))
  wait(1s)
}

pub fn go_to_contest(tab: BrowserTab, name: Str) { tab.click(css(".contest .name", text: name)) }

pub fn question(tab: BrowserTab) -> Text { tab.texts(css(".stage h2")).join("") }

pub fn on_stage(tab: BrowserTab) -> List<Int> {
  tab.texts(css(".stage .tag")).filter_map(tag => tag[4..].to_int())
}

// Judges the contest that's up, holding every quilt and preferring the lower number.
pub fn finish_contest(tab: BrowserTab) {
  loop {
    if tab.is_visible(role(:button, "Hold")) {
      call(tab, "Hold")
    } else if tab.is_visible("Pin the ribbon") {
      call(tab, "Pin the ribbon")
    } else if tab.count(css(".choice")) == 2 {
      prefer(tab, on_stage(tab).sorted()[0])
    } else {
      return
    }
  }
}

pub fn finish_show(tab: BrowserTab) {
  finish_contest(tab)
  while not tab.is_visible("See the awards") {
    tab.click(css(".calls button"))
    wait(1s)
    finish_contest(tab)
  }
}

// Gives the page its print styles, at the width of A4 within its margins. Letter is a little wider.
pub fn lay_out_for_paper(tab: BrowserTab) {
  tab.resize(718, 1046)
  tab.set_printing(true)
}
