// What the page says and does when a maker keeps her best ribbons.
import test_tabs { BrowserTab, css, open_tab, wait }
import ../../helpers {
  call, choose_keeping, fall_behind, finish_contest, finish_show, follow, go_to_contest, on_stage,
  open_backup, open_finished_show, open_show_of, prefer, question, saved_text, standings,
}

with test_tabs

// The backup of `two_early_seconds`, judged to the end by the last build that had no choice.
const old_backup: [u8] = embed "before_the_choice.json"

const two_early_seconds: List<Str> = [
  "2,Quilt 2,Bo,Bed Quilts",
  "4,Quilt 4,Ann,Bed Quilts",
  "6,Quilt 6,Di,Bed Quilts",
  "3,Quilt 3,Cy,Wall Quilts",
  "5,Quilt 5,Ann,Wall Quilts",
  "1,Quilt 1,Ann,Miniatures",
  "7,Quilt 7,Ed,Miniatures",
]

fn judge_up_to_miniatures(tab: BrowserTab) {
  tab.click("Judging")
  for next in ["Next: Wall Quilts", "Next: Miniatures"] {
    finish_contest(tab)
    call(tab, next)
  }
}

// Ann has two second places, and her No. 1 leads Miniatures.
fn open_at_equal_places() -> BrowserTab {
  tab = open_show_of(two_early_seconds)
  judge_up_to_miniatures(tab)
  for _ in 0..2 { call(tab, "Hold") }
  expect standings(tab) == ["Held", "Held"]
  prefer(tab, 1)
  tab
}

fn warnings(tab: BrowserTab) -> List<Text> { tab.texts(css(".stage .alert")) }

// The places of the three classes, with "-" for one that nobody has, and then Best of Show.
fn awards(tab: BrowserTab) -> Text {
  tab.click("Awards")
  places = tab.texts(css(".outcome"))[..9]
    .map(text => if text.starts_with("No. ") { Text(text[4..5]) } else { "-" })
  best = tab.texts(css(".best h2")).join("")
  tab.click("Judging")
  "{places.chunks(3).map(class => class.join(" ")).join(" | ")} | {best}"
}

test "the stage asks about equal places, says why, and says what each pin gives up" {
  set_time_limit(120s)
  tab = open_at_equal_places()
  expect on_stage(tab) == [4, 5]
  expect tab.texts(css(".stage hgroup p")) == ["First place · No. 1 leads"]
  expect tab.has_text(css(".stage .note"), "Pinning No. 1 would put its maker over the limit")
  expect not tab.screen().contains("Ann")
  tab.press("left")
  wait(1s)
  expect warnings(tab) == [
    "Its maker is at the limit, so pinning it gives up Second place, Wall Quilts, on No. 5, Quilt 5.",
  ]
  expect not tab.screen().contains("Ann")
  call(tab, "Pin the ribbon")
  expect question(tab) == "Second place to No. 7?" and warnings(tab).is_empty()

  call(tab, "Pin the ribbon; Next: Best of Show")
  for _ in 0..2 { prefer(tab, on_stage(tab)[0]) }
  expect tab.has_text(css(".stage .alert"), "gives up Second place, Bed Quilts, on No. 4, Quilt 4.")
  before = saved_text(tab)
  call(tab, "Pin the ribbon")
  expect awards(tab) == "2 6 - | 3 - - | 1 7 - | Quilt 1"
  go_to_contest(tab, "Bed Quilts")
  expect standings(tab) == ["First place", "Maker at the limit", "Second place"]

  tab.click("Undo")
  expect awards(tab) == "2 4 6 | 3 - - | 1 7 - | " and saved_text(tab) == before
}

test "a quilt that has given up its ribbon keeps its card and its comments" {
  set_time_limit(120s)
  tab = open_show_of(two_early_seconds)
  call(tab, "Judging; Hold")
  tab.type("Judge's comments", "Every point meets.")
  finish_show(tab)
  tab.click("Cards")
  cards = tab.texts(css(".comment-card"))
  expect cards.size == 7
  expect cards[1].contains("Quilt 4") and cards[1].contains("Every point meets.")
  expect cards[2].contains("Quilt 5")
  expect cards.map(card => card.contains(" place")) == [true, false, false, true, true, true, true]
}

test "the judge may withhold a ribbon while its leader's equal places are in doubt" {
  set_time_limit(120s)
  tab = open_at_equal_places()
  call(tab, "Withhold this ribbon")
  expect tab.texts(css(".stage hgroup p")) == ["Second place · No. 1 leads"]
  expect awards(tab) == "2 4 6 | 3 5 - | - - - | "
}

test "a tab that's behind gives up no ribbon but the one that its stage names" {
  set_time_limit(120s)
  tab = open_at_equal_places()
  prefer(tab, 5)
  newer = saved_text(tab)
  tab.click("Undo")
  prefer(tab, 4)
  fall_behind(tab, newer)
  call(tab, "Pin the ribbon")
  expect saved_text(tab) == newer
  expect tab.has_text(css(".stage .alert"), "on No. 4, Quilt 4.")
}

test "a quilt is marked only once it's barred from the ribbon that's up" {
  set_time_limit(120s)
  tab = open_show_of(
    two_early_seconds[..5]
      + ["1,Quilt 1,Ed,Miniatures", "7,Quilt 7,Flo,Miniatures", "8,Quilt 8,Ann,Miniatures"]
  )
  judge_up_to_miniatures(tab)
  while question(tab) != "Second place to No. 7?" {
    expect not standings(tab).has("Maker at the limit")
    if tab.count(css(".choice")) == 2 {
      prefer(tab, on_stage(tab)[0])
    } else {
      call(tab, tab.texts(css(".calls .primary"))[0])
    }
  }

  call(tab, "Pin the ribbon")
  expect standings(tab) == ["First place", "Second place", "Maker at the limit"]
}

test "a backup from before the choice opens as it ended, and can go on under the new one" {
  set_time_limit(120s)
  tab = open_tab("/setup")
  open_backup(tab, old_backup)
  expect tab.is_visible("At the limit, a maker keeps the first she wins.")
  expect awards(tab) == "2 4 6 | 3 5 - | 7 - - | Quilt 2" and tab.is_visible("See the awards")

  choose_keeping(tab, "her best ribbons")
  expect awards(tab) == "2 4 6 | 3 5 - | 7 - - | Quilt 2" and on_stage(tab) == [1, 7]
  finish_show(tab)
  expect awards(tab) == "2 6 - | 3 - - | 1 7 - | Quilt 1"
}

test "the forecast says that a ribbon that would cost another goes back to the judge" {
  set_time_limit(120s)
  tab = open_finished_show([
    "1,Quilt 1,Bo,Bed Quilts",
    "2,Quilt 2,Ann,Wall Quilts",
    "3,Quilt 3,Ann,Wall Quilts",
    "4,Quilt 4,Cy,Wall Quilts",
  ])
  follow(tab, "Entries; Change No. 1; Disqualify…")
  expect tab.texts(css(".consequence p > *"))[2..]
    == ["Best of Show", "Leaves No. 1, and goes back to the judge"]
  tab.click("Disqualify")
  expect awards(tab) == "- - - | 2 3 4 | - - - | "
  expect tab.has_text(
    css(".stage .alert"),
    "gives up Second place, Wall Quilts, on No. 3, Quilt 3.",
  )
}
