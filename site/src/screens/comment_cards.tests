import test_tabs { BrowserTab, css, open_tab }
import ../helpers { call, finish_show, follow, go_to_contest, lay_out_for_paper }

with test_tabs

test "every entry has one card, in the order of the makers, with its own ribbons" {
  tab = open_tab("/")
  finish_show(tab)
  tab.click("Cards")
  expect tab.texts(css("hgroup p")) == ["18 cards for 11 makers · 5 without a comment"]
  numbers = tab.texts(css(".comment-card .eyebrow")).map(text => Text(text[4..7]))
  expect numbers.join(" ")
    == "104 102 202 107 301 106 305 303 201 205 105 206 203 101 204 302 103 304"
  expect tab.texts(css("[data-number='104'] .won b")) == ["Best of Show", "First place"]
  expect tab.texts(css("[data-number='203'] .won b")) == ["Second place", "Best Hand Quilting"]
  expect tab.count(css(".won b")) == 13
}

test "what's entered at a first look is on that quilt's card, and not the next one's" {
  tab = open_tab("/")
  go_to_contest(tab, "Miniatures")
  tab.click("Piecing: Needs work")
  tab.type("Judge's comments", "Her hand work shines.")
  call(tab, "Release")
  expect tab.value("Judge's comments") == "" and tab.count(css("[aria-pressed=true]")) == 0

  tab.click("Cards")
  expect tab.texts(css("[data-number='301'] .comment")) == ["Her hand work shines."]
  expect tab.texts(css("[data-number='301'] .given.piecing")) == ["Needs work"]
  expect tab.count(css("[data-number='301'] .given, [data-number='302'] .given")) == 1
}

test "a card can be edited later, and the typing is undone as one step" {
  tab = open_tab("/cards")
  tab.click("Edit card 305")
  tab.type("Judge's comments", "Love")
  tab.type("Judge's comments", "Lovely.")
  tab.press("escape")
  expect tab.texts(css("hgroup p")) == ["18 cards for 11 makers · 4 without a comment"]
  tab.click("Undo")
  expect tab.texts(css("hgroup p")) == ["18 cards for 11 makers · 5 without a comment"]
}

test "a card names its quilt, its maker, the show and the judge" {
  tab = open_tab("/cards")
  expect tab.texts(css("[data-number='202'] .names > *"))
    == ["No. 202 · Wall Quilts", "County Road 9", "Dot Kowalski"]
  expect tab.texts(css("[data-number='202'] .signature span"))
    == ["Cedar Valley Quilt Show", "Marian Holloway, judge"]
}

test "a moved or disqualified quilt's card is printed with all that the judge said" {
  set_time_limit(120s)
  tab = open_tab("/")
  go_to_contest(tab, "Bed Quilts")
  follow(tab, "Change No. 104; Move to another class…; Move; Change No. 101; Disqualify…")
  tab.type("Reason, for the maker's card", "A kit.")
  follow(tab, "Disqualify; Cards; Print the cards")
  expect tab.screen().contains("Disqualified No. 101")
  lay_out_for_paper(tab)
  expect printed_on(tab, 104) == [
    "No. 104 · Wall Quilts Stars over Cedar Lake Alma Whitfield",
    "Excellent",
    "Excellent",
    "Excellent",
    "Excellent",
    "Good",
    "Every point meets. The hand quilting is tiny and regular, on the back as well.",
  ]
  expect printed_on(tab, 101) == [
    "No. 101 · Bed Quilts Barn Raising Ruth Yoder",
    "Disqualified. A kit.",
    "Excellent",
    "Excellent",
    "Excellent",
    "Excellent",
    "Good",
    "Strong light and dark halves carry the design across a room. Very even hand stitches.",
  ]
  expect printed_on(tab, 106)[1] == "First place"
  expect tab.texts(css(".comment-card")).size == 18
  expect tab.texts(css("a, button, h1, .alert")).is_empty()
  expect not tab.screen().contains("Disqualified No. 101")
}

fn printed_on(tab: BrowserTab, number: Int) -> List<Text> {
  tab.texts(css("[data-number='{number}'] :is(.names, .disqualified, .won b, .given, .comment)"))
}

test "a long comment stays inside its printed card, and no card covers another" {
  set_time_limit(120s)
  tab = open_tab("/cards")
  tab.click("Edit card 305")
  tab.paste("Judge's comments", "Lovely work. ".repeat(40) + "W".repeat(80))
  tab.click("Done")
  lay_out_for_paper(tab)
  card = tab.bounding_box(css("[data-number='305']"))
  comment = tab.bounding_box(css("[data-number='305'] .comment"))
  expect comment.height > 300.0 and comment.y + comment.height < card.y + card.height
  expect not tab.overflows_horizontally(css("html, .comment-card, .comment, .marks"))
  boxes = tab.bounding_boxes(css(".comment-card"))
  for index, box in boxes { expect not boxes[..index].any(other => other.overlaps(box)) }
}
