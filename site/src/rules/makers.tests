import random
import ./corrections { Correction }
import ./fixtures { beds, quilt, show_of }
import ./importing { with_entries_from }
import ./shows { Show }

// A name as a person reads it, which has many spellings that look alike.
type Sign = a | b | accented_e | space | apostrophe | quote | hyphen
type Signs = List<Sign> where it.size <= 5

fn Sign.spellings(self) -> List<Text> {
  match self {
    :a => ["a", "A"]
    :b => ["b", "B"]
    :accented_e => ["é", "É", "e\u{301}"]
    :space => [" ", "  ", "\t", "\u{a0}", "\u{2003}", "\u{202f}", "\u{3000}", " \u{200b} "]
    :apostrophe => ["'", "‘", "’", "ʼ", "′", "´", "`"]
    :quote => ["\"", "“", "”", "\u{2033}"]
    :hyphen => ["-", "\u{2010}", "\u{2011}", "–", "—", "\u{2212}"]
  }
}

const invisibles: List<Text> = ["", "", "\u{ad}", "\u{200b}", "\u{200e}", "\u{2060}", "\u{feff}"]

fn typed(signs: [Sign], seed: u16) -> Text {
  var rng = random.new(seed)
  var name = ""
  for sign in signs {
    spellings = sign.spellings()
    name += spellings[rng.below(spellings.size)] + invisibles[rng.below(invisibles.size)]
  }

  name
}

fn as_read(signs: [Sign]) -> List<Text> {
  signs.map(sign => sign.spellings()[0]).join("").words().list().map(word => Text(word))
}

// The ways in which a name gets into a show.
type Route = form | sheet | correction

fn Route.enter(self, edit show: Show, name: Str) {
  entry = quilt(show.next_number(), beds, name)
  match self {
    :form => show.add_entry(entry)
    :sheet => show = with_entries_from(
      copy show,
      "Title,Maker,Class\n{entry.title},\"{name.replace(`"`, `""`)}\",Beds",
    )
    :correction => {
      show.add_entry(quilt(entry.number, beds))
      Correction.describe(entry.number, entry.details()).apply(edit show, entry.number)
    }
  }
}

test "two names are one maker just when they read the same, however they get in" (
  signs: Signs,
  other: Signs,
  seeds: (u16, u16, u16),
) {
  var show = show_of([])
  route = each(Route.form, Route.sheet, Route.correction)
  route.enter(edit show, "Ann " + typed(signs, seeds.0))
  route.enter(edit show, "Ann " + typed(signs, seeds.1))
  expect show.makers().size == 1
  route.enter(edit show, "Ann " + typed(other, seeds.2))
  expect show.makers().size == if as_read(other) == as_read(signs) { 1 } else { 2 }
}

test "a maker's name can still be corrected, in its capitals or if it's her only entry" {
  var show =
    show_of([quilt(1, beds, "o'brien"), quilt(2, beds, "o'brien"), quilt(3, beds, "d'arcy")])
  for (number, name) in [(1, "O'Brien"), (3, "D’Arcy")] {
    Correction.describe(number, quilt(number, beds, name).details()).apply(edit show, number)
    expect show.entries[number].maker.name == name
  }
}
