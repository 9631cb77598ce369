// Makers whose names are so alike that they may be one person. They're only ever warned of.
import text_search
import unicode
import ./entries { EntryNumber }
import ./makers { Maker, lookalike_key }
import ./shows { Show }

pub data Entrant { maker: Maker, numbers: List<EntryNumber> }

// Two or more makers whose names have these words.
pub data NearGroup { key words: Text, entrants: List<Entrant> }

// The groups, and the makers in each, are in the order of their lowest numbers.
pub fn near_groups(show: Show) -> List<NearGroup> {
  var entrants = Map<Text, Entrant>()
  for number in show.entries.keys().sorted() {
    maker = show.entries[number].maker
    entrants.get_or_insert(maker.identity, Entrant { maker, numbers: [] }).numbers.push(number)
  }

  var groups = Map<Text, NearGroup>()
  for _, entrant in entrants {
    words = sorted_words(entrant.maker.name)
    groups.get_or_insert(words, NearGroup { words, entrants: [] }).entrants.push(entrant)
  }

  groups.values().filter(group => group.entrants.size > 1)
}

// The groups that have a maker whom the earlier show doesn't.
pub fn near_groups_since(earlier: Show, show: Show) -> List<NearGroup> {
  known = Set.of(earlier.entries.map((_, entry) => entry.maker.identity))
  near_groups(show).filter(group => group.entrants.any(one => not known.has(one.maker.identity)))
}

// A comma divides words even with no space after it, and "J.R." is the same word as "JR".
fn sorted_words(name: Str) -> Text {
  plain = text_search.fold(lookalike_key(name)).replace(",", " ").replace(".", "")
  unicode.words(plain).sorted().join(" ")
}
