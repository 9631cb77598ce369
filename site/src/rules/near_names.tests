import ./fixtures { beds, quilt, show_of }

fn show_by(names: [Str]) -> Show {
  show_of(List.filled_by(names.size, at => quilt(at + 1, beds, names[at])))
}

fn numbers_in(groups: [NearGroup]) -> List<List<List<EntryNumber>>> {
  groups.map(group => group.entrants.map(entrant => entrant.numbers))
}

fn are_near(one: Str, other: Str) -> Bool { not near_groups(show_by([one, other])).is_empty() }

test are_near {
  "Inés Ortega", "ORTEGA,INES"         => true
  "J.R. Lee", "Lee, JR"                => true
  "Søren Nguyễn", "Soren Nguyen"       => true
  "Mary O’Brien", "Mary O'Brien"       => true
  "Ann Lee", "ann  lee"                => false
  "Ann Lee", "Anne Lee"                => false
  "Ann Lee", "Ann Lee Lee"             => false
  "Ann Lee", "Nan Eel"                 => false
  "Eva Müller", "Eva Mueller"          => false
  "Ann Lee", "A. Lee"                  => false
  "Keiko Mori-Lund", "Keiko Mori Lund" => false
  "J.R. Lee", "J. R. Lee"              => false
  "Ann Lee", "Inés Ortega & Ann Lee"   => false
}

test "a group is new if it gains a name, and not if a name in it gains an entry" {
  earlier = show_by(["Ann Lee", "Lee, Ann", "Bo Ray"])
  later = show_by(["Ann Lee", "Lee, Ann", "Bo Ray", "ANN LEE", "Ray, Bo", "Cy Fox", "Fox Cy"])
  expect numbers_in(near_groups(later)) == [[[1, 4], [2]], [[3], [5]], [[6], [7]]]
  expect numbers_in(near_groups_since(earlier, later)) == [[[3], [5]], [[6], [7]]]
}

// `word` is the same for spellings that differ only in capitals, accents and full stops.
table Spelling | text: Str     | word: Int {
  ines         | "Ines"        | 1
  accented     | "INÉS"        | 1
  combining    | "Ine\u{301}s" | 1
  initial      | "B"           | 2
  stopped      | "b."          | 2
  ortega       | "Ortega"      | 3
}

table Gap | text: Str {
  space   | " "
  comma   | ", "
  tight   | ","
}

type Spellings = List<Spelling> where 1 <= it.size <= 3
type Names = List<(Spellings, Gap)> where it.size <= 8

test "an entry is listed just if another maker's name has the same words" (names: Names) {
  typed = names.map(((spellings, gap)) => spellings.map(one => one.text).join(gap.text))
  words = names.map(((spellings, _)) => spellings.map(one => one.word).sorted())
  show = show_of(List.filled_by(typed.size, at => quilt(at + 1, beds, typed[at])))
  groups = near_groups(show)
  for number, entry in show.entries {
    alike = show.entries.values().filter(other => words[other.number - 1] == words[number - 1])
    own = alike.filter(other => other.maker.identity == entry.maker.identity)
    listed = numbers_in(groups).filter(group => group.any(numbers => numbers.has(number)))
    expect listed.size == Int(own.size < alike.size)
    for group in listed {
      expect group.has(own.map(other => other.number))
      expect group.flat_map(numbers => numbers).sorted() == alike.map(other => other.number)
    }
  }
}
