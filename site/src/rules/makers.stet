// Makers are known by name, and the award limit mustn't depend on how a name was typed.
import unicode

// Two entries have the same maker if they have the same `identity`.
pub type Maker { pub readonly name: Text, pub readonly identity: Text }

pub fn Maker.new(typed: Str) -> Maker { Maker { name: tidy(typed), identity: name_key(typed) } }

// Only the name is saved, so a saved file can't give one name two identities.
pub Maker is StandIn {
  fn stand_in(self) -> Text { @name }

  fn from_stand_in(take name: Text) -> Maker? { Maker(name) }
}

// Leaves one space between words, and none around them.
pub fn tidy(typed: Str) -> Text {
  unicode.trim(typed).replace("\u{a0}", " ").words().list().join(" ")
}

// Names that differ only in capitals or spacing have the same key. A saved show is checked against
// the limit by this key, so a looser one could make it unreadable.
pub fn name_key(typed: Str) -> Text { unicode.name_key(tidy(typed)) }

// This key also ignores what's invisible, and the difference between characters that look alike.
pub fn lookalike_key(typed: Str) -> Text {
  var plain = ""
  for char in name_key(typed).chars {
    if not unicode.is_default_ignorable(char) { plain.push_char(straightened(char)) }
  }

  unicode.words(plain).join(" ")
}

// Tablets and word processors curl quotation marks and lengthen hyphens as they're typed.
fn straightened(char: Char) -> Char {
  match char {
    '‘' | '’' | 'ʼ' | '′' | '´' | '`' => '\''
    '“' | '”' | '\u{2033}' => '"'
    '\u{2010}'..='\u{2015}' | '\u{2212}' => '-'
    else => char
  }
}

expect Maker("  Inés   Ortega ").name == "Inés Ortega"
expect Maker("INÉS\u{a0}ortega").identity == Maker("Inés Ortega").identity
expect Maker("Ann Lee").identity != Maker("Anne Lee").identity
