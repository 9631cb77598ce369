// Which of a sheet's rows are in the show already, and how they differ from their entries.
import ./entries { Entry, EntryNumber }
import ./makers { lookalike_key, tidy }
import ./schedules { Schedule }
import ./spreadsheets { Row }

// A row that's already entered, and its entry's number. The row's class and conditions are given
// only where they differ from that entry's, and only if it agrees with no other that it matches.
pub data LeftOut {
  key row: Int,
  number: EntryNumber,
  class: Text? = none,
  conditions: List<Text>? = none,
}

pub fn LeftOut.differs(self) -> Bool { @class is not none or @conditions is not none }

// What a row and an entry have in common if they're the same quilt.
pub data Likeness { title: Text, maker: Text }

pub fn likeness(title: Str, maker: Str) -> Likeness {
  Likeness { title: lookalike_key(title), maker: lookalike_key(maker) }
}

// The entries that have the row's title and maker, and its number if it gives one.
pub fn matches_in(row: Row, entered: [(EntryNumber, Likeness)]) -> List<EntryNumber> {
  (own, typed) = (likeness(row.cell(:title), row.cell(:maker)), row.cell(:number))
  entered
    .filter(((number, other)) => other == own and (typed.is_empty() or typed.to_int() == number))
    .map(((number, _)) => number)
}

// A class and conditions, in the form in which an import compares names.
pub data Terms { class: Text, conditions: Set<Text> }

fn Terms.new(class: Str, conditions: [Text]) -> Terms {
  Terms {
    class: lookalike_key(class),
    conditions: Set.of(conditions.map(name => lookalike_key(name))),
  }
}

pub fn terms_of(entry: Entry, schedule: Schedule) -> Terms {
  Terms(schedule.class_name(entry.class), schedule.condition_names(entry.conditions))
}

pub fn left_out_as(
  row: Row,
  matches: [EntryNumber],
  listed: Set<EntryNumber>,
  terms: Map<EntryNumber, Terms>,
  schedule: Schedule,
) -> LeftOut {
  claim matches.has(result.number)

  class = row.cell(:class)
  conditions = row.conditions(schedule).map(name => tidy(name))
  own = Terms(class, conditions)
  has_conditions = row.has(:conditions)
  choices = matches.map(number => LeftOut {
    row: row.number,
    number,
    class: if own.class != terms[number].class { class } else { none },
    conditions: if has_conditions and own.conditions != terms[number].conditions {
      conditions
    } else {
      none
    },
  })

  // A maker may have several quilts with one title, so each row names another while it can.
  left =
    choices.min_by(one => (listed.has(one.number), one.differs())) else panic("the row has a match")
  if choices.all(one => one.differs()) {
    left
  } else {
    LeftOut { row: row.number, number: left.number }
  }
}
