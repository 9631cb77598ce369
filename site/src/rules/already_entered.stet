// Which of a sheet's rows are in the show already, and how they differ from their entries.
import ./entries { Entry, EntryNumber }
import ./makers { lookalike_key, tidy }
import ./schedules { Schedule }
import ./spreadsheets { Row }

// A row that's already entered, and its entry's number. The row's class and conditions are given
// only where they differ from that entry's, and only if it agrees with no other that it matches.
pub data LeftOut {
  key row: Int,
  number: EntryNumber,
  class: Text? = none,
  conditions: List<Text>? = none,
}

pub fn LeftOut.differs(self) -> Bool { @class is not none or @conditions is not none }

// An entry, with its names in the form in which an import compares them.
pub type Entered {
  pub readonly number: EntryNumber,
  title: Text,
  maker: Text,
  class: Text,
  conditions: Set<Text>,
}

pub fn Entered.new(entry: Entry, schedule: Schedule) -> Entered {
  Entered {
    number: entry.number,
    title: lookalike_key(entry.title),
    maker: lookalike_key(entry.maker.name),
    class: lookalike_key(schedule.class_name(entry.class)),
    conditions: keys_of(schedule.condition_names(entry.conditions)),
  }
}

fn keys_of(names: [Text]) -> Set<Text> { Set.of(names.map(name => lookalike_key(name))) }

// The entries that have the row's title and maker, and its number if it gives one.
pub fn matches_in(row: Row, entered: [Entered]) -> List<Entered> {
  (title, maker) = (lookalike_key(row.cell(:title)), lookalike_key(row.cell(:maker)))
  typed = row.cell(:number)
  entered.filter(one => {
    one.title == title and one.maker == maker and (typed.is_empty() or typed.to_int() == one.number)
  })
}

// `listed` has the numbers under which earlier rows were left out.
pub fn left_out_as(
  row: Row,
  matches: [Entered],
  listed: Set<EntryNumber>,
  schedule: Schedule,
) -> LeftOut {
  claim any one in matches { one.number == result.number }

  (class, conditions) = (row.cell(:class), row.conditions(schedule).map(name => tidy(name)))
  class_key = lookalike_key(class)
  condition_keys = if row.has(:conditions) { some(keys_of(conditions)) } else { none }
  agreeing = matches.filter(one => one.class == class_key and one.agrees_with(condition_keys))

  // A maker may have several quilts with one title, so each row names another while it can.
  named = first_unlisted(agreeing, listed)
    else first_unlisted(matches, listed)
    else agreeing.first()
    else matches[0]
  if not agreeing.is_empty() { return LeftOut { row: row.number, number: named.number } }

  LeftOut {
    row: row.number,
    number: named.number,
    class: if named.class == class_key { none } else { class },
    conditions: if named.agrees_with(condition_keys) { none } else { conditions },
  }
}

// A sheet with no Conditions column says nothing of them, so it agrees with any.
fn Entered.agrees_with(self, conditions: Set<Text>?) -> Bool {
  conditions is none or conditions == @conditions
}

fn first_unlisted(entered: [Entered], listed: Set<EntryNumber>) -> Entered? {
  entered.first_where(one => not listed.has(one.number))
}
