// Adds a sheet's rows to a show as entries, apart from those that are already entered.
import ../art/looks { Block, Fabrics, Look, look_for }
import ./already_entered { Entered, LeftOut, left_out_as, matches_in }
import ./entries { Entry, EntryNumber }
import ./makers { Maker, lookalike_key }
import ./shows { Show, only_adds }
import ./spreadsheets { Row, rows_in, unread_columns }

// `show` has the sheet's entries added, and any classes and conditions that are new.
pub data Import { show: Show, left_out: List<LeftOut>, unread_columns: List<Text> }

pub fn import_sheet(take show: Show, sheet: Str) -> Import {
  claim if succeeds { only_adds(old show, result.show) }

  // Each row becomes one entry, or is listed as left out under a number that was in the show.
  claim if succeeds {
    result.show.entries.size + result.left_out.size == (old show).entries.size + rows_in(sheet).size
      and every left in result.left_out { (old show).entries.has(left.number) }
  }

  rows = rows_in(sheet)
  highest_given =
    rows.filter_map(row => EntryNumber.of(try row.cell(:number).to_int())).max() else 0

  // Rows are matched only with what was in the show before, and not with each other.
  entered = show.entries.map((_, entry) => Entered(entry, show.schedule))
  var left_out = List<LeftOut>(), listed = Set<EntryNumber>()
  for row in rows {
    matches = matches_in(row, entered)
    if matches.is_empty() {
      add_row(edit show, row, max(show.next_number(), highest_given + 1))
    } else {
      left = left_out_as(row, matches, listed, show.schedule)
      prove (old show).entries.has(left.number)
      listed.add(left.number)
      left_out.push(left)
    }
  }

  Import { show, left_out, unread_columns: unread_columns(rows) }
}

pub fn with_entries_from(take show: Show, sheet: Str) -> Show {
  claim if succeeds { only_adds(old show, result) }

  import_sheet(show, sheet).show
}

fn add_row(edit show: Show, row: Row, free_number: Int) {
  claim if succeeds {
    only_adds(old show, show) and show.entries.size == (old show).entries.size + 1
  }

  typed = row.cell(:number)
  number = EntryNumber.of(if typed.is_empty() { free_number } else { typed.to_int() else 0 })
    else fail row.bad("The number has to be from 1 to 999999.")

  var schedule = copy show.schedule
  conditions = row.conditions(schedule)
  entry = Entry {
    number,
    title: row.required(:title),
    maker: Maker(row.required(:maker)),
    class: schedule.class_named(row.required(:class)),
    conditions: conditions.map(name => schedule.condition_named(name)),
    look: look_in(row, look_for(number)),
  }

  {
    show.set_schedule(schedule)
    show.add_entry(entry)
  } catch refusal {
    fail row.bad(refusal.sentence())
  }
}

fn look_in(row: Row, usual: Look) -> Look {
  (block, fabrics) = (lookalike_key(row.cell(:block)), lookalike_key(row.cell(:fabrics)))
  Look {
    block: Block.all.first_where(one => lookalike_key(one.label) == block) else usual.block,
    fabrics: Fabrics.all.first_where(set => lookalike_key(set.label) == fabrics) else usual.fabrics,
  }
}
