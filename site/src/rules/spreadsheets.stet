// Reads entries from a guild's spreadsheet, whether it's pasted or saved as CSV.
import csv
import ../art/looks { Block, Fabrics, Look, look_for }
import ./entries { Entry, EntryNumber }
import ./makers { Maker, lookalike_key, tidy }
import ./refusals { Refusal }
import ./shows { Show, only_adds }

// Returns the show with the sheet's entries added, and any classes and conditions that are new.
pub fn with_entries_from(take show: Show, sheet: Str) -> Show {
  claim if succeeds { only_adds(old show, result) }

  separator = csv.guess_separator(sheet)
  rows = csv.rows(csv.repair(sheet, separator), separator) catch error {
    fail Refusal.bad_sheet("The quotation marks on line {error.line} don't match up.")
  }

  headings = (rows.first() else []).map(heading => lookalike_key(heading))
  if not ["title", "maker", "class"].all(needed => headings.has(needed)) {
    fail Refusal.bad_sheet("The first row has to name the columns Title, Maker and Class.")
  }

  for index in 1..rows.size {
    invariant only_adds(old show, show)

    if rows[index].all(cell => cell.is_blank()) { continue }
    add_row(edit show, Row { headings, cells: rows[index], number: index + 1 })
  }

  show
}

type Row { headings: [Text], cells: [Text], number: Int }

fn Row.cell(self, heading: Str) -> Text {
  column = @headings.find_where(other => other == heading) else return ""
  tidy(@cells.get(column) else "")
}

fn Row.required(self, heading: Str) -> Text {
  cell = @cell(heading)
  if cell.is_empty() { fail @bad("The {heading} is missing.") }
  cell
}

fn Row.bad(self, problem: Str) -> Refusal { Refusal.bad_sheet("Row {@number}: {problem}") }

fn add_row(edit show: Show, row: Row) {
  claim if succeeds { only_adds(old show, show) }

  if row.cells.size > row.headings.size {
    fail row.bad(
      "There are more cells than columns. Put quotation marks round a cell that has a comma."
    )
  }

  typed = row.cell("number")
  number = EntryNumber.of(if typed.is_empty() { show.next_number() } else { typed.to_int() else 0 })
    else fail row.bad("The number has to be from 1 to 999999.")

  var schedule = copy show.schedule
  conditions = row.cell("conditions").replace(",", ";")
  entry = Entry {
    number,
    title: row.required("title"),
    maker: Maker(row.required("maker")),
    class: schedule.class_named(row.required("class")),
    conditions: conditions.split(';')
      .list()
      .filter(name => not name.is_blank())
      .map(name => schedule.condition_named(name)),
    look: look_in(row, look_for(number)),
  }

  {
    show.set_schedule(schedule)
    show.add_entry(entry)
  } catch refusal {
    fail row.bad(refusal.sentence())
  }
}

fn look_in(row: Row, usual: Look) -> Look {
  Look {
    block: Block.all.first_where(
      block => lookalike_key(block.label) == lookalike_key(row.cell("block"))
    ) else usual.block,
    fabrics: Fabrics.all.first_where(
      set => lookalike_key(set.label) == lookalike_key(row.cell("fabrics"))
    ) else usual.fabrics,
  }
}
