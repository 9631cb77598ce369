import fields
import icons { Icon }
import extra/data_table { DataTable }
import ../art/patchwork { Patchwork }
import ../art/rosette { Rosette }
import ../desk
import ../frame { Frame }
import ../parts/entry_form { AddEntries }
import ../parts/entry_menu { EntryDialogs, EntryMenu, Request }
import ../parts/import_dialog { ImportDialog }
import ../parts/near_warning { NearWarning }
import ../rules/cards { ribbons_of }
import ../rules/entries { Entry, EntryNumber }
import ../rules/near_names { near_groups }

// An entry as the words that the table sorts and searches.
data Row {
  number: EntryNumber,
  title: Text,
  conditions: Text,
  maker: Text,
  class: Text,
  status: Text,
  ribbons: Text,
}

pub Row is fields.Fields

fn row_for(entry: Entry) -> Row {
  Row {
    number: entry.number,
    title: entry.title,
    conditions: desk.schedule.condition_names(entry.conditions).join(" · "),
    maker: entry.maker.name,
    class: desk.schedule.class_name(entry.class),
    status: entry.status(),
    ribbons: ribbons_of(desk.show, entry.number)
      .map(ribbon => desk.schedule.short_name(ribbon))
      .join(", "),
  }
}

view EntryList() at "/entries" in Frame {
  var is_adding = false
  var is_importing = false
  var request: Request? = none
  live columns = [
    data_table.column("number", "No."),
    data_table.column("title", "Quilt", cell_class: "wrap", also_shows: ["conditions"]),
    data_table.column("maker", "Made by"),
    data_table.column("class", "Class", filter: true),
    data_table.column("status", "Status", filter: true),
    data_table.column("ribbons", "Ribbons", cell_class: "wrap"),
    data_table.actions_column("Changes"),
  ]
  live rows = desk.show.entries.map((_, entry) => row_for(entry))
  live near_names = near_groups(desk.show)
  live table = data_table.table(@rows, row => "{row.number}", @columns, default_sort: "number")

  <title>"Entries · {desk.show.name()}"</title>
  <main class="flow">
    <header>
      <hgroup>
        <h1>"Entries"</h1>
        <p>
          "{@rows.size.with_noun("quilt", "quilts")} from {desk.show.makers().size.with_noun("maker", "makers")}"
        </p>
      </hgroup>
      <div class="row">
        <button on.click={@is_importing = true}><Icon name={icons.sheet}/>"Import"</button>
        <button
          class="primary"
          disabled={desk.schedule.classes.is_empty()}
          on.click={@is_adding = true}
        >
          <Icon name={icons.plus}/>"Add entries"
        </button>
      </div>
    </header>
    if desk.schedule.classes.is_empty() {
      <p class="alert">
        "Add a class under Setup first, or import a sheet that names the classes."
      </p>
    }
    <NearWarning groups={@near_names}/>
    <DataTable table={@table} label="Quilts" empty="No quilts have been entered yet.">
      view cell(row, field) {
        entry = desk.show.entries.get(row.number) else return
        match field {
          "number" => "{row.number}"
          "title" => <QuiltCell entry={entry} conditions={row.conditions}/>
          "status" => <span
            class="badge"
            class.success={entry.is_in_the_running()}
            class.danger={entry.is_disqualified()}
          >
            {row.status}
          </span>
          "ribbons" => <RibbonsCell row={row}/>
          "actions" => <EntryMenu class="ghost icon" entry={entry} request={edit @request}>
            <Icon name={icons.ellipsis_vertical}/>
          </EntryMenu>
          else => "{@table.cell_text(row, field)}"
        }
      }
    </DataTable>
    if @is_adding { <AddEntries on.close={@is_adding = false}/> }
    if @is_importing { <ImportDialog on.close={@is_importing = false}/> }
    <EntryDialogs request={edit @request}/>
  </main>
}

view QuiltCell(entry: Entry, conditions: Str) {
  <div class="pictured">
    <Patchwork look={entry.look} across={2}/>
    <div><b class="title">{entry.title}</b><small class="muted">{conditions}</small></div>
  </div>
}

view RibbonsCell(row: Row) {
  <div class="pictured">
    for ribbon in ribbons_of(desk.show, row.number) key ribbon { <Rosette ribbon={ribbon}/> }
    <span class="won">{row.ribbons}</span>
  </div>
}
