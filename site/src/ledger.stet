// Both lists as tables to search, sort and choose from.
import extra/data_table { Column, DataTable, Query }
import widgets/tabs
import ./ledger_rows { Entry, entries }
import ./project { Side }
import ./selection
import ./study { Study }
import ./words

fn columns_for(side: Side) -> List<Column> {
  line = data_table.column("line", "Line")
  recorded = data_table.column("recorded", "Recorded", cell_class: "folds")
  strength = data_table.column("strength", "Strength", cell_class: "breaks")
  pairing = data_table.column("pairing", "Partner", filter: true)
  if side == :neighbor { return [line, recorded, strength, pairing] }
  [
    line,
    recorded,
    data_table.column("corrected", "Corrected", cell_class: "folds"),
    data_table.column("uncertainty", "Uncertainty", searchable: false),
    data_table.column("error", "Clock error", searchable: false),
    strength,
    pairing,
    data_table.column("status", "Status", filter: true, cell_class: "folds", also_shows: ["note"]),
  ]
}

pub view Ledger(study: Study) {
  var side = Side.station

  <section class="panel ledger" aria-label="Every tremor">
    <tabs.Tabs
      id="ledger"
      aria-label="Lists"
      items={Side.all}
      selected={@side}
      on.select={@side = value}
    >
      view label(tab) {
        if tab == :station { "Corrected times" } else { "The neighbor's times" }
      }
    </tabs.Tabs>
    <tabs.Panel id="ledger"><Entries key={@side} study={study} side={@side}/></tabs.Panel>
  </section>
}

view Entries(study: Study, side: Side) {
  var query = Query { page_size: 10 }
  live rows = entries(study, side)
  live table =
    data_table.table(@rows, row => "{row.at}", columns_for(side), @query, on.query: @query = value)

  <DataTable table={@table} label="Tremors at the {side.name}" cards={false}>
    view cell(row, field) {
      match field {
        "recorded" => <Chooser side={side} row={row}/>
        "corrected" => <DateAndTime text={row.corrected}/>
        "uncertainty" => if row.uncertainty is some(ms) { {words.give_or_take(ms)} }
        "error" => if row.error is some(ms) { {words.signed(F64(ms))} }
        "status" => <span class.unsure={row.status != "Verified"}>
          {row.status} if row.note != "" { ": " <span class="reason">{row.note}</span> }
        </span>
        else => "{@table.cell_text(row, field)}"
      }
    }
  </DataTable>
}

view Chooser(side: Side, row: Entry) {
  <button
    class="link"
    aria-current={selection.chosen(side) == row.at}
    on.click={
      selection.pick_and_show(side, row.at)
      Window.scroll_into_view("close-up")
    }
  >
    <DateAndTime text={row.recorded}/>
  </button>
}

// Where the table is tight, the time goes below its date. A browser would break at a hyphen too.
view DateAndTime(text: Str) {
  (date, time) = text.cut(' ')

  <span class="date">{date}</span> if time is some(of_day) { " {of_day}" }
}
