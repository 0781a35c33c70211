// Both lists as tables to search, sort and choose from.
import extra/data_table { Column, DataTable, Query }
import widgets/tabs
import ./ledger_rows { Entry, entries }
import ./project { Side }
import ./selection
import ./study { Study }
import ./words

fn columns_for(side: Side) -> List<Column> {
  line = data_table.column("line", "Line")
  recorded = data_table.column("recorded", "Recorded")
  strength = data_table.column("strength", "Strength")
  pairing = data_table.column("pairing", "Partner", filter: true)
  if side == :neighbor { return [line, recorded, strength, pairing] }
  [
    line,
    recorded,
    data_table.column("corrected", "Corrected"),
    data_table.column("uncertainty", "Uncertainty", searchable: false),
    data_table.column("error", "Clock error", searchable: false),
    strength,
    pairing,
    data_table.column("status", "Status", filter: true, also_shows: ["note"]),
  ]
}

pub view Ledger(study: Study) {
  var side = Side.station

  <section class="panel ledger" aria-label="Every tremor">
    <tabs.Tabs
      id="ledger"
      aria-label="Lists"
      items={Side.all}
      selected={@side}
      on.select={@side = value}
    >
      view label(tab) {
        if tab == :station { "Corrected times" } else { "The neighbor's times" }
      }
    </tabs.Tabs>
    <tabs.Panel id="ledger"><Entries key={@side} study={study} side={@side}/></tabs.Panel>
  </section>
}

view Entries(study: Study, side: Side) {
  var query = Query { page_size: 10 }
  live rows = entries(study, side)
  live table =
    data_table.table(@rows, row => "{row.at}", columns_for(side), @query, on.query: @query = value)

  <DataTable table={@table} label="Tremors at the {side.name}" cards={false}>
    view cell(row, field) {
      match field {
        "recorded" => <Chooser side={side} row={row}/>
        "uncertainty" => if row.uncertainty is some(ms) { {words.give_or_take(ms)} }
        "error" => if row.error is some(ms) { {words.signed(F64(ms))} }
        "status" => <span class.unsure={row.status != "Verified"}>
          {row.status} if row.note != "" { ": {row.note}" }
        </span>
        else => "{@table.cell_text(row, field)}"
      }
    }
  </DataTable>
}

view Chooser(side: Side, row: Entry) {
  <button
    class="link"
    aria-current={selection.chosen(side) == row.at}
    on.click={
      selection.pick_and_show(side, row.at)
      Window.scroll_into_view("close-up")
    }
  >
    {row.recorded}
  </button>
}
