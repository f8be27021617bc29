// Batches in a table, to search, filter and sort.
import fields
import time
import extra/data_table { DataTable, FilterOption, column }
import ../../share/days
import ../../share/stays { Phase }
import ../../src/batches { ListedBatch }
import ./batch_parts { PhaseBadge }

data BatchRow {
  id: Text,
  batch: Text,
  farm: Text,
  wheels: Int,
  arrival: time.Date,
  ready: time.Date,
  phase: Phase,
}

BatchRow is fields.Fields

fn row_for(listed: ListedBatch) -> BatchRow {
  BatchRow {
    id: listed.id,
    batch: listed.stay.title(listed.number),
    farm: listed.farm,
    wheels: listed.stay.wheels,
    arrival: days.to_date(listed.stay.arrival),
    ready: days.to_date(listed.stay.ready()),
    phase: listed.phase,
  }
}

pub view BatchTable(listed: List<ListedBatch>, shows_farms: Bool) {
  live phases = Phase.all.map(phase => FilterOption { value: phase.name, label: phase.title })
  live columns = [
    column("batch", "Batch"),
    column("farm", "Farm", filter: shows_farms, hidden: not shows_farms),
    column("phase", "Status", options: @phases, cell_class: "card-top"),
    column("wheels", "Wheels"),
    column("arrival", "Arrival"),
    column("ready", "Ready"),
  ]
  live table =
    data_table.table(listed.map(row_for), row => row.id, @columns, default_sort: "phase,ready")

  <DataTable table={@table} label="Batches" empty="No batch has been booked yet.">
    view cell(row, field) {
      match field {
        "batch" => <a class="row-link" href="/batches/{row.id}">{row.batch}</a>
        "phase" => <PhaseBadge phase={row.phase}/>
        "arrival" => "{days.medium(days.of(row.arrival))}"
        "ready" => "{days.medium(days.of(row.ready))}"
        else => "{@table.cell_text(row, field)}"
      }
    }
  </DataTable>
}
