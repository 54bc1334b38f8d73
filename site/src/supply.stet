// Where a date's offers go.
import fields
import extra/data_table
import ../../src/board { Supply }
import ./kind_icons { KindIcon }

data SupplyRow { supply: Supply }

SupplyRow is fields.Fields

pub view SupplyTable(supplies: [Supply]) {
  live columns = [
    data_table.column("supply.kind", "Kind", sortable: false),
    data_table.column("supply.committed", "Committed", sortable: false),
    data_table.column("supply.in_ready_crews", "Ready", sortable: false),
    data_table.column("supply.idle", "Idle", sortable: false),
  ]
  live table = data_table.table(
    supplies.map(supply => SupplyRow { supply }),
    row => row.supply.kind.name,
    @columns,
  )

  <data_table.Table
    table={@table}
    label="What towns have offered"
    empty="Nothing is offered for this date."
    cards={false}
    class="supply"
  >
    view cell(row, field) {
      if field == "supply.kind" {
        <span class="kind"><KindIcon kind={row.supply.kind}/>{row.supply.kind.heading()}</span>
      } else {
        count = @table.cell_text(row, field)
        if count == "0" { <span class="muted">"0"</span> } else { <strong>{count}</strong> }
      }
    }
  </data_table.Table>
}
