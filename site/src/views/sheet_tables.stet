// The tables on the field sheets.
import fields
import extra/data_table { Column, Width }
import ../rules/ground { in_meters }
import ../rules/order { OrderLine }
import ../rules/staking { in_tag_order, stake_lines }
import ../state/document
import ./marks { SpeciesName }

// A sheet's rows are in the order that the work is done in, so they can't be sorted.
fn column(field: Str, label: Str, width: Width? = none, has_data: Bool = true) -> Column {
  data_table.column(
    field,
    label,
    sortable: false,
    width: width,
    cell_class: "wrap",
    has_data: has_data,
  )
}

pub view StakeTable() {
  live lines = stake_lines(document.plot)
  live columns = [
    column("south", "From north", width: 84),
    column("species", "Plant", width: 112),
    column("marks", "From the west edge", has_data: false),
    column("tags", "Tags", width: 96, has_data: false),
    column("count", "Stakes", width: 60),
  ]
  live table = data_table.table(@lines, line => line.tags(), @columns, is_paged: false)

  <data_table.Table
    table={@table}
    label="Stakes"
    empty="Nothing is planted yet."
    cards={false}
    class="compact"
  >
    view cell(line, field) {
      match field {
        "south" => "{in_meters(line.south)}"
        "species" => <SpeciesName species={line.species}/>
        "marks" => "{line.marks()}"
        "tags" => "{line.tags()}"
        else => "{@table.cell_text(line, field)}"
      }
    }
  </data_table.Table>
}

pub view OrderTable(lines: List<OrderLine>) {
  live columns = [
    column("species", "Plant"),
    column("staked", "Stakes"),
    column("spares", "Spares"),
    column("total", "To order"),
  ]
  live table = data_table.table(lines, line => line.species.name, @columns)

  <data_table.Table
    table={@table}
    label="Order"
    empty="There's nothing to order yet."
    cards={false}
    class="compact"
  >
    view cell(line, field) {
      match field {
        "species" => {
          <SpeciesName species={line.species}/>
          <small class="muted">" {line.species.sold_as}"</small>
        }
        "total" => <strong>{line.total.with_commas()}</strong>
        else => "{@table.cell_text(line, field)}"
      }
    }
  </data_table.Table>
}

data Visit { year: Text, tags: Text, removed: Int, standing: Int }
Visit is fields.Fields

fn visits() -> List<Visit> {
  var found = List<Visit>()
  for i, season in document.seasons {
    if season.removed.is_empty() { continue }
    found.push(Visit {
      year: "Year {i + 1}",
      tags: in_tag_order(season.removed).map(tree => document.tag_of(tree)).join(", "),
      removed: season.removed.size,
      standing: season.standing.size,
    })
  }

  found
}

pub view RemovalTable() {
  live rows = visits()
  live columns = [
    column("year", "When", width: 72),
    column("tags", "Trees to remove"),
    column("removed", "Removed", width: 76),
    column("standing", "Left standing", width: 100),
  ]
  live table = data_table.table(@rows, visit => visit.year, @columns)

  <data_table.Table
    table={@table}
    label="Removals"
    empty="No removals are proposed."
    cards={false}
    class="compact"
  />
}
