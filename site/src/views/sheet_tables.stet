// The tables on the field sheets.
import extra/data_table { Column, Width }
import ../rules/cutting { old_trees }
import ../rules/ground { in_meters }
import ../rules/order { OrderLine }
import ../rules/staking { StakeLine }
import ../state/open_plan
import ./marks { SpeciesIcon, SpeciesName }

// A sheet's rows are in the order that the work is done in, so they can't be sorted.
fn column(field: Str, label: Str, width: Width? = none, has_data: Bool = true) -> Column {
  data_table.column(
    field,
    label,
    sortable: false,
    width: width,
    cell_class: "wrap",
    has_data: has_data,
  )
}

// `counted` heads the column of counts.
pub view LineTable(lines: List<StakeLine>, label: Str, counted: Str, tags_width: Width? = none) {
  live columns = [
    column("south", "From north", width: 84),
    column("species", "Plant", width: 112),
    column("marks", "From the west edge", has_data: false),
    column("tags", "Tags", width: tags_width, has_data: false),
    column("count", counted, width: 60),
  ]
  live table = data_table.table(lines, line => line.tags(), @columns, is_paged: false)

  <data_table.Table
    table={@table}
    label={label}
    empty="Nothing is planted yet."
    cards={false}
    class="compact lines"
  >
    view cell(line, field) {
      match field {
        "south" => "{in_meters(line.south)}"
        "species" => <SpeciesName species={line.species}/>
        "marks" => "{line.marks()}"
        "tags" => "{line.tags()}"
        else => "{line.count.with_commas()}"
      }
    }
  </data_table.Table>
}

pub view OldTreeTable() {
  live rows = old_trees(open_plan.plot, open_plan.tags)
  live columns = [
    column("tag", "Tag", width: 84),
    column("label", "Tree", has_data: false),
    column("place", "Place", width: 190, has_data: false),
    column("width", "Width today", width: 100, has_data: false),
  ]
  live table = data_table.table(@rows, row => row.tag, @columns, is_paged: false)

  <data_table.Table table={@table} label="Already standing" cards={false} class="compact">
    view cell(row, field) {
      tree = row.tree
      match field {
        "tag" => "{row.tag}"
        "label" => <span class="with-mark">
          <SpeciesIcon species={tree.species}/>{tree.label()}
        </span>
        "place" => "{tree.spot.directions()}"
        else => if tree.today is some(today) { "{in_meters(today.width.units)}" }
      }
    }
  </data_table.Table>
}

pub view OrderTable(lines: List<OrderLine>) {
  live columns = [
    column("species", "Plant"),
    column("staked", "Stakes"),
    column("spares", "Spares"),
    column("total", "To order"),
  ]
  live table = data_table.table(lines, line => line.species.name, @columns)

  <data_table.Table
    table={@table}
    label="Order"
    empty="There's nothing to order yet."
    cards={false}
    class="compact"
  >
    view cell(line, field) {
      match field {
        "species" => {
          <SpeciesName species={line.species}/>
          <small class="muted">" {line.species.sold_as}"</small>
        }
        "staked" => "{line.staked.with_commas()}"
        "spares" => "{line.spares.with_commas()}"
        else => <strong>{line.total.with_commas()}</strong>
      }
    }
  </data_table.Table>
}
