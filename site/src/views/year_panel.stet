// How the year on show stands: the cocoa's shade, the trees to remove or harvest, and those that
// are left.
import extra/data_table { column }
import ../rules/plant { Plant }
import ../rules/species { Species }
import ../rules/tags { tagged }
import ../rules/tally { average, census, count_with }
import ../rules/targets { Verdict }
import ../state/editor
import ../state/open_plan
import ../state/shown_year
import ./early_cuts { EarlyCuts }
import ./legend { Legend }
import ./marks { SpeciesName, VerdictIcon }

pub view YearPanel() {
  (stage, target) = (open_plan.plan.targets.stage_in(shown_year.year), shown_year.target)

  <hgroup>
    <h2>"Year {shown_year.year}"</h2>
    <p id="aim">"{stage.label}: aim for {target.minimum}–{target.maximum}% shade."</p>
  </hgroup>
  if average(shown_year.season.shade) is some(mean) {
    <CocoaShade mean={mean}/>
    <Removals/>
  } else {
    <p class="alert">"There's no cocoa yet. Choose Cocoa, then drag a row or fill the plot."</p>
  }
  if not shown_year.season.harvested.is_empty() { <Harvest/> }
  <TreeCount/>
}

view CocoaShade(mean: Int) {
  <section>
    <ul class="verdicts">
      for verdict in Verdict.all {
        <li>
          <strong>
            <VerdictIcon verdict={verdict}/>
            "{count_with(verdict, shown_year.season.shade, shown_year.target).with_commas()}"
          </strong>
          <small>{verdict.label}</small>
        </li>
      }
    </ul>
    <p class="muted" id="average">
      "{open_plan.cocoa.size.with_noun("cocoa tree")}, averaging {mean}% after removals."
    </p>
  </section>
}

view Removals() {
  season = shown_year.season
  before = count_with(:too_much, season.shade_before, shown_year.target)
  after = count_with(:too_much, season.shade, shown_year.target)

  <section>
    <h3>"Proposed removals"</h3>
    <p id="proposal">{proposal(season.removed.size, before, after)}</p>
    <Tags trees={season.removed}/>
    if shown_year.year == 1 { <EarlyCuts/> }
    <Legend/>
  </section>
}

view Harvest() {
  trees = shown_year.season.harvested

  <section id="harvest">
    <h3>"Harvest"</h3>
    <p>"Fell {trees.size.with_noun("tree")} at the start of the year."</p>
    <Tags trees={trees}/>
  </section>
}

view Tags(trees: List<Plant>) {
  <div class="tags">
    for cut in tagged(trees, open_plan.tags) key cut.tree.spot {
      <button class="plain tag" on.click={editor.select(cut.tree.spot)}>{cut.tag}</button>
    }
  </div>
}

// `before` and `after` count the cocoa trees that have too much shade.
fn proposal(removals: Int, before: Int, after: Int) -> Text {
  if before == 0 { return "None. No cocoa has too much shade." }
  if removals == 0 {
    return "None. The trees that give too much shade are kept, timber or Other trees, or are still needed by some cocoa, now or later."
  }

  remove = "Remove {removals.with_noun("tree")}."
  if after == before {
    return "{remove} That eases the shade, though not yet enough."
  }

  "{remove} Cocoa with too much shade falls from {before.with_commas()} to {after.with_commas()}."
}

view TreeCount() {
  live at_first = open_plan.plot.shade_trees()
  live rows = Species.all
    .map(species => census(@at_first, open_plan.seasons, shown_year.year, species))
    .filter(row => row.old_trees + row.planted > 0)
  live columns = [
    column("species", "Tree", sortable: false),
    column("old_trees", "Old", sortable: false),
    column("planted", "Planted", sortable: false),
    column("felled", "Removed", sortable: false),
    column("standing", "Standing", sortable: false),
  ]
  live table = data_table.table(@rows, row => row.species.name, @columns)

  <section id="census">
    <h3>"Shade trees so far"</h3>
    <data_table.Table
      table={@table}
      label="Shade trees"
      empty="None are planted yet."
      cards={false}
      class="compact"
    >
      view cell(row, field) {
        match field {
          "species" => <SpeciesName species={row.species}/>
          "old_trees" => "{row.old_trees.with_commas()}"
          "planted" => "{row.planted.with_commas()}"
          "felled" => "{row.felled.with_commas()}"
          else => "{row.standing.with_commas()}"
        }
      }
    </data_table.Table>
  </section>
}
