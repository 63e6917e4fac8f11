// The tools for working on the map.
import icons { Icon }
import ../rules/species { Plantable, Role, plantable, shade_species }
import ../state/editor { Tool }
import ../state/open_plan
import ../state/planting
import ./fields { SpacingField }
import ./marks { SpeciesIcon }

table describe(role: Role) -> Str {
  :crop      => "The crop"
  :temporary => "Quick, temporary"
  :timber    => "Slow timber"
}

pub view Toolbox() {
  <section class="toolbox" aria-label="Tools">
    <div class="modes">
      <ToolButton tool={:select} label="Select">
        <Icon name={icons.mouse_pointer_2}/>"Select"
      </ToolButton>
      <ToolButton tool={:keep} label="Keep"><Icon name={icons.heart}/>"Keep"</ToolButton>
      <ToolButton tool={:erase} label="Erase"><Icon name={icons.eraser}/>"Erase"</ToolButton>
    </div>
    <h2>"Plant"</h2>
    <div class="species">
      for species in plantable {
        <ToolButton tool={:plant(species)} label="Plant {species.name}">
          <SpeciesIcon species={species}/>
          <span>{species.label}<small>{describe(species.role)}</small></span>
          <span class="count">"{count_planned(species).with_commas()}"</span>
        </ToolButton>
      }
    </div>
    if editor.tool is :plant(species) { <PlantingOptions key={species} species={species}/> }
    <h2>"Old trees"</h2>
    <ToolButton tool={:old_tree} label="Already standing">
      <Icon name={icons.tree_deciduous}/>"Already standing"
      <span class="old-count">
        "{open_plan.plot.plants.count(plant => plant.is_old()).with_commas()}"
      </span>
    </ToolButton>
    if editor.tool is :old_tree { <OldTreeOptions/> }
  </section>
}

fn count_planned(species: Plantable) -> Int {
  open_plan.plot.plants.count(plant => plant.species == species and not plant.is_old())
}

view ToolButton(tool: Tool, label: Str, children: view()) {
  <button
    class="plain tool"
    aria-label={label}
    aria-pressed={editor.tool == tool}
    on.click={editor.choose(tool)}
  >
    children()
  </button>
}

view PlantingOptions(species: Plantable) {
  has_some = open_plan.plot.plants.any(
    plant => plant.species == species and not plant.is_kept and not plant.is_old()
  )

  <div class="options">
    <label>
      "Spacing (m)"
      <SpacingField species={species}/>
    </label>
    <button class="small" on.click={planting.fill(species)}>
      if has_some { "Replace with a full grid" } else { "Fill the plot" }
    </button>
    <button
      class="small ghost"
      disabled={not has_some}
      data-tip="Old trees and those marked to keep stay"
      on.click={planting.clear(species)}
    >
      "Clear {species.name}"
    </button>
  </div>
}

view OldTreeOptions() {
  <div class="options">
    <label>
      "Species"
      <select value={editor.old_species} on.change={editor.choose_old_species(value)}>
        for species in shade_species {
          <option value={species.name}>{species.label}</option>
        }
      </select>
    </label>
    <small class="muted">"Other is any forest or fruit tree."</small>
  </div>
}
