// What the map shows of the selection, and of the gesture that's under way.
import ../rules/ground { Area, Spot }
import ../rules/species { Species }
import ../state/editor
import ../state/open_plan

pub view Overlay() {
  if editor.selected is some(plant) {
    <circle class="selection" cx={plant.spot.x} cy={plant.spot.y} r="10"/>
  }
  match editor.intent {
    :nothing | :refuse_spacing => {}
    :pick(plant) | :toggle_kept(plant) => <circle
      class="aim"
      cx={plant.spot.x}
      cy={plant.spot.y}
      r="10"
    />
    :move(plant, to) => <Ghost species={plant.species} spot={to} is_blocked={false}/>
    :old_tree(species, spot) => <Ghost
      species={species}
      spot={spot}
      is_blocked={not open_plan.plot.has_room_for_old_tree(spot)}
    />
    :erase(area) => <Eraser area={area}/>
    :plant(species, spots) => {
      for spot in spots key spot {
        <Ghost species={species} spot={spot} is_blocked={not open_plan.plot.has_room(spot)}/>
      }
    }
  }
  if editor.cursor is some(spot) {
    <path class="guides" d="M{spot.x} 0V{open_plan.plot.length}M0 {spot.y}H{open_plan.plot.width}"/>
  }
}

view Ghost(species: Species, spot: Spot, is_blocked: Bool) {
  <circle class="preview {species.name}" class.blocked={is_blocked} cx={spot.x} cy={spot.y} r="5"/>
}

view Eraser(area: Area) {
  (from, to) = (area.from, area.to)

  if from == to {
    <circle class="eraser" cx={to.x} cy={to.y} r="10"/>
  } else {
    <path class="eraser" d="M{from.x} {from.y}H{to.x}V{to.y}H{from.x}Z"/>
  }
}

// How to use the tool in hand, and where the cursor is.
pub view Hint() {
  <p class="hint">
    <span>
      match editor.tool {
        :select => "Click a tree to see how it fares. Drag it to move it."
        :keep => "Click a shade tree to keep it, or to let it go again."
        :erase => "Click a plant to erase it, or drag a box round several."
        :plant(species) => "Click to plant one {species.name}, or drag to plant a row."
        :old_tree => "Click where an old tree stands."
      }
    </span>
    if editor.cursor is some(spot) {
      <span id="position">{spot.directions()}</span>
    }
  </p>
}
