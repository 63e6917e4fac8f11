// The column beside the map.
import ../state/editor
import ./inspector { Inspector }
import ./year_panel { YearPanel }

pub view SidePanel() {
  <aside class="side-panel">
    <div class="panel"><YearPanel/></div>
    if editor.selected is some(plant) { <Inspector plant={plant}/> }
  </aside>
}
