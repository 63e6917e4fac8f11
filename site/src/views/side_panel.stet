// The column beside the map.
import widgets/tabs
import ../state/editor
import ./crowns_panel { CrownsPanel }
import ./inspector { Inspector }
import ./plot_panel { PlotPanel }
import ./targets_panel { TargetsPanel }
import ./year_panel { YearPanel }

table Topic | label: Str {
  year      | "This year"
  crowns    | "Crowns"
  targets   | "Targets"
  plot      | "Plot"
}

pub view SidePanel() {
  var topic = Topic.year

  <aside class="side-panel">
    <tabs.Tabs
      id="topics"
      aria-label="Details"
      items={Topic.all}
      selected={@topic}
      on.select={@topic = value}
    >
      view label(item) { {item.label} }
    </tabs.Tabs>
    <tabs.Panel id="topics" class="panel">
      match @topic {
        :year => <YearPanel/>
        :crowns => <CrownsPanel/>
        :targets => <TargetsPanel/>
        :plot => <PlotPanel/>
      }
    </tabs.Panel>
    if editor.selected is some(plant) { <Inspector plant={plant}/> }
  </aside>
}
