// What the page tests share.
import json
import test_tabs { BrowserTab, css, open_blank_tab }
import ./rules/ground { Spot }
import ./rules/plan { Plan }
import ./rules/plot { Plot }
import ./rules/species { Species }

pub const storage_key = "cocoa-shade-plan"

pub fn at(x: Int, y: Int) -> Spot { Spot { x, y } }

pub fn open_with(plan: Plan) -> BrowserTab {
  tab = open_blank_tab()
  tab.store(:local, storage_key, json.encode(plan))
  tab.visit("/")
  tab
}

pub fn saved_plan(tab: BrowserTab) -> Plan {
  json.decode<Plan>(tab.stored(:local, storage_key) else panic("no plan is saved"))
}

pub fn saved_spots(tab: BrowserTab, species: Species) -> List<Spot> {
  saved_plan(tab).plot.plants.filter(plant => plant.species == species).map(plant => plant.spot)
}

pub fn enter(tab: BrowserTab, field: Str, text: Str) {
  tab.type(field, text)
  tab.press("enter")
}

pub fn point_at(tab: BrowserTab, spot: Spot) { tab.point_at(css("#map"), F64(spot.x), F64(spot.y)) }

pub fn begin_drag(tab: BrowserTab, from: Spot, to: Spot) {
  point_at(tab, from)
  tab.pointer_down()
  point_at(tab, to)
}

pub fn drag(tab: BrowserTab, from: Spot, to: Spot) {
  begin_drag(tab, from, to)
  tab.pointer_up()
}

pub fn click_map(tab: BrowserTab, spot: Spot) { drag(tab, spot, spot) }

// A plan that's small enough to work out by hand. The shade over its cocoa is:
// - C1: 54% from the bananas B1 and B2, which each give 32% alone. With the mahogany M1, that's 56%
//   in year 5, when B1 goes and leaves 35%. From year 7 it's over 40%, but B2 is needed until M1
//   alone gives 20%, which is in year 10.
// - C2: 32% from B3.
// - C3 and C4: none.
pub fn small_plan() -> Plan {
  var plot = Plot(300, 200)
  plot.add_all(:cocoa, [at(50, 50), at(200, 50), at(200, 150), at(230, 150)])
  plot.add_all(:banana, [at(40, 50), at(60, 50), at(210, 50)])
  plot.add_all(:mahogany, [at(50, 90)])
  Plan { name: "River field", grower: "Ama Owusu", plot }
}
