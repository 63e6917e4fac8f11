// What the page tests share.
import json
import test_tabs { BrowserTab, css, in_row, open_blank_tab, wait }
import ./rules/ground { Spot }
import ./rules/plan { Plan }
import ./rules/plot { HarvestYear, OldTree, Plant, Plot }
import ./rules/shade { CrownWidth }
import ./rules/species { Species }
import ./rules/targets { Target, Targets }

pub const storage_key = "cocoa-shade-plan"

pub fn at(x: Int, y: Int) -> Spot { Spot { x, y } }

pub fn old_tree(species: Species, spot: Spot, width: CrownWidth) -> Plant {
  Plant { spot, species, today: OldTree { width } }
}

pub fn open_with(plan: Plan) -> BrowserTab {
  tab = open_blank_tab()
  tab.store(:local, storage_key, json.encode(plan))
  tab.visit("/")
  tab
}

pub fn saved_plan(tab: BrowserTab) -> Plan {
  json.decode<Plan>(tab.stored(:local, storage_key) else panic("no plan is saved"))
}

pub fn saved_spots(tab: BrowserTab, species: Species) -> List<Spot> {
  saved_plan(tab).plot.plants.filter(plant => plant.species == species).map(plant => plant.spot)
}

// One year's part of the removal calendar: its headings and its lines.
pub fn calendar_for(tab: BrowserTab, year: Int) -> List<Text> {
  tab.texts(css(`.visit[data-year="` + "{year}" + `"] :is(h3, h4, tbody tr:has(.with-mark))`))
}

pub fn whole_calendar(tab: BrowserTab) -> List<Text> {
  tab.texts(css("#removals :is(h3, h4, tbody tr:has(.with-mark))"))
}

pub fn notices(tab: BrowserTab) -> List<Text> { tab.texts(css(".toast > span, #notices")) }

pub fn enter(tab: BrowserTab, field: Str, text: Str) {
  tab.type(field, text)
  tab.press("enter")
}

pub fn choose(tab: BrowserTab, command: Str) {
  tab.click("File")
  tab.click(command)
}

pub fn open_file(tab: BrowserTab, contents: [u8]) {
  tab.add_file("plan.json", "application/json", contents)
  tab.click("File")
  tab.type("Open a file", "plan.json")
}

pub fn point_at(tab: BrowserTab, spot: Spot) { tab.point_at(css("#map"), F64(spot.x), F64(spot.y)) }

pub fn begin_drag(tab: BrowserTab, from: Spot, to: Spot) {
  point_at(tab, from)
  tab.pointer_down()
  point_at(tab, to)
}

pub fn drag(tab: BrowserTab, from: Spot, to: Spot) {
  begin_drag(tab, from, to)
  tab.pointer_up()
}

pub fn click_map(tab: BrowserTab, spot: Spot) { drag(tab, spot, spot) }

pub fn swipe(tab: BrowserTab, from: Spot, to: Spot) {
  tab.finger_down(css("#map"), F64(from.x), F64(from.y))
  tab.finger_move(css("#map"), F64(to.x), F64(to.y))
  tab.finger_up()
}

// Pixels from the window's top left corner.
pub data Pixel { x: F64, y: F64 }

pub fn middle_of(tab: BrowserTab, target: Str) -> Pixel {
  box = tab.bounding_box(target)
  Pixel { x: box.x + box.width / 2.0, y: box.y + box.height / 2.0 }
}

// Where a spot of the saved plot is drawn just now.
pub fn place_of(tab: BrowserTab, spot: Spot) -> Pixel {
  (soil, plot) = (tab.bounding_box(css(".soil")), saved_plan(tab).plot)
  Pixel {
    x: soil.x + soil.width * F64(spot.x) / F64(plot.width),
    y: soil.y + soil.height * F64(spot.y) / F64(plot.length),
  }
}

pub type Hand = mouse | finger

// Clicks or taps whatever is at that place in the window, and leaves the time that a double click
// has between its halves.
pub fn Hand.click_at(self, tab: BrowserTab, place: Pixel) {
  top = css(if tab.count(css("dialog")) > 0 { "dialog" } else { "html" })
  box = tab.bounding_box(top)
  (x, y) = (place.x - box.x, place.y - box.y)
  if self == :finger {
    tab.finger_down(top, x, y)
    tab.finger_up()
  } else {
    tab.point_at(top, x, y)
    tab.pointer_down()
    tab.pointer_up()
  }

  wait(150ms)
}

pub fn Hand.double_click(self, tab: BrowserTab, target: Str) {
  place = middle_of(tab, target)
  for _ in 0..2 { @click_at(tab, place) }
}

// The fields that hold the plan's figures. `opener` is what's clicked to bring one into view, where
// that's a tab, and otherwise it's in the panel of the forest plan's Other tree.
pub table PlanFigure | opener: Str    | label: Str                       | least: Int | most: Int {
  width              | "Plot"         | "West to east (m)"               | 10         | 100
  length             | "Plot"         | "North to south (m)"             | 10         | 100
  crown_width        | "Crowns"       | "Full width (m)"                 | 1          | 40
  crown_years        | "Crowns"       | "Years to grow"                  | 1          | 60
  crown_shade        | "Crowns"       | "Shade (%)"                      | 1          | 99
  spares             | "Field sheets" | "Spares for plants that die (%)" | 0          | 100
  tree_width         | ""             | "Width today (m)"                | 1          | 40
  tree_shade         | ""             | "Its shade (%)"                  | 1          | 99
  harvest            | ""             | "Harvest in year"                | 2          | 20
}

// Returns the field's target.
pub fn open_field(tab: BrowserTab, opener: Str, label: Str) -> Text {
  if opener.is_empty() { click_map(tab, at(70, 100)) } else { tab.click(opener) }
  if opener == "Crowns" { in_row("Mahogany", label) } else { label }
}

// A plan that's small enough to work out by hand. The shade over its cocoa is:
// - C1: 54% from the bananas B1 and B2, which each give 32% alone. With the mahogany M1, that's 56%
//   in year 5, when B1 goes and leaves 35%. From year 7 it's over 40%, but B2 is needed until M1
//   alone gives 20%, which is in year 10.
// - C2: 32% from B3.
// - C3 and C4: none.
pub fn small_plan() -> Plan {
  var plot = Plot(300, 200)
  plot.add_all(:cocoa, [at(50, 50), at(200, 50), at(200, 150), at(230, 150)])
  plot.add_all(:banana, [at(40, 50), at(60, 50), at(210, 50)])
  plot.add_all(:mahogany, [at(50, 90)])
  Plan { name: "River field", grower: "Ama Owusu", plot }
}

// A plan with several removals in a year. Each cocoa tree has two shade trees to itself, 1 m to
// either side. Gliricidia is given a banana's crown, so each gives 32% alone, and a pair gives 54%.
// That's too much from year 6, when one of each pair goes: a banana if it can, or else the western.
// - C1 has B1 and B2, and loses B1.
// - C2 has G1 and G2, and loses G1.
// - C3 has B3, which is kept, and B4, which it loses.
// - C4 has B5 and B6, which are both kept.
// - C5 has G3 and B7, and loses B7.
// - C6 has four bananas, B8 to B11, which give 79%. They go one by one, as the maximum falls: B8 in
//   year 1 to leave 69%, B9 in year 3 to leave 54%, and B10 in year 6.
pub fn busy_plan() -> Plan {
  var plan = Plan { plot: Plot(300, 300) }
  plan.crowns.edited[:gliricidia] = plan.crowns.get(:banana)
  plan.plot.add_all(:banana, [at(150, 260), at(160, 250), at(140, 250), at(150, 240)])
  plan.plot.add_all(:banana, [at(160, 150), at(60, 150), at(40, 150), at(260, 50), at(240, 50)])
  plan.plot.add_all(:banana, [at(60, 50), at(40, 50)])
  plan.plot.add_all(:gliricidia, [at(140, 150), at(160, 50), at(140, 50)])
  plan.plot.add_all(:cocoa, [at(50, 50), at(150, 50), at(250, 50), at(50, 150), at(150, 150)])
  plan.plot.add_all(:cocoa, [at(150, 250)])
  for spot in [at(240, 50), at(40, 150), at(60, 150)] { plan.plot.set_kept(spot, true) }
  plan
}

// Young cocoa wants more shade than the seedlings may have.
pub fn rising_targets() -> Targets {
  Targets {
    seedling: Target { minimum: 20, maximum: 40 },
    young: Target { minimum: 45, maximum: 70 },
  }
}

// One cocoa tree between two bananas, which give it 54% together and 32% each.
pub fn rising_plan() -> Plan {
  var plot = Plot(100, 100)
  plot.add_all(:cocoa, [at(50, 50)])
  plot.add_all(:banana, [at(40, 50), at(60, 50)])
  Plan { plot, targets: rising_targets() }
}

// One cocoa tree among four bananas, which give it 79%. That's too much in year 1, when B1 goes.
pub fn overplanted_plan() -> Plan {
  var plot = Plot(100, 100)
  plot.add_all(:cocoa, [at(50, 50)])
  plot.add_all(:banana, [at(50, 40), at(40, 50), at(60, 50), at(50, 60)])
  Plan { plot }
}

// The same four bananas, of which B1, to the north, is old.
pub fn old_banana_plan() -> Plan {
  var plan = overplanted_plan()
  plan.plot.set_today(at(50, 40), plan.crowns.old_tree(:banana))
  plan
}

// One cocoa tree, which has 56% in every year from an old mahogany and an Other tree, and 22% from
// the mahogany alone.
pub fn forest_plan() -> Plan {
  var plot = Plot(200, 200)
  plot.add_all(:cocoa, [at(100, 100)])
  plot.add(old_tree(:mahogany, at(140, 100), 15.0))
  plot.add(old_tree(:other, at(70, 100), 10.0))
  Plan { plot }
}

// C1 is between two bananas, of which B1 goes in year 6. C2 is between the terminalias T1 and T2.
pub fn timber_plan() -> Plan {
  var plot = Plot(400, 200)
  plot.add_all(:cocoa, [at(50, 50), at(300, 100)])
  plot.add_all(:banana, [at(40, 50), at(60, 50)])
  plot.add_all(:terminalia, [at(270, 100), at(330, 100)])
  Plan { plot }
}

pub fn with_harvest(take plan: Plan, spot: Spot, year: HarvestYear) -> Plan {
  plan.plot.set_harvest_year(spot, year)
  plan
}

// One cocoa tree, 4 m west of an old mahogany that's 5 m wide today.
pub fn old_mahogany_plan() -> Plan {
  var plot = Plot(200, 200)
  plot.add_all(:cocoa, [at(100, 100)])
  plot.add(old_tree(:mahogany, at(140, 100), 5.0))
  Plan { plot }
}
