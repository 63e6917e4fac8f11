// How a test opens the page and works it.
import json
import test_tabs { BrowserTab, css, in_row, open_blank_tab, wait }
import ../rules/ground { Spot }
import ../rules/plan { Plan }
import ../rules/species { Species }
import ./plans { at }

pub const storage_key = "cocoa-shade-plan"

// Saves the plan as another tab would. An open page may be asleep, and not hear of it.
pub fn store_plan(tab: BrowserTab, plan: Plan, is_heard: Bool = true) {
  tab.store(:local, storage_key, json.encode(plan), is_heard: is_heard)
}

// Starts the page afresh in a tab that's already open.
pub fn visit_with(tab: BrowserTab, plan: Plan) {
  store_plan(tab, plan)
  tab.visit("/")
}

pub fn open_with(plan: Plan) -> BrowserTab {
  tab = open_blank_tab()
  visit_with(tab, plan)
  tab
}

pub fn saved_plan(tab: BrowserTab) -> Plan {
  json.decode<Plan>(tab.stored(:local, storage_key) else panic("no plan is saved"))
}

pub fn saved_spots(tab: BrowserTab, species: Species) -> List<Spot> {
  saved_plan(tab).plot.plants.filter(plant => plant.species == species).map(plant => plant.spot)
}

pub fn enter(tab: BrowserTab, field: Str, text: Str) {
  tab.type(field, text)
  tab.press("enter")
}

pub fn choose(tab: BrowserTab, command: Str) {
  tab.click("File")
  tab.click(command)
}

pub fn open_file(tab: BrowserTab, contents: [u8]) {
  tab.add_file("plan.json", "application/json", contents)
  tab.click("File")
  tab.type("Open a file", "plan.json")
}

pub type Hand = mouse | finger

// `x` and `y` are in the target's own units, which for the map are decimeters.
pub fn Hand.press(self, tab: BrowserTab, target: Str, x: F64, y: F64) {
  if self == :finger { return tab.finger_down(target, x, y) }
  tab.point_at(target, x, y)
  tab.pointer_down()
}

pub fn Hand.move(self, tab: BrowserTab, target: Str, x: F64, y: F64) {
  if self == :finger { tab.finger_move(target, x, y) } else { tab.point_at(target, x, y) }
}

pub fn Hand.lift(self, tab: BrowserTab) {
  if self == :finger { tab.finger_up() } else { tab.pointer_up() }
}

pub fn Hand.begin_drag(self, tab: BrowserTab, from: Spot, to: Spot) {
  @press(tab, css("#map"), F64(from.x), F64(from.y))
  @move(tab, css("#map"), F64(to.x), F64(to.y))
}

pub fn Hand.drag(self, tab: BrowserTab, from: Spot, to: Spot) {
  @begin_drag(tab, from, to)
  @lift(tab)
}

pub fn Hand.click_map(self, tab: BrowserTab, spot: Spot) { @drag(tab, spot, spot) }

// These are short for a test that uses just one hand.
pub fn click_map(tab: BrowserTab, spot: Spot) { Hand.mouse.click_map(tab, spot) }

pub fn drag(tab: BrowserTab, from: Spot, to: Spot) { Hand.mouse.drag(tab, from, to) }

pub fn swipe(tab: BrowserTab, from: Spot, to: Spot) { Hand.finger.drag(tab, from, to) }

// Pixels from the window's top left corner.
pub data Pixel { x: F64, y: F64 }

pub fn middle_of(tab: BrowserTab, target: Str) -> Pixel {
  box = tab.bounding_box(target)
  Pixel { x: box.x + box.width / 2.0, y: box.y + box.height / 2.0 }
}

// Where a spot of the saved plot is drawn just now.
pub fn place_of(tab: BrowserTab, spot: Spot) -> Pixel {
  (soil, plot) = (tab.bounding_box(css(".soil")), saved_plan(tab).plot)
  Pixel {
    x: soil.x + soil.width * F64(spot.x) / F64(plot.width),
    y: soil.y + soil.height * F64(spot.y) / F64(plot.length),
  }
}

// Clicks or taps whatever is at that place in the window, and leaves the time that a double click
// has between its halves.
pub fn Hand.click_at(self, tab: BrowserTab, place: Pixel) {
  top = css(if tab.count(css("dialog")) > 0 { "dialog" } else { "html" })
  box = tab.bounding_box(top)
  @press(tab, top, place.x - box.x, place.y - box.y)
  @lift(tab)
  wait(150ms)
}

pub fn Hand.double_click(self, tab: BrowserTab, target: Str) {
  place = middle_of(tab, target)
  for _ in 0..2 { @click_at(tab, place) }
}

// The fields that hold the plan's figures. `opener` is what's clicked to bring one into view, where
// that's a tab, and otherwise it's in the panel of the forest plan's Other tree.
pub table PlanFigure | opener: Str    | label: Str                       | least: Int | most: Int {
  width              | "Plot"         | "West to east (m)"               | 10         | 100
  length             | "Plot"         | "North to south (m)"             | 10         | 100
  crown_width        | "Crowns"       | "Full width (m)"                 | 1          | 40
  crown_years        | "Crowns"       | "Years to grow"                  | 1          | 60
  crown_shade        | "Crowns"       | "Shade (%)"                      | 1          | 99
  spares             | "Field sheets" | "Spares for plants that die (%)" | 0          | 100
  tree_width         | ""             | "Width today (m)"                | 1          | 40
  tree_shade         | ""             | "Its shade (%)"                  | 1          | 99
  harvest            | ""             | "Harvest in year"                | 2          | 20
}

// Returns the field's target.
pub fn open_field(tab: BrowserTab, opener: Str, label: Str) -> Text {
  if opener.is_empty() { click_map(tab, at(70, 100)) } else { tab.click(opener) }
  if opener == "Crowns" { in_row("Mahogany", label) } else { label }
}
