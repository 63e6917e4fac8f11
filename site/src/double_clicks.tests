// Double clicks and double taps around a question or a notice.
import test_tabs { BrowserTab, css, wait }
import ./rules/example { example_plan }
import ./rules/ground { Spot }
import ./rules/plan { Plan }
import ./rules/plant { Plant }
import ./rules/plot { Plot }
import ./testing/driving {
  Hand, Pixel, choose, click_map, enter, middle_of, open_with, place_of, saved_plan, saved_spots,
  store_plan, visit_with,
}
import ./testing/plans { at, busy_plan }

with test_tabs

const b49 = Spot { x: 300, y: 150 }
const b63 = Spot { x: 150, y: 210 }

fn open_example(width: Int) -> BrowserTab {
  tab = open_with(example_plan())
  tab.resize(width, 800)
  tab
}

fn bananas_but(spot: Spot) -> List<Spot> {
  plants = example_plan().plot.plants.filter(plant => plant.species == :banana)
  plants.map(plant => plant.spot).filter(other => other != spot)
}

test "a double click on Cancel, Erase anyway or Replace does nothing to the map beneath" {
  set_time_limit(120s)
  (tab, hand) = (open_example(1366), each(Hand.all))
  tab.click("Erase")
  click_map(tab, b63)
  hand.double_click(tab, "Cancel")
  expect saved_spots(tab, :banana).size == 69 and saved_plan(tab) == example_plan()

  click_map(tab, b63)
  hand.double_click(tab, "Erase anyway")
  expect saved_spots(tab, :banana).size == 68 and saved_spots(tab, :banana) == bananas_but(b63)

  choose(tab, "Start an empty plot")
  hand.double_click(tab, "Replace")
  expect saved_plan(tab).plot.plants == []
}

test "a double click on Cancel places no old tree" {
  set_time_limit(120s)
  (tab, hand) = (open_example(1366), each(Hand.all))
  tab.click("Already standing")
  click_map(tab, b63)
  hand.double_click(tab, "Cancel")
  expect saved_plan(tab) == example_plan() and tab.count(css("dialog")) == 0
}

test "a second click on a kept tree doesn't answer the question, but a later one does" {
  set_time_limit(120s)
  (tab, hand) = (open_example(1280), each(Hand.all))
  tab.click("Keep")
  click_map(tab, b49)
  kept = saved_plan(tab)
  tab.click("Erase")
  place = place_of(tab, b49)
  for _ in 0..2 { hand.click_at(tab, place) }
  expect saved_plan(tab) == kept and kept.plot.plant_at(b49)?.is_kept == true
  expect tab.has_text(css("dialog"), ": B49.")

  wait(2s)
  hand.click_at(tab, middle_of(tab, "Erase anyway"))
  expect saved_spots(tab, :banana) == bananas_but(b49) and saved_plan(tab).plot.plants.size == 172
}

table Question | yes: Str {
  erase        | "Erase anyway"
  place        | "Place anyway"
  shrink       | "Shrink anyway"
  replace      | "Replace"
  renumber     | "Renumber"
}

// The tool that it leaves in hand would change the plan, if a click reached the map.
fn Question.ask(self, tab: BrowserTab) {
  tab.click(if self == :place { "Already standing" } else { "Erase" })
  match self {
    :erase | :place => click_map(tab, b63)
    :shrink => {
      tab.click("Plot")
      enter(tab, "North to south (m)", "20")
    }
    :replace => choose(tab, "Start an empty plot")
    :renumber => {
      tab.click("Field sheets")
      tab.click("Renumber the tags")
    }
  }

  wait(1s)
}

// What's saved and what's on the screen after a run of clicks on an answer. The hand drifts.
fn outcome(
  tab: BrowserTab,
  question: Question,
  answer: Str,
  hand: Hand,
  clicks: Int,
) -> (Plan, Text) {
  var plan = example_plan()
  plan.plot.fix_tags()
  visit_with(tab, plan)
  question.ask(tab)
  place = middle_of(tab, answer)
  for i in 0..clicks {
    hand.click_at(tab, Pixel { ..place, y: place.y + F64(i) * 15.0 })
  }

  expect tab.count(css("dialog")) == 0

  // The map says where the mouse is, for as long as that's over it.
  tab.hover(css("h1"))
  (saved_plan(tab), tab.screen())
}

test "two or three quick clicks on either answer to any question do just what one does" {
  set_time_limit(120s)
  (tab, question, hand) = (open_example(1366), each(Question.all), each(Hand.all))
  for answer in ["Cancel", question.yes] {
    expect outcome(tab, question, answer, hand, 3) == outcome(tab, question, answer, hand, 1)
  }
}

// A plot of the open one's size, whose one tree is kept, and is drawn where that answer will
// appear. It finds out where that is by a click on `kept_tree`.
fn with_kept_tree_under(tab: BrowserTab, answer: Str, kept_tree: Spot) -> Plan {
  click_map(tab, kept_tree)
  (place, soil) = (middle_of(tab, answer), tab.bounding_box(css(".soil")))
  tab.click("Cancel")
  wait(1s)
  var plot = saved_plan(tab).emptied().plot
  spot = at(
    ((place.x - soil.x) / soil.width * F64(plot.width)).to_int_clamped(0, plot.width),
    ((place.y - soil.y) / soil.height * F64(plot.length)).to_int_clamped(0, plot.length),
  )
  plot.add(Plant { spot, species: :banana, is_kept: true })
  Plan { plot }
}

test "a tap on a kept tree doesn't answer the question, even just where the yes appears" {
  set_time_limit(120s)
  tab = open_with(busy_plan())
  (tool, answer) = each(("Erase", "Erase anyway"), ("Already standing", "Place anyway"))
  tab.click(tool)
  plan = with_kept_tree_under(tab, answer, at(60, 150))
  store_plan(tab, plan)
  Hand.finger.click_map(tab, plan.plot.plants[0].spot)
  wait(1s)
  expect saved_plan(tab) == plan and tab.is_visible(answer)
}

test "no quick click answers the question that the one before it brought up" {
  set_time_limit(120s)
  (tab, hand) = (open_example(1280), each(Hand.all))
  (tool, yes) = each(("Erase", "Erase anyway"), ("Already standing", "Place anyway"))
  tab.click(tool)
  plan = with_kept_tree_under(tab, each("Cancel", yes), b63)
  store_plan(tab, plan)
  place = middle_of(tab, css("#map .kept"))
  for _ in 0..5 {
    hand.click_at(tab, place)
    expect saved_plan(tab) == plan and tab.is_visible(yes) and tab.is_focused("Cancel")
  }
}

test "a quick click counts if it's well away from the last, or half a second after it" {
  set_time_limit(120s)
  (tab, hand) = (open_example(1366), each(Hand.all))
  tab.click("Erase")
  click_map(tab, b63)
  cancel = middle_of(tab, "Cancel")
  hand.click_at(tab, cancel)
  if each(true, false) {
    hand.click_at(tab, Pixel { ..cancel, y: cancel.y - 55.0 })
  } else {
    wait(400ms)
    hand.click_at(tab, cancel)
  }

  expect saved_plan(tab).plot.plants.size == 172
}

test "a key answers a question at once" {
  tab = open_example(1366)
  tab.click("Erase")
  click_map(tab, b63)
  tab.press_in("Erase anyway", "enter")
  expect saved_spots(tab, :banana) == bananas_but(b63)
}

test "a double click that dismisses a notice does nothing to the map beneath" {
  (tab, hand) = (open_with(example_plan()), each(Hand.all))
  tab.resize(390, 560)
  tab.click("Plant mahogany")
  click_map(tab, at(30, 30))
  expect tab.bounding_box("Dismiss").overlaps(tab.bounding_box(css(".soil")))
  hand.double_click(tab, "Dismiss")
  expect saved_plan(tab) == example_plan() and not tab.is_visible("Dismiss")
}
