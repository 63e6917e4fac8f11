// Double clicks and double taps around a question.
import test_tabs { BrowserTab, css, wait }
import ./helpers { Hand, at, choose, click_map, middle_of, open_with, saved_plan, saved_spots }
import ./rules/example { example_plan }
import ./rules/ground { Spot }

with test_tabs

const b49 = Spot { x: 300, y: 150 }
const b63 = Spot { x: 150, y: 210 }

fn open_example(width: Int) -> BrowserTab {
  tab = open_with(example_plan())
  tab.resize(width, 800)
  tab
}

fn bananas_but(spot: Spot) -> List<Spot> {
  plants = example_plan().plot.plants.filter(plant => plant.species == :banana)
  plants.map(plant => plant.spot).filter(other => other != spot)
}

test "a double click on Cancel, Erase anyway or Replace does nothing to the map beneath" {
  set_time_limit(120s)
  (tab, hand) = (open_example(1366), each(Hand.all))
  tab.click("Erase")
  click_map(tab, b63)
  hand.double_click(tab, "Cancel")
  expect saved_spots(tab, :banana).size == 69 and saved_plan(tab) == example_plan()

  click_map(tab, b63)
  hand.double_click(tab, "Erase anyway")
  expect saved_spots(tab, :banana).size == 68 and saved_spots(tab, :banana) == bananas_but(b63)

  choose(tab, "Start an empty plot")
  hand.double_click(tab, "Replace")
  expect saved_plan(tab).plot.plants == []
}

test "a double click on Cancel places no old tree" {
  set_time_limit(120s)
  (tab, hand) = (open_example(1366), each(Hand.all))
  tab.click("Already standing")
  click_map(tab, b63)
  hand.double_click(tab, "Cancel")
  expect saved_plan(tab) == example_plan() and tab.count(css("dialog")) == 0
}

test "a second click on a kept tree doesn't answer the question, but a later one does" {
  set_time_limit(120s)
  (tab, hand) = (open_example(1280), each(Hand.all))
  tab.click("Keep")
  click_map(tab, b49)
  kept = saved_plan(tab)
  tab.click("Erase")
  place = middle_of(tab, css(`#map .kept[transform="translate(300 150)"]`))
  for _ in 0..2 { hand.click_at(tab, place) }
  expect saved_plan(tab) == kept and kept.plot.plant_at(b49)?.is_kept == true
  expect tab.has_text(css("dialog"), ": B49.")

  wait(2s)
  hand.click_at(tab, middle_of(tab, "Erase anyway"))
  expect saved_spots(tab, :banana) == bananas_but(b49) and saved_plan(tab).plot.plants.size == 172
}
