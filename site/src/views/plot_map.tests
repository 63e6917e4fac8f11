import test_tabs { BrowserTab, css, open_blank_tab }
import ../rules/example { example_plan }
import ../rules/plan { Plan }
import ../rules/plot { Plot, Side }
import ../testing/driving {
  Hand, click_map, drag, open_with, saved_plan, saved_spots, swipe, visit_with,
}
import ../testing/plans { at, busy_plan, old_tree, small_plan }
import ../testing/reading { listed_tags, removal_counts, selected_title }

with test_tabs

test "a drag plants the row that it previews, passing over a spot that's taken" {
  tab = open_with(small_plan())
  tab.click("Plant gliricidia")
  Hand.mouse.begin_drag(tab, at(81, 149), at(270, 160))
  expect tab.count(css(".preview")) == 4 and tab.count(css(".preview.blocked")) == 1
  expect tab.texts(css("#position")) == ["27 m east, 16 m south"]
  tab.pointer_up()
  expect saved_spots(tab, :gliricidia) == [at(80, 150), at(140, 150), at(260, 150)]
  expect tab.is_visible("1 spot had no room. Each plant needs 1 m to itself.")
  tab.click("Undo")
  expect saved_plan(tab) == small_plan()
}

test "a double click plants one tree, and doesn't zoom" {
  tab = open_with(small_plan())
  tab.click("Plant terminalia")
  box = tab.bounding_box(css("#map"))
  tab.double_click(css("#map"))
  expect saved_spots(tab, :terminalia) == [at(150, 100)] and tab.bounding_box(css("#map")) == box
}

test "a drag that's interrupted plants nothing" {
  tab = open_with(small_plan())
  tab.click("Plant cocoa")
  Hand.mouse.begin_drag(tab, at(100, 120), at(200, 120))
  tab.press("escape")
  tab.pointer_up()
  Hand.finger.begin_drag(tab, at(100, 120), at(200, 120))
  tab.cancel_touch()
  expect saved_plan(tab) == small_plan() and tab.count(css(".preview")) == 0
}

test "a finger plants a row from north to south" {
  tab = open_with(small_plan())
  tab.click("Plant terminalia")
  swipe(tab, at(120, 20), at(125, 180))
  expect saved_spots(tab, :terminalia) == [at(120, 20), at(120, 140)]
}

test "on a zoomed map, bare ground pans and a tree still goes where it's put" {
  tab = open_with(small_plan())
  tab.click("Zoom in")
  left = tab.bounding_box(css("#map")).x
  drag(tab, at(150, 100), at(130, 100))
  expect tab.bounding_box(css("#map")).x < left
  tab.click("Plant terminalia")
  click_map(tab, at(175, 115))
  expect saved_spots(tab, :terminalia) == [at(175, 115)]
}

test "a plant is dragged to a free spot, but not onto another" {
  tab = open_with(small_plan())
  drag(tab, at(52, 91), at(120, 120))
  expect saved_spots(tab, :mahogany) == [at(120, 120)]
  drag(tab, at(120, 120), at(195, 150))
  expect saved_spots(tab, :mahogany) == [at(120, 120)]
  expect tab.is_visible("There's no room there. Each plant needs 1 m to itself.")
  expect tab.count(css(".selection")) == 1
  click_map(tab, at(130, 20))
  expect tab.count(css(".selection")) == 0
}

test "keeping the tree that was to go makes the page propose another" {
  tab = open_with(small_plan())
  tab.click("Keep")
  click_map(tab, at(40, 50))
  expect listed_tags(tab) == ["B2"]
  expect tab.attribute(css("#map .kept"), "transform") == "translate(40 50)"
  click_map(tab, at(60, 50))
  expect removal_counts(tab) == []
  click_map(tab, at(40, 50))
  expect listed_tags(tab) == ["B1"]
}

test "marking, moving or erasing one tree leaves the others' marks alone" {
  tab = open_with(busy_plan())
  tab.click("Keep")
  click_map(tab, at(140, 50))
  click_map(tab, at(150, 240))
  click_map(tab, at(40, 150))
  tab.click("Select")
  drag(tab, at(60, 150), at(60, 200))
  drag(tab, at(260, 50), at(260, 100))
  tab.click("Erase")
  click_map(tab, at(40, 50))
  expect saved_plan(tab).plot.plants.filter(plant => plant.is_kept).map(plant => plant.spot)
    == [at(150, 240), at(240, 50), at(140, 50), at(60, 200)]
}

test "the eraser takes one plant, or all those in a box" {
  tab = open_with(small_plan())
  tab.click("Erase")
  click_map(tab, at(120, 120))
  expect tab.is_disabled("Undo")
  click_map(tab, at(213, 52))
  drag(tab, at(250, 180), at(180, 120))
  expect saved_spots(tab, :cocoa) == [at(50, 50), at(200, 50)]
  expect saved_spots(tab, :banana) == [at(40, 50), at(60, 50)]
}

test "Escape puts the eraser down, so that the next click selects" {
  tab = open_with(example_plan())
  tab.click("Erase")
  tab.press("escape")
  click_map(tab, at(150, 90))
  expect selected_title(tab) == ["Banana B24"] and saved_spots(tab, :banana).size == 69
}

test "a row is planted by keyboard" {
  tab = open_with(small_plan())
  tab.click("Plant gliricidia")
  tab.focus(css("#map"))
  for key in ["down", "space", "shift+left", "shift+left", "enter"] { tab.press(key) }
  expect saved_spots(tab, :gliricidia) == [at(150, 105), at(90, 105)]
}

// One banana, in the middle of a plot whose sides are `side`.
fn lone_banana(side: Side) -> Plan {
  var plot = Plot(side, side)
  plot.add_all(:banana, [at(side / 2, side / 2)])
  Plan { plot }
}

test "on a hectare, a click that slips by three pixels doesn't move the tree" {
  tab = open_with(lone_banana(1000))
  drag(tab, at(505, 500), at(510, 503))
  expect saved_spots(tab, :banana) == [at(500, 500)]
  expect selected_title(tab) == ["Banana B1"]
}

// What's saved and selected after a press beside the banana, which slips east before it's let go.
fn after_click(
  tab: BrowserTab,
  side: Side,
  tool: Str,
  hand: Hand,
  pixels: F64,
) -> (Plan, List<Text>) {
  visit_with(tab, lone_banana(side))
  tab.click(tool)
  box = tab.bounding_box(css("#map"))
  slip = pixels * F64(Frame(lone_banana(side).plot).outer_width()) / min(box.width, box.height)
  (x, y) = (F64(side / 2 + 10), F64(side / 2))
  hand.press(tab, css("#map"), x, y)
  hand.move(tab, css("#map"), x + slip, y)
  hand.lift(tab)
  (saved_plan(tab), selected_title(tab))
}

test "with any tool and at any scale, a click that slips does just what a steady one does" {
  set_time_limit(120s)
  tool = each("Select", "Keep", "Erase", "Plant cocoa")
  (side, hand) = (each(360, 1000), each(Hand.all))
  tab = open_blank_tab()
  tab.resize(360, 740)
  steady = after_click(tab, side, tool, hand, 0.0)
  expect steady != (lone_banana(side), [])
  expect after_click(tab, side, tool, hand, if hand == :finger { 10.0 } else { 4.0 }) == steady
}

test "trying to pan a zoomed map from a kept tree doesn't unmark it" {
  var plan = lone_banana(300)
  plan.plot.set_kept(at(150, 150), true)
  tab = open_with(plan)
  tab.click("Keep")
  tab.click("Zoom in")
  drag(tab, at(150, 150), at(110, 150))
  expect saved_plan(tab).plot.plants[0].is_kept
}

test "trying to scroll by finger, after tapping one tree, doesn't move another" {
  tab = open_with(small_plan())
  swipe(tab, at(50, 90), at(50, 90))
  expect selected_title(tab) == ["Mahogany M1"]
  swipe(tab, at(200, 150), at(200, 100))
  expect saved_spots(tab, :cocoa) == small_plan().plot.cocoa()
}

test "with Select or Keep, a swipe changes nothing unless it begins on the selected plant" {
  set_time_limit(120s)
  var plan = busy_plan()
  plan.plot.set_kept(at(140, 150), true)
  tab = open_with(plan)
  tab.click(each("Select", "Keep"))
  if each(false, true) { tab.click("Zoom in") }

  // They begin on a kept tree, on one that isn't kept, and on bare ground.
  for from in [at(140, 150), at(160, 150), at(150, 180)] {
    swipe(tab, from, at(from.x, from.y - 20))
    expect saved_plan(tab) == plan
    swipe(tab, at(150, 150), at(150, 150))
    expect selected_title(tab) == ["Cocoa C5"]
    swipe(tab, from, at(from.x, from.y - 20))
    expect saved_plan(tab) == plan
  }
}

test "a finger moves the plant that it has tapped" {
  tab = open_with(small_plan())
  swipe(tab, at(50, 90), at(50, 90))
  swipe(tab, at(50, 90), at(120, 120))
  expect saved_spots(tab, :mahogany) == [at(120, 120)]
}

// Whether the place where the cursor's guides cross is inside the map's frame.
fn shows_cursor(tab: BrowserTab, plot: Plot) -> Bool {
  words = tab.texts(css("#position"))[0].words().list()
  [east, south] = words.filter_map(word => word.to_float()) else panic("no position")
  (soil, shown) = (tab.bounding_box(css(".soil")), tab.bounding_box(css(".zoomable-frame")))
  x = soil.x + soil.width * east * 10.0 / F64(plot.width)
  y = soil.y + soil.height * south * 10.0 / F64(plot.length)
  shown.x < x < shown.x + shown.width and shown.y < y < shown.y + shown.height
}

test "a zoomed map follows the keyboard's cursor to the east edge" {
  tab = open_with(small_plan())
  for _ in 0..2 { tab.click("Zoom in") }
  tab.focus(css("#map"))
  tab.press("right")
  expect shows_cursor(tab, small_plan().plot)
  for _ in 0..5 { tab.press("shift+right") }
  expect tab.texts(css("#position")) == ["30 m east, 10 m south"]
  expect shows_cursor(tab, small_plan().plot)
}

test "the cursor is in view after every key, on any shape of plot and at any zoom" {
  set_time_limit(120s)
  (width, length) = each((300, 200), (100, 400), (400, 100))
  plot = Plot(width, length)
  tab = open_with(Plan { plot })
  (zooms, is_phone) = each((1, false), (3, true))
  if is_phone { tab.resize(360, 740) }
  for _ in 0..zooms { tab.click("Zoom in") }

  // The mouse rests on the map, which it has panned away from where the cursor will appear.
  drag(tab, at(width / 2, length / 2), at(width / 2 - 15, length / 2 - 15))
  tab.click("Plant cocoa")
  tab.hover(css(".zoomable-frame"))
  tab.focus(css("#map"))
  for (key, distance) in [("left", width), ("up", length), ("right", width), ("down", length)] {
    // It draws a row on the way back east.
    if key == "right" { tab.press("space") }
    for _ in 0..distance.ceil_div(30) {
      tab.press("shift+{key}")
      expect shows_cursor(tab, plot)
    }

    if key == "right" { tab.press("enter") }
  }

  expect tab.texts(css("#position")) == ["{width / 10} m east, {length / 10} m south"]
  expect saved_spots(tab, :cocoa) == List.filled_by(width / 30 + 1, i => at(i * 30, 0))
}

test "a zoomed map stays still while the cursor is well inside the view" {
  tab = open_with(small_plan())
  tab.click("Zoom in")
  box = tab.bounding_box(css("#map"))
  tab.focus(css("#map"))
  for key in ["right", "down", "shift+left"] { tab.press(key) }
  expect tab.bounding_box(css("#map")) == box
}

test "a crown that overhangs the south edge is cut off above the caption" {
  var plot = Plot(100, 100)
  plot.add(old_tree(:other, at(50, 100), 40.0))
  tab = open_with(Plan { plot })
  if each(false, true) { tab.resize(360, 740) }
  expect tab.texts(css("figcaption")) == ["Distances in meters. North is up."]
  (picture, caption) = (tab.bounding_box(css(".picture")), tab.bounding_box(css("figcaption")))
  expect picture.y + picture.height <= caption.y and not tab.has_text(css(".picture"), "Distances")
}
