// Dragging the sliders, mostly by finger on a phone.
import test_tabs { BrowserTab, css, wait }
import ./rules/example { example_plan }
import ./testing/driving { Hand, open_with, saved_plan }
import ./testing/reading { removal_total, removal_years }

with test_tabs

fn open_targets() -> BrowserTab {
  tab = open_with(example_plan())
  tab.resize(390, 800)
  tab.click("Targets")
  tab.scroll_by(css(".panel"), 0.0, 2000.0)
  tab
}

fn slider_for(stage: Str) -> Text { css(`[aria-label="Shade for ` + stage + `"]`) }

fn bearing_target(tab: BrowserTab) -> Text { tab.texts(css(".range"))[2] }

// The thumbs are 16 pixels wide, and their inner edges point at the values.
fn upper_thumb_at(share: F64, width: F64) -> F64 { 24.0 + share * (width - 32.0) }

// Puts a finger on a slider, `share` of the way along, and slides it by that many pixels.
fn slide(tab: BrowserTab, slider: Str, share: F64, right: F64, down: F64) {
  box = tab.bounding_box(slider)
  (x, y) = (box.width * share, box.height / 2.0)
  tab.finger_down(slider, x, y)
  tab.finger_move(slider, x + right, y + down)
}

test "scrolling from Bearing cocoa's slider leaves its target, and dragging its thumb sets it" {
  set_time_limit(120s)
  (tab, slider) = (open_targets(), slider_for("Bearing cocoa"))
  top = tab.bounding_box(slider).y
  slide(tab, slider, 0.8, 0.0, 40.0)
  tab.finger_up()
  expect tab.bounding_box(slider).y > top
  expect bearing_target(tab) == "At least 20% shade, and at most 40%"
  expect removal_total(tab) == 64
  tab.reload()
  expect removal_total(tab) == 64 and saved_plan(tab) == example_plan()

  tab.click("Targets")
  width = tab.bounding_box(slider).width
  slide(tab, slider, upper_thumb_at(0.4, width) / width, 0.4 * (width - 32.0), 0.0)
  tab.finger_up()
  expect bearing_target(tab) == "At least 20% shade, and at most 80%"
  expect removal_years(tab) == ["3", "4", "5"] and removal_total(tab) == 24
  tab.click("Undo")
  expect bearing_target(tab) == "At least 20% shade, and at most 40%"
  expect removal_total(tab) == 64 and tab.is_disabled("Undo")
}

const sliders: List<Text> = [
  "Year",
  slider_for("Seedlings"),
  slider_for("Young cocoa"),
  slider_for("Bearing cocoa"),
]

test "a touch that scrolls or is interrupted changes nothing, anywhere on any slider" {
  set_time_limit(120s)
  (tab, slider) = (open_targets(), each(sliders))

  // A target's slider is two of the browser's. Any slider that's added belongs in the list.
  expect tab.count(css(`[type="range"]`)) == 2 * sliders.size - 1
  before = tab.screen()
  for share in [0.05, 0.22, 0.45, 0.8] {
    for (right, down, is_interrupted) in [
      (0.0, 40.0, false), (10.0, -40.0, false), (40.0, 0.0, true),
    ] {
      slide(tab, slider, share, right, down)
      if is_interrupted { tab.cancel_touch() } else { tab.finger_up() }
      expect tab.screen() == before and saved_plan(tab) == example_plan()
    }
  }

  // It's still ready for a tap or a drag that's meant.
  for right in [0.0, 30.0] {
    earlier = tab.screen()
    slide(tab, slider, 0.8, right, 0.0)
    tab.finger_up()
    expect tab.screen() != earlier and (saved_plan(tab) == example_plan()) == (slider == "Year")
  }
}

test "scrolling from the year's slider doesn't stop Play" {
  tab = open_targets()
  tab.click("Play the years")
  slide(tab, "Year", 0.8, 0.0, 40.0)
  tab.finger_up()
  wait(1s)
  expect tab.value("Year") == "6" and tab.is_visible("Pause")
}

test "a thumb that's held by mouse changes only its figure, and the whole drag is one Undo" {
  set_time_limit(120s)
  (tab, slider) = (open_with(example_plan()), slider_for("Bearing cocoa"))
  tab.click("Targets")
  box = tab.bounding_box(slider)
  Hand.mouse.press(tab, slider, upper_thumb_at(0.4, box.width), box.height / 2.0)
  Hand.mouse.move(tab, slider, upper_thumb_at(0.6, box.width), box.height / 2.0)
  expect bearing_target(tab) == "At least 20% shade, and at most 60%" and removal_total(tab) == 64
  Hand.mouse.move(tab, slider, upper_thumb_at(0.8, box.width), box.height / 2.0)
  Hand.mouse.lift(tab)
  expect bearing_target(tab) == "At least 20% shade, and at most 80%" and removal_total(tab) == 24
  tab.click("Undo")
  expect bearing_target(tab) == "At least 20% shade, and at most 40%" and tab.is_disabled("Undo")
}
