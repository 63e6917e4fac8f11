// Fixing the tags, so that the sheets go on matching the stakes in the field.
import json
import test_tabs { BrowserTab, css, open_tab, role, wait }
import ./rules/ground { Area, Spot }
import ./testing/driving {
  choose, click_map, drag, enter, open_file, open_with, saved_plan, store_plan,
}
import ./testing/plans { at, small_plan }
import ./testing/reading { calendar_for, rows_in, selected_title }

with test_tabs

// What a team does before it goes out with the stakes.
fn stake_out(tab: BrowserTab) {
  tab.click("Field sheets")
  tab.click("Fix the tags")
}

fn draft_notices(tab: BrowserTab) -> Int {
  tab.count(css("article > p", text: "Draft: tags may change. Fix the tags before staking."))
}

// The example, once it's been staked out and B1 has been erased.
fn example_without_b1() -> BrowserTab {
  tab = open_tab("/")
  stake_out(tab)
  tab.click("Plan")
  tab.click("Erase")
  click_map(tab, at(30, 30))
  tab.reload()
  tab.click("Field sheets")
  tab
}

test "after an erasure and a reload, the calendar still names the trees as they were staked" {
  set_time_limit(120s)
  tab = example_without_b1()
  expect calendar_for(tab, 5)[1..] == ["3 m Banana 30 m B10 1"]
  expect tab.texts(css(`.visit[data-year="7"] td:nth-child(4)`)).join(", ")
    == "B2, B24, B26, B42, B48"
  expect tab.is_visible("Never remove: B62, B63, B64")
}

test "each sheet says that it's a draft, on screen and on paper, until the tags are fixed" {
  tab = open_tab("/")
  tab.click("Print")
  wait(1s)
  expect draft_notices(tab) == 3 and tab.is_visible(role(:button, "Fix the tags"))
  tab.set_printing(true)
  expect draft_notices(tab) == 3 and not tab.is_visible(role(:button, "Fix the tags"))
  tab.set_printing(false)
  tab.click("Fix the tags")
  expect not tab.has_text(css("body"), "Draft") and tab.is_focused("Renumber the tags")
  tab.click("Undo")
  expect draft_notices(tab) == 3
}

test "the example and an empty plot are drafts, even after a plan whose tags were fixed" {
  set_time_limit(120s)
  tab = open_tab("/")
  stake_out(tab)
  choose(tab, each("Load the example", "Start an empty plot"))
  tab.click("Replace")
  expect draft_notices(tab) == 3
}

fn tag_at(tab: BrowserTab, spot: Spot) -> Text {
  tab.click("Select")
  click_map(tab, spot)
  selected_title(tab)[0]
}

fn plant_banana(tab: BrowserTab, spot: Spot) {
  tab.click("Plan")
  tab.click("Plant banana")
  click_map(tab, spot)
}

test "a new plant takes the next number, a moved one keeps its own, and a file has them all" {
  set_time_limit(120s)
  tab = example_without_b1()
  plant_banana(tab, at(30, 30))
  tab.click("Field sheets")
  expect rows_in(tab, "#staking")[1] == "3 m Banana 3 m to 33 m, every 3 m B70, B2–B11 11"

  tab.click("Plan")
  expect tag_at(tab, at(30, 30)) == "Banana B70"
  tab.click("Erase this plant")
  plant_banana(tab, at(30, 30))
  expect tag_at(tab, at(30, 30)) == "Banana B71"
  drag(tab, at(60, 30), at(60, 5))
  expect tag_at(tab, at(60, 5)) == "Banana B2"

  choose(tab, "Save to a file")
  phone = open_tab("/", browser: "phone")
  open_file(phone, tab.downloads()[0].body)
  for device in [tab, phone] { device.click("Field sheets") }
  expect phone.texts(css("article")) == tab.texts(css("article"))
  plant_banana(phone, at(0, 0))
  expect tag_at(phone, at(0, 0)) == "Banana B72"
}

test "Undo puts the numbering back" {
  tab = open_with(small_plan())
  stake_out(tab)
  plant_banana(tab, at(0, 0))
  tab.click("Undo")
  plant_banana(tab, at(100, 100))
  expect tag_at(tab, at(100, 100)) == "Banana B4"
}

test "renumbering warns first, makes the plan a draft, and can be undone" {
  set_time_limit(120s)
  tab = example_without_b1()
  fixed = saved_plan(tab)
  tab.click("Renumber the tags")
  expect tab.has_text(css("dialog"), "in the field will no longer match")
  tab.click("Cancel")
  expect saved_plan(tab) == fixed and tab.is_disabled("Undo")

  tab.click("Renumber the tags")
  tab.click("Renumber")
  expect draft_notices(tab) == 3 and tab.is_visible("Never remove: B61, B62, B63")
  tab.click("Undo")
  expect draft_notices(tab) == 0 and tab.is_visible("Never remove: B62, B63, B64")
}

test "fixing changes no tag that another tab has fixed unheard" {
  var staked = small_plan()
  staked.plot.fix_tags()
  staked.plot.erase(Area { from: at(40, 50), to: at(40, 50) })
  tab = open_with(small_plan())
  tab.click("Field sheets")
  store_plan(tab, staked, is_heard: false)
  tab.click("Fix the tags")
  expect saved_plan(tab) == staked and draft_notices(tab) == 0
}

test "a file that gives one tag to two plants is refused" {
  var staked = small_plan()
  staked.plot.fix_tags()
  tab = open_with(small_plan())
  open_file(tab, json.encode(staked).replace(`"number":2`, `"number":1`))
  expect tab.is_visible("That file isn't a shade tree plan.") and saved_plan(tab) == small_plan()
}

// The tag at each shade tree on the printed map.
fn printed_tags(tab: BrowserTab) -> Map<Spot, Text> {
  tab.click("Field sheets")
  Map.of(saved_plan(tab).plot.shade_trees(), tree => {
    stake = css(`.stake[transform="translate(` + "{tree.spot.x} {tree.spot.y}" + `)"]`)
    (tree.spot, tab.texts(stake)[0].replace("♥", ""))
  })
}

// `opener` is what's clicked to bring the control into view.
table Edit    | opener: Str {
  erase_first | "Erase"
  erase_last  | "Erase"
  move        | "Select"
  keep        | "Keep"
  row         | "Plant banana"
  fill        | "Plant banana"
  clear       | "Plant banana"
  shrink      | "Plot"
}

// Makes the edit on the small plan, and does to the stakes what someone in the field would.
fn Edit.make(self, tab: BrowserTab, edit stakes: Map<Spot, Text>) {
  tab.click("Plan")
  tab.click(@opener)
  match self {
    :erase_first => click_map(tab, at(40, 50))
    :erase_last => click_map(tab, at(210, 50))
    :move => {
      drag(tab, at(40, 50), at(100, 180))
      stakes[at(100, 180)] = copy stakes[at(40, 50)]
    }
    :keep => click_map(tab, at(60, 50))
    :row => drag(tab, at(160, 20), at(100, 20))
    :fill => tab.click("Replace with a full grid")
    :clear => tab.click("Clear banana")
    :shrink => enter(tab, "West to east (m)", "20")
  }
}

test "after any edit, each staked tree has its tag, and each new one a tag that's never been used" {
  set_time_limit(120s)
  tab = open_with(small_plan())
  stake_out(tab)
  var stakes = printed_tags(tab)
  each(Edit.all).make(tab, edit stakes)
  tab.reload()
  tab.click("Plant banana")
  click_map(tab, at(0, 0))

  printed = printed_tags(tab)
  expect printed.has(at(0, 0)) and Set.of(printed.values()).size == printed.size
  for spot, tag in printed {
    if stakes.get(spot) is some(staked) {
      expect tag == staked
    } else {
      expect not stakes.values().has(tag)
    }
  }
}
