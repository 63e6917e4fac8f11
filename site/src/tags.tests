// Fixing the tags, so that the sheets go on matching the stakes in the field.
import test_tabs { BrowserTab, css, open_tab }
import ./helpers { at, click_map, drag, enter, open_with, saved_plan, small_plan }
import ./rules/ground { Spot }

with test_tabs

// What a team does before it goes out with the stakes.
fn stake_out(tab: BrowserTab) { tab.click("Field sheets") }

// The example, once it's been staked out and B1 has been erased.
fn example_without_b1() -> BrowserTab {
  tab = open_tab("/")
  stake_out(tab)
  tab.click("Plan")
  tab.click("Erase")
  click_map(tab, at(30, 30))
  tab.reload()
  tab.click("Field sheets")
  tab
}

test "after an erasure and a reload, the calendar still names the trees as they were staked" {
  tab = example_without_b1()
  visits = tab.texts(css("#removals tbody tr"))
  expect visits.any(visit => visit.starts_with("Year 5 B10 1 "))
  expect visits.any(visit => visit.starts_with("Year 7 B2, B24, B26, B42, B48 5 "))
  expect tab.is_visible("Never remove: B62, B63, B64")
}

// The tag at each shade tree on the printed map.
fn printed_tags(tab: BrowserTab) -> Map<Spot, Text> {
  tab.click("Field sheets")
  Map.of(saved_plan(tab).plot.shade_trees(), tree => {
    stake = css(`.stake[transform="translate(` + "{tree.spot.x} {tree.spot.y}" + `)"]`)
    (tree.spot, tab.texts(stake)[0].replace("♥", ""))
  })
}

// `opener` is what's clicked to bring the control into view.
table Edit    | opener: Str {
  erase_first | "Erase"
  erase_last  | "Erase"
  move        | "Select"
  keep        | "Keep"
  row         | "Plant banana"
  fill        | "Plant banana"
  clear       | "Plant banana"
  shrink      | "Plot"
}

// Makes the edit on the small plan, and does to the stakes what someone in the field would.
fn Edit.make(self, tab: BrowserTab, edit stakes: Map<Spot, Text>) {
  tab.click("Plan")
  tab.click(@opener)
  match self {
    :erase_first => click_map(tab, at(40, 50))
    :erase_last => click_map(tab, at(210, 50))
    :move => {
      drag(tab, at(40, 50), at(100, 180))
      stakes[at(100, 180)] = copy stakes[at(40, 50)]
    }
    :keep => click_map(tab, at(60, 50))
    :row => drag(tab, at(160, 20), at(100, 20))
    :fill => tab.click("Replace with a full grid")
    :clear => tab.click("Clear banana")
    :shrink => enter(tab, "West to east (m)", "20")
  }
}

test "after any edit, each staked tree has its tag, and each new one a tag that's never been used" {
  set_time_limit(120s)
  tab = open_with(small_plan())
  stake_out(tab)
  var stakes = printed_tags(tab)
  each(Edit.all).make(tab, edit stakes)
  tab.reload()
  tab.click("Plant banana")
  click_map(tab, at(0, 0))

  printed = printed_tags(tab)
  expect printed.has(at(0, 0)) and Set.of(printed.values()).size == printed.size
  for spot, tag in printed {
    if stakes.get(spot) is some(staked) {
      expect tag == staked
    } else {
      expect not stakes.values().has(tag)
    }
  }
}
