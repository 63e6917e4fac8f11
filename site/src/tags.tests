// Fixing the tags, so that the sheets go on matching the stakes in the field.
import test_tabs { BrowserTab, css, open_tab }
import ./helpers { at, click_map }

with test_tabs

// What a team does before it goes out with the stakes.
fn stake_out(tab: BrowserTab) { tab.click("Field sheets") }

// The example, once it's been staked out and B1 has been erased.
fn example_without_b1() -> BrowserTab {
  tab = open_tab("/")
  stake_out(tab)
  tab.click("Plan")
  tab.click("Erase")
  click_map(tab, at(30, 30))
  tab.reload()
  tab.click("Field sheets")
  tab
}

test "after an erasure and a reload, the calendar still names the trees as they were staked" {
  tab = example_without_b1()
  visits = tab.texts(css("#removals tbody tr"))
  expect visits.any(visit => visit.starts_with("Year 5 B10 1 "))
  expect visits.any(visit => visit.starts_with("Year 7 B2, B24, B26, B42, B48 5 "))
  expect tab.is_visible("Never remove: B62, B63, B64")
}
