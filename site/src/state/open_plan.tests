import test_tabs { BrowserTab, css, in_row, open_blank_tab, wait }
import ../testing/driving { click_map, drag, enter, saved_plan, store_plan, visit_with }
import ../testing/plans { at, small_plan }

with test_tabs

// What another tab has made of the small plan. Every part differs.
fn reworked_plan() -> Plan {
  var reworked = Plan { ..small_plan(), name: "Hill field", grower: "Kofi", spare_percent: 25 }
  reworked.plot.resize(320, 220)
  reworked.plot.add(Plant { spot: at(310, 210), species: :banana, is_kept: true })
  reworked.crowns.edited[:banana] = reworked.crowns.get(:gliricidia)
  reworked.targets.bearing.minimum = 30
  reworked.targets.bearing.maximum = 50
  reworked.targets.young_from = 2
  reworked
}

// `opener` is what's clicked to bring the control into view.
table Control  | opener: Str {
  name         | "Plot"
  side         | "Plot"
  crown        | "Crowns"
  minimum      | "Targets"
  maximum      | "Targets"
  first_year   | "Targets"
  spares       | "Field sheets"
  fix_tags     | "Field sheets"
  row          | "Plant banana"
  clear        | "Plant banana"
  keep         | "Keep"
  start_empty  | "File"
  save_to_file | "File"
  print        | "Plan"
}

fn Control.use_in(self, tab: BrowserTab) {
  match self {
    :name => enter(tab, "Plot name", "Top field")
    :side => enter(tab, "West to east (m)", "50")
    :crown => enter(tab, in_row("Banana", "Years to grow"), "2")
    :minimum => tab.type(in_row("Bearing cocoa", "Minimum"), "25")
    :maximum => tab.type(in_row("Bearing cocoa", "Maximum"), "45")
    :first_year => tab.type(in_row("Bearing cocoa", "First year"), "9")
    :spares => enter(tab, "Spares for plants that die (%)", "5")
    :fix_tags => tab.click("Fix the tags")
    :row => drag(tab, at(100, 100), at(160, 100))
    :clear => tab.click("Clear banana")
    :keep => click_map(tab, at(40, 50))
    :start_empty => {
      tab.click("Start an empty plot")
      tab.click("Replace")
    }
    :save_to_file => tab.click("Save to a file")
    :print => {
      tab.click("Print")
      wait(1s)
    }
  }
}

// What's saved, downloaded and on the sheets, once the control has been used.
fn outcome(tab: BrowserTab, control: Control, is_heard: Bool) -> (Plan, List<Text>) {
  visit_with(tab, small_plan())
  tab.click(control.opener)
  store_plan(tab, reworked_plan(), is_heard: is_heard)
  earlier_files = tab.downloads().size
  control.use_in(tab)
  files = tab.downloads()[earlier_files..].map(file => file.text())
  (saved_plan(tab), files + tab.texts(css("article")))
}

test "a control does the same, whether or not its tab heard of another's change" {
  set_time_limit(120s)
  (tab, control) = (open_blank_tab(), each(Control.all))
  awake = outcome(tab, control, true)
  expect awake != (reworked_plan(), [])
  expect outcome(tab, control, false) == awake
}
