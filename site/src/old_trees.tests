// Trees that are already standing, from the map to the sheets.
import test_tabs { BrowserTab, css, in_row, open_tab, wait }
import ./rules/example { example_plan }
import ./rules/plant { OldTree }
import ./rules/shade { CrownWidth }
import ./rules/species { Species }
import ./testing/driving {
  choose, click_map, drag, enter, open_file, open_with, saved_plan, store_plan,
}
import ./testing/plans { at, busy_plan, old_mahogany_plan, old_tree, small_plan }
import ./testing/reading { listed_tags, removal_counts, removal_years, rows_in, selected_title }

with test_tabs

const old_switch = "It's already standing"

test "the example's terminalias are switched to old, and back" {
  set_time_limit(120s)
  (tab, spots) = (open_with(example_plan()), [at(60, 60), at(300, 60), at(180, 180)])
  tab.type("Year", "1")
  for i, spot in spots {
    click_map(tab, spot)
    tab.click(old_switch)
    expect tab.texts(css(".inspector h3, #year-width"))
      == ["Terminalia T{i + 1}", "16 m wide in year 1"]
  }

  expect tab.texts(css(".verdicts strong")) == ["2", "94", "0"]
  expect rows_in(tab, "#census").has("Terminalia 3 0 0 3")
  expect removal_years(tab) == ["3", "6", "7", "10", "11"]
  expect removal_counts(tab) == ["32", "18", "2", "1", "11"]
  tab.click("Field sheets")
  expect tab.has_text(css("#order-total"), "189 plants in all, for 170 stakes.")
  expect not tab.has_text(css("#order"), "Terminalia")
  expect not tab.has_text(css("#staking > .compact"), "Terminalia")
  expect tab.has_text(css("#old-trees"), "Terminalia")

  tab.click("Plan")
  for spot in spots {
    click_map(tab, spot)
    tab.click(old_switch)
  }

  expect saved_plan(tab) == example_plan()
}

fn widths_in(tab: BrowserTab, years: [Int]) -> List<Text> {
  var widths = List<Text>()
  for year in years {
    tab.type("Year", "{year}")
    widths.push(tab.texts(css("#year-width"))[0].replace(" m wide in year {year}", ""))
  }

  widths
}

test "an old tree's panel gives each year's width, and takes its width today" {
  set_time_limit(120s)
  tab = open_with(old_mahogany_plan())
  click_map(tab, at(140, 100))
  expect widths_in(tab, [1, 2, 3, 8, 9, 20]) == ["5", "6.2", "7.5", "13.7", "15", "15"]
  expect not tab.is_visible("Its shade (%)") and not tab.is_visible("Name")
  tab.click("Crowns")
  enter(tab, in_row("Mahogany", "Full width (m)"), "10")
  expect widths_in(tab, [1, 2, 3, 6, 7]) == ["5", "5.8", "6.6", "9.1", "10"]
  expect tab.value("Width today (m)") == "5.0"

  enter(tab, "Width today (m)", "20,5")
  expect widths_in(tab, [1, 2, 20]) == ["20.5", "20.5", "20.5"]
  before = saved_plan(tab)
  enter(tab, "Width today (m)", "41")
  click_map(tab, at(100, 100))
  expect saved_plan(tab) == before and tab.has_text(css(".inspector"), "On target: 23%")
  expect not tab.is_visible(old_switch)
}

test "a kept tree is switched without a question, and starts at the grower's full width" {
  var plan = small_plan()
  plan.crowns.edited[:banana] = plan.crowns.get(:gliricidia)
  plan.plot.set_kept(at(60, 50), true)
  plan.plot.fix_tags()
  tab = open_with(plan)
  click_map(tab, at(60, 50))
  tab.click(old_switch)
  expect selected_title(tab) == ["Banana B2"] and tab.is_checked("Keep this tree")
  expect tab.value("Width today (m)") == "7.0"
  tab.click("Undo")
  expect saved_plan(tab) == plan
}

test "an Other tree has its own shade and name, and can't be switched" {
  var plan = small_plan()
  plan.plot.add(old_tree(:other, at(200, 160), 10.0))
  tab = open_with(plan)
  click_map(tab, at(200, 160))
  expect tab.texts(css(".inspector :is(h3, p)"))
    == ["Other O1", "It's a forest or fruit tree, so it's never proposed for removal."]
  expect not tab.is_visible(old_switch)
  for text in ["80", "100", "0"] { enter(tab, "Its shade (%)", text) }
  enter(tab, "Name", " Mango ")
  expect selected_title(tab) == ["Mango O1"]
  tab.reload()
  expect saved_plan(tab).plot.plant_at(at(200, 160))?.today
    == OldTree { width: 10.0, density: 80, name: "Mango" }

  // From 1 m away, 98% of its cover lets through 21% of the light.
  click_map(tab, at(200, 150))
  expect tab.has_text(css(".inspector"), "Too much shade: 79%")
}

test "a tree's panel builds on what another tab has made of it unheard" {
  var plan = small_plan()
  plan.plot.add(old_tree(:other, at(200, 160), 10.0))
  tab = open_with(plan)
  click_map(tab, at(50, 90))
  plan.plot.set_today(at(50, 90), OldTree { width: 6.0 })
  store_plan(tab, plan, is_heard: false)
  tab.click(old_switch)
  expect saved_plan(tab) == plan

  click_map(tab, at(200, 160))
  plan.plot.set_today(at(200, 160), OldTree { width: 10.0, name: "Mango" })
  store_plan(tab, plan, is_heard: false)
  enter(tab, "Width today (m)", "7")
  expect saved_plan(tab).plot.plant_at(at(200, 160))?.today == OldTree { width: 7.0, name: "Mango" }
}

// The example, once its tags are fixed and an Other tree has been placed in the middle.
fn example_with_o1() -> BrowserTab {
  tab = open_tab("/")
  for control in ["Field sheets", "Fix the tags", "Plan", "Already standing"] { tab.click(control) }
  click_map(tab, at(140, 140))
  tab
}

test "an Other tree takes a cocoa tree's place, and goes into a file with its name" {
  set_time_limit(120s)
  tab = example_with_o1()
  expect selected_title(tab) == ["Other O1"]
  expect tab.is_visible("C53 was taken out. Each plant needs 1 m to itself.")
  expect tab.value("Width today (m)") == "10.0" and tab.value("Its shade (%)") == "50"
  tab.type("Year", "1")
  expect listed_tags(tab) == ["B34", "B35", "B43", "B44", "B53"]
  expect tab.has_text(css(".early-cuts"), "5 trees would be cut")
  enter(tab, "Name", "Iroko")
  choose(tab, "Save to a file")

  phone = open_tab("/", browser: "phone")
  open_file(phone, tab.downloads()[0].body)
  phone.click("Field sheets")
  expect rows_in(phone, "#old-trees") == ["O1 Iroko 14 m east, 14 m south 10 m"]
  expect rows_in(phone, "#staking")
    .has("13.5 m Cocoa 1.5 m to 10.5 m, every 3 m; 16.5 m to 34.5 m, every 3 m C49–C52, C54–C60 11")
}

test "the five bananas under it are left out, and one Undo brings them back" {
  set_time_limit(120s)
  tab = example_with_o1()
  before = saved_plan(tab)
  tab.click("Field sheets")
  tab.click("Leave them out")
  expect before.plot.plants_missing_from(saved_plan(tab).plot)
      .map(tree => (tree.species, tree.number else 0))
    == [34, 35, 43, 44, 53].map(number => (Species.banana, number))
  expect tab.count(css(".early-cuts")) == 0
  expect rows_in(tab, "#order").has("Banana suckers 64 7 71")
  tab.click("Plan")
  for (year, tags) in [("1", ""), ("2", "B22")] {
    tab.type("Year", year)
    expect listed_tags(tab).join(" ") == tags
  }

  tab.click("Undo")
  expect saved_plan(tab) == before
}

test "placing asks before it takes a kept tree, and is refused beside another old one" {
  set_time_limit(120s)
  tab = open_with(example_plan())
  tab.click("Already standing")
  click_map(tab, at(150, 215))
  expect tab.has_text(css("dialog"), ": B63.")
  tab.click("Cancel")
  expect saved_plan(tab) == example_plan() and tab.is_disabled("Undo")
  expect not tab.has_text(css("body"), "was taken out")

  click_map(tab, at(150, 215))
  tab.click("Place anyway")
  expect tab.texts(css(".count, .old-count")) == ["96", "68", "2", "3", "3", "1"]
  expect selected_title(tab) == ["Other O1"] and tab.has_text(css("body"), "B63 was taken out")
  tab.click("Undo")
  expect saved_plan(tab) == example_plan()

  wait(10s)
  click_map(tab, at(150, 220))
  placed = saved_plan(tab)
  expect placed.plot.plants == example_plan().plot.plants + [old_tree(:other, at(150, 220), 10.0)]
  expect tab.count(css("dialog")) == 0 and not tab.has_text(css("body"), "was taken out")
  click_map(tab, at(150, 225))
  expect saved_plan(tab) == placed
  expect tab.is_visible("There's no room there. Old trees need 1 m between them.")
}

test "an old tree of any species starts at its full width, and names all that it takes out" {
  (species, width) = each((Species.banana, CrownWidth(4.5)), (:terminalia, 16.0))
  tab = open_with(small_plan())
  tab.click("Already standing")
  expect tab.texts(css("option")) == ["Banana", "Gliricidia", "Terminalia", "Mahogany", "Other"]
  tab.type("Species", species.label)
  drag(tab, at(100, 100), at(200, 100))
  expect saved_plan(tab) == small_plan()
  click_map(tab, at(45, 50))
  expect saved_plan(tab).plot.plant_at(at(45, 50)) == old_tree(species, at(45, 50), width)
  expect tab.is_visible("C1, B1 were taken out. Each plant needs 1 m to itself.")
}

test "placing asks about a tree that another tab has kept unheard, even one of its own species" {
  var plan = busy_plan()
  tab = open_with(plan)
  tab.click("Already standing")
  tab.type("Species", "Banana")
  plan.plot.set_kept(at(260, 50), true)
  store_plan(tab, plan, is_heard: false)
  click_map(tab, at(260, 50))
  expect tab.has_text(css("dialog"), ": B4.") and saved_plan(tab) == plan
}

test "an old tree is moved, kept, erased and shrunk away as any tree is, but not cleared" {
  set_time_limit(120s)
  tab = open_with(old_mahogany_plan())
  for control in ["Plant mahogany", "Fill the plot", "Clear mahogany", "Select"] {
    tab.click(control)
  }

  drag(tab, at(140, 100), at(105, 100))
  expect saved_plan(tab) == old_mahogany_plan()
  drag(tab, at(140, 100), at(180, 100))
  expect saved_plan(tab).plot.shade_trees() == [old_tree(:mahogany, at(180, 100), 5.0)]
  tab.click("Keep")
  click_map(tab, at(180, 100))
  tab.click("Plot")
  enter(tab, "West to east (m)", "15")
  tab.click("Shrink anyway")
  expect saved_plan(tab).plot.shade_trees() == []
  for control in ["Undo", "Erase"] { tab.click(control) }
  click_map(tab, at(180, 100))
  tab.click("Erase anyway")
  expect saved_plan(tab).plot.shade_trees() == []
}

// What the selected tree's panel gives as its width in that year, if anything.
fn width_shown_in(tab: BrowserTab, year: Int) -> List<Text> {
  tab.type("Year", "{year}")
  tab.texts(css("#year-width"))
}

test "an old tree's panel gives no width from its harvest year on" {
  set_time_limit(120s)
  tab = open_with(example_plan())
  click_map(tab, at(60, 60))
  tab.click(old_switch)
  enter(tab, "Harvest in year", "9")
  expect selected_title(tab) == ["Terminalia T1"]
  expect width_shown_in(tab, 8) == ["16 m wide in year 8"]
  expect width_shown_in(tab, 9) == [] and width_shown_in(tab, 10) == []
}

test "an old tree's panel gives its width in the year of its removal, but not after" {
  set_time_limit(120s)
  tab = open_with(example_plan())
  click_map(tab, at(60, 30))
  tab.click(old_switch)
  expect selected_title(tab) == ["Banana B2"]
  expect width_shown_in(tab, 5) == ["4.5 m wide in year 5"]
  expect tab.has_text(css(".inspector"), "It goes this year.")
  expect width_shown_in(tab, 6) == [] and tab.is_visible("See its removal in year 5")
}
