import test_tabs { css, wait }
import ../rules/example { example_plan }
import ../rules/forecast { forecast }
import ../rules/ground { in_meters }
import ../rules/layout { fill, row }
import ../rules/plan { Plan }
import ../rules/plant { OldTree, Plant }
import ../rules/plot { Plot }
import ../rules/staking { StakeLine, lines_to, stake_lines }
import ../rules/tags { in_tag_order }
import ../testing/driving { enter, open_with }
import ../testing/plans { at, busy_plan, old_banana_plan, old_tree, small_plan }
import ../testing/reading { calendar_for, listed_tags, planned_counts, rows_in, whole_calendar }

with test_tabs

test "the staking plan gives every stake's place and tag" {
  tab = open_with(small_plan())
  tab.click("Field sheets")
  expect tab.texts(css("#staking header p")) == ["River field · Ama Owusu · 30 m × 20 m (0.06 ha)"]
  expect rows_in(tab, "#staking") == [
    "5 m Banana 4 m; 6 m; 21 m B1–B3 3",
    "5 m Cocoa 5 m; 20 m C1–C2 2",
    "9 m Mahogany 5 m M1 1",
    "15 m Cocoa 20 m; 23 m C3–C4 2",
  ]
  expect tab.count(css(".stake")) == 8 and tab.count(css("#old-trees, .landmark")) == 0
  expect tab.texts(css(`.stake[transform="translate(210 50)"]`)) == ["B3"]
}

test "old trees are landmarks on the map and in a list, and are neither staked nor ordered" {
  var plan = small_plan()
  plan.plot.set_today(at(60, 50), OldTree { width: 3.5 })
  plan.plot.set_kept(at(60, 50), true)
  plan.plot.set_today(at(50, 90), OldTree { width: 20.0 })
  plan.plot.add(old_tree(:other, at(280, 185), 10.0))
  plan.plot.add(Plant {
    spot: at(125, 10),
    species: :other,
    today: OldTree { width: 8.0, name: "Mango" },
  })

  tab = open_with(plan)
  expect planned_counts(tab) == ["4", "2", "0", "0", "0"]
  tab.click("Field sheets")
  expect tab.texts(css("#old-trees h3")) == ["Already standing"]
  expect rows_in(tab, "#old-trees") == [
    "B2 Banana 6 m east, 5 m south 3.5 m",
    "M1 Mahogany 5 m east, 9 m south 20 m",
    "O1 Mango 12.5 m east, 1 m south 8 m",
    "O2 Other 28 m east, 18.5 m south 10 m",
  ]
  expect tab.texts(css(".landmark")) == ["B2♥", "M1", "O2", "O1"] and tab.count(css(".stake")) == 6
  expect tab.texts(css(`.landmark[transform="translate(50 90)"]`)) == ["M1"]
  expect rows_in(tab, "#staking > .compact") == [
    "5 m Banana 4 m; 21 m B1, B3 2",
    "5 m Cocoa 5 m; 20 m C1–C2 2",
    "15 m Cocoa 20 m; 23 m C3–C4 2",
  ]
  expect rows_in(tab, "#order") == ["Cocoa seedlings 4 1 5", "Banana suckers 2 1 3"]
  expect tab.has_text(css("#order-total"), "8 plants in all, for 6 stakes.")
  expect tab.is_visible("The plot starts with 6 shade trees: 4 old and 2 planted.")
}

test "the order includes trees that will later go, and follows the share of spares" {
  tab = open_with(small_plan())
  tab.click("Field sheets")
  enter(tab, "Spares for plants that die (%)", "50")
  expect rows_in(tab, "#order")
    == ["Cocoa seedlings 4 2 6", "Banana suckers 3 2 5", "Mahogany seedlings 1 1 2"]
  expect tab.texts(css("#order-total"))
    == ["13 plants in all, for 8 stakes. Spares are 50% of each kind, rounded up."]
}

test "the calendar lists each year's removals, and the trees to keep" {
  var plan = small_plan()
  plan.plot.set_kept(at(210, 50), true)
  tab = open_with(plan)
  tab.click("Field sheets")
  expect tab.is_visible("The plot starts with 4 shade trees: 0 old and 4 planted.")
  expect whole_calendar(tab) == [
    "Year 5: remove 1 tree, with 3 left standing",
    "5 m Banana 4 m B1 1",
    "Year 10: remove 1 tree, with 2 left standing",
    "5 m Banana 6 m B2 1",
  ]
  expect tab.is_visible("Never remove: B3") and tab.is_visible(css(".stake", text: "B3♥"))
  expect tab.is_visible(
    "Shade targets: 35–70% from year 1, 30–55% from year 3, 20–40% from year 6."
  )
}

test "the calendar lists all of a year's removals, and all the trees to keep" {
  tab = open_with(busy_plan())
  tab.click("Field sheets")
  expect whole_calendar(tab) == [
    "Year 1: remove 1 tree, with 13 left standing",
    "24 m Banana 15 m B8 1",
    "Year 3: remove 1 tree, with 12 left standing",
    "25 m Banana 14 m B9 1",
    "Year 6: remove 5 trees, with 7 left standing",
    "5 m Banana 4 m; 26 m B1, B4 2",
    "5 m Gliricidia 14 m G1 1",
    "15 m Banana 16 m B7 1",
    "25 m Banana 16 m B10 1",
  ]
  expect tab.is_visible("Never remove: B3, B5, B6")

  // The printed map has the same tags at those trees.
  places = ["40 50", "260 50", "160 150", "160 250", "140 50", "240 50"]
  expect places.flat_map(place => tab.texts(css(`.stake[transform="translate(` + place + `)"]`)))
    == ["B1", "B4", "B7", "B10", "G1", "B3♥"]
}

test "the example's calendar gives each year's trees line by line" {
  tab = open_with(example_plan())
  tab.click("Field sheets")
  expect tab.texts(css("#removals h3"))
    == [(3, 16, 61), (4, 6, 55), (5, 2, 53), (6, 23, 30), (7, 4, 26), (8, 2, 24), (11, 11, 13)].map(
      ((year, removed, left)) => "Year {year}: remove {removed} trees, with {left} left standing"
    )
  expect calendar_for(tab, 5)[1..] == ["3 m Banana 6 m; 30 m B2, B10 2"]
  expect calendar_for(tab, 4)[1..] == [
    "6 m Banana 9 m; 27 m B13, B18 2",
    "9 m Banana 6 m; 30 m B21, B29 2",
    "18 m Banana 15 m; 21 m B54–B55 2",
  ]
  expect not tab.has_text(css("main"), "Already standing")
}

test "the calendar gives the place of an old tree, which has no stake" {
  tab = open_with(old_banana_plan())
  tab.click("Field sheets")
  expect calendar_for(tab, 3)
    == ["Year 3: remove 1 tree, with 2 left standing", "4 m Banana 5 m B1 1"]
}

test "a printout has all of a long table, and none of the controls" {
  var plot = Plot(100, 1000)
  plot.add_all(:cocoa, row(at(50, 10), at(50, 990), 1.0))
  tab = open_with(Plan { plot })
  if each(true, false) { tab.click("Print") } else { tab.press("ctrl+p") }
  wait(1s)
  tab.resize(700, 1000)
  tab.set_printing(true)
  expect not tab.overflows_horizontally(css("html"))
  expect tab.texts(css("h2")) == ["Staking plan", "Nursery order", "Removal calendar"]
  expect tab.count(css("#staking tbody .with-mark")) == 99
  expect not tab.is_visible("Print")
}

// Timber with gaps in its rows, and a last stage that begins in the last year, make for long lines,
// long lists of removals, and late ones.
fn large_plan() -> Plan {
  var plan = Plan { plot: Plot(900, 300) }
  fill(edit plan.plot, :cocoa, 3.0)
  fill(edit plan.plot, :mahogany, 12.0)
  fill(edit plan.plot, :banana, 3.0)
  for spot in row(at(30, 30), at(870, 30), 6.0) { plan.plot.set_kept(spot, true) }
  plan.targets.bearing_from = 20
  plan
}

fn as_row(line: StakeLine) -> Text {
  "{in_meters(line.south)} {line.species.label} {line.marks()} {line.tags()} {line.count}"
}

test "a large plan's longest lists are shown and printed whole" {
  set_time_limit(120s)
  plan = large_plan()
  (seasons, tag_at, lines) = (forecast(plan), plan.plot.tags(), stake_lines(plan.plot))
  cuts = seasons.map(season => in_tag_order(season.removed).map(tree => tag_at[tree.spot]))
  expect cuts[19].size > 50 and lines.any(line => line.marks().size > 150)

  tab = open_with(plan)
  tab.type("Year", "20")
  expect listed_tags(tab) == cuts[19]

  tab.click("Print")
  wait(1s)
  tab.resize(700, 1000)
  tab.set_printing(true)
  expect rows_in(tab, "#removals")
    == seasons.flat_map(season => lines_to(plan.plot, season.removed)).map(as_row)
  expect tab.is_visible("Never remove: {List.filled_by(15, i => "B{2 * i + 1}").join(", ")}")
  expect rows_in(tab, "#staking") == lines.map(as_row)

  expect not tab.overflows_horizontally(css("html"))
  expect not tab.overflows_horizontally(css(`.visit[data-year="20"] .lines`))
}

test "an empty plot's sheets say so" {
  tab = open_with(Plan { plot: Plot(100, 100) })
  tab.click("Field sheets")
  expect tab.is_visible("Nothing is planted yet.")
    and tab.is_visible("There's nothing to order yet.")
  expect tab.is_visible("No removals are proposed.")
}
