import test_tabs { css }
import ../testing/driving { open_with }
import ../testing/plans { at, old_mahogany_plan, old_tree, small_plan }

test "the side view draws the trees that stand, as far as they've grown" with test_tabs {
  tab = open_with(small_plan())
  tab.click("Side")
  tab.type("Year", "3")
  expect tab.count(css(".tree.banana")) == 3
  tab.type("Year", "6")
  expect tab.attribute(css(".tree.mahogany"), "transform") == "scale(0.5)"
  tab.type("Year", "12")
  expect tab.attribute(css("g:has(> .tree.banana)"), "transform") == "translate(210 0)"
  tab.click("Keep")
  expect tab.is_visible(css("#map"))
}

test "an old tree is marked and has its own width, even in line with a planned one" with test_tabs {
  var plan = old_mahogany_plan()
  plan.plot.add_all(:mahogany, [at(140, 150)])
  plan.plot.add(old_tree(:terminalia, at(20, 20), 32.0))
  tab = open_with(plan)
  tab.type("Year", "3")
  expect tab.attribute(css("#map .old.mahogany"), "transform") == "scale(0.75)"
  expect tab.attribute(css("#map .mahogany:not(.old)"), "transform") == "scale(0.37)"
  expect tab.count(css("#map .old-trunk")) == 2 and tab.count(css(`#map .old-trunk[cy="150"]`)) == 0

  tab.click("Side")
  expect tab.attribute(css(".tree.old.mahogany"), "transform") == "scale(0.5)"
  expect tab.count(css(".tree.mahogany:not(.old)")) == 1 and tab.count(css(".roots")) == 2
  expect tab.attribute(css(".tree.terminalia"), "transform") == "scale(1)"
  expect tab.count(css(`.terminalia .foliage[transform*="scale(3.2 "]`)) == 1
}
