import test_tabs { css }
import ../helpers { open_with, small_plan }

test "the side view draws the trees that stand, as far as they've grown" with test_tabs {
  tab = open_with(small_plan())
  tab.click("Side")
  tab.type("Year", "3")
  expect tab.count(css(".tree.banana")) == 3
  tab.type("Year", "6")
  expect tab.attribute(css(".tree.mahogany"), "transform") == "scale(0.5)"
  tab.type("Year", "12")
  expect tab.attribute(css("g:has(> .tree.banana)"), "transform") == "translate(210 0)"
  tab.click("Keep")
  expect tab.is_visible(css("#map"))
}
