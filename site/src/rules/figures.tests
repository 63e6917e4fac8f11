import test_tabs { in_row, open_blank_tab }
import ../testing/driving { drag, enter, saved_plan, saved_spots, visit_with }
import ../testing/plans { at, small_plan }
import ../testing/reading { notices }

fn tenths_in(text: Str) -> Int? { length_in(text)?.units }

test "a length has a point or a comma, and is in tenths" {
  expect ["20,5", "20.5", "٢٠٫٥"].all(text => tenths_in(text) == 205) and tenths_in("20") == 200
  expect ["1,000", "1.000", "20,55", "2,0,5", "1.2,5", ",", "", "wide"].all(
    text => tenths_in(text) is none
  )
}

type Digit = Int where 0 <= it <= 9

test "a second decimal digit is taken just if it's zero, and a third never is" (
  whole: u8,
  first: Digit,
  second: Digit,
) {
  text = "{whole}{each(".", ",")}{first}"
  expect tenths_in("{text}0") == Int(whole) * 10 + first
  expect (tenths_in("{text}{second}") is none) == (second != 0)
  expect tenths_in("{text}{second}0") is none
}

test "every length takes a decimal comma or a point, whatever the browser's language"
    with test_tabs {
  set_time_limit(120s)
  (tab, mark) = (open_blank_tab(), each(",", "."))
  tab.set_language(each("en", "de"))
  visit_with(tab, small_plan())
  tab.click("Crowns")
  enter(tab, in_row("Banana", "Full width (m)"), "5{mark}5")
  tab.click("Plot")
  enter(tab, "West to east (m)", "30{mark}5")
  enter(tab, "North to south (m)", "21{mark}5")
  tab.click("Plant gliricidia")
  tab.type("Spacing (m)", "2{mark}5")
  drag(tab, at(100, 20), at(130, 20))

  plan = saved_plan(tab)
  expect plan.crowns.get(:banana).width == 5.5 and (plan.plot.width, plan.plot.length) == (305, 215)
  expect saved_spots(tab, :gliricidia) == [at(100, 20), at(125, 20)]
  expect notices(tab) == []
}
