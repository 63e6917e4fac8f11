fn tenths_in(text: Str) -> Int? { length_in(text)?.units }

test "a length has a point or a comma, and is in tenths" {
  expect ["20,5", "20.5", "٢٠٫٥"].all(text => tenths_in(text) == 205) and tenths_in("20") == 200
  expect ["1,000", "1.000", "20,55", "2,0,5", "1.2,5", ",", "", "wide"].all(
    text => tenths_in(text) is none
  )
}

type Digit = Int where 0 <= it <= 9

test "a second decimal digit is taken just if it's zero, and a third never is" (
  whole: u8,
  first: Digit,
  second: Digit,
) {
  text = "{whole}{each(".", ",")}{first}"
  expect tenths_in("{text}0") == Int(whole) * 10 + first
  expect (tenths_in("{text}{second}") is none) == (second != 0)
  expect tenths_in("{text}{second}0") is none
}

test "each figure's range is put in words" {
  expect side.rule == "A side is from 10 to 100 m, in tenths."
  expect spacing.rule == "A spacing is from 1 to 50 m, in tenths."
  expect width.rule == "A crown's width is from 1 to 40 m, in tenths."
  expect years.rule == "The years to grow are a whole number from 1 to 60."
  expect density.rule == "A crown's shade is a whole number from 1 to 99 percent."
  expect spares.rule == "The spares are a whole number from 0 to 100 percent."
  expect harvest_year.rule
    == "A harvest year is a whole number from 2 to 20. Leave it empty for no harvest."
  expect harvest_year_tip == "A year from 2 to 20. Leave it empty for no harvest."
}
