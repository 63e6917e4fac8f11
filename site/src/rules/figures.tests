fn tenths_in(text: Str) -> Int? { length_in(text)?.units }

test "a length has a point or a comma, and is in tenths" {
  expect ["20,5", "20.5", "٢٠٫٥"].all(text => tenths_in(text) == 205) and tenths_in("20") == 200
  expect ["1,000", "1.000", "20,55", "2,0,5", "1.2,5", ",", "", "wide"].all(
    text => tenths_in(text) is none
  )
}

type Digit = Int where 0 <= it <= 9

test "a second decimal digit is taken just if it's zero, and a third never is" (
  whole: u8,
  first: Digit,
  second: Digit,
) {
  text = "{whole}{each(".", ",")}{first}"
  expect tenths_in("{text}0") == Int(whole) * 10 + first
  expect (tenths_in("{text}{second}") is none) == (second != 0)
  expect tenths_in("{text}{second}0") is none
}
