// A length in a field. A plain number would take a decimal comma only in some languages.
import unicode
import ../rules/ground { Meters }

pub data TypedLength { meters: Meters }

pub TypedLength is Shown {
  fn text(self) -> Text { "{@meters}" }
}

pub TypedLength is FromText {
  fn read(text: Str) -> TypedLength? {
    var plain = ""
    for c in text.chars {
      if c is ',' | '٫' {
        plain.push('.')
      } else if unicode.digit_value(c) is some(digit) {
        plain.add("{digit}")
      } else {
        plain.push_char(c)
      }
    }

    // Only tenths are taken, so that 1,000 is never read as 1.
    if plain.cut('.').1 is some(tenths) and tenths.size > 1 { return none }
    TypedLength { meters: try Meters.read(plain) }
  }
}

pub type TypedWidth = TypedLength where 1.0 <= it.meters <= 40.0, "Enter a width from 1 to 40 m."
pub type TypedSide = TypedLength where 10.0 <= it.meters <= 100.0, "Enter from 10 to 100 m."

pub type TypedSpacing = TypedLength
  where 1.0 <= it.meters <= 50.0, "Enter a spacing from 1 to 50 m."

pub fn typed_width(meters: Meters) -> TypedWidth { TypedLength { meters } }

pub fn typed_side(decimeters: Int) -> TypedSide { TypedLength { meters: Meters.units(decimeters) } }

pub fn typed_spacing(meters: Meters) -> TypedSpacing { TypedLength { meters } }
