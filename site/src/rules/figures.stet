// The figures that people type: how each is read, and what to say of one that's turned down.
import unicode
import ./ground { Meters, in_meters }
import ./layout { Spacing }
import ./order { SparePercent }
import ./plant { HarvestYear }
import ./plot { Side }
import ./shade { CrownWidth, Density, GrowingYears }

// `rule` says what `read` takes. Its limits are found by asking the figure's type as the page is
// built, so a range is written only in that type's `where`.
pub data Figure<T> { read: fn(Str) -> T?, rule: Text, is_length: Bool = false }

pub const side = length("A side is", side_of)
pub const spacing = length("A spacing is", Spacing.of)
pub const width = length("A crown's width is", CrownWidth.of)
pub const years = whole_number("The years to grow are", GrowingYears.of)
pub const density = whole_number("A crown's shade is", Density.of, unit: " percent")
pub const spares = whole_number("The spares are", SparePercent.of, unit: " percent")

const harvest_years = whole_range(HarvestYear.of)
const no_harvest = "Leave it empty for no harvest."

pub const harvest_year = Figure<HarvestYear?> {
  read: read_harvest_year,
  rule: "A harvest year is a whole number {harvest_years}. {no_harvest}",
}

pub const harvest_year_tip = "A year {harvest_years}. {no_harvest}"

fn side_of(meters: Meters) -> Side? { Side.of(meters.units) }

fn length<T: Owned>(opening: Str, take of: fn(Meters) -> T?) -> Figure<T> {
  (least, most) = limits(units => of(Meters.units(units)) is not none)
  rule = "{opening} from {in_meters(least).replace(" m", "")} to {in_meters(most)}, in tenths."
  Figure { read: read_length(_, of), rule, is_length: true }
}

fn whole_number<T: Owned>(opening: Str, take of: fn(Int) -> T?, unit: Str = "") -> Figure<T> {
  Figure {
    read: read_whole_number(_, of),
    rule: "{opening} a whole number {whole_range(of)}{unit}.",
  }
}

fn whole_range<T>(of: fn(Int) -> T?) -> Text {
  (least, most) = limits(number => of(number) is not none)
  "from {least} to {most}"
}

// The first and the last number that's taken, counting up from 0.
fn limits(is_taken: fn(Int) -> Bool) -> (Int, Int) {
  var least = 0
  while not is_taken(least) { least += 1 }
  var most = least
  while is_taken(most + 1) { most += 1 }
  (least, most)
}

fn read_length<T: Owned>(text: Str, take of: fn(Meters) -> T?) -> T? { of(try length_in(text)) }

fn read_whole_number<T: Owned>(text: Str, take of: fn(Int) -> T?) -> T? {
  of(try respelled(text).to_int())
}

// An empty field is taken, and means no harvest.
fn read_harvest_year(text: Str) -> HarvestYear?? {
  if respelled(text).is_empty() { return some(none) }
  some(try read_whole_number(text, HarvestYear.of))
}

// Only tenths are taken, with one zero after them at most, so that 1,000 is never read as 1.
fn length_in(text: Str) -> Meters? {
  plain = respelled(text)
  match plain.cut('.').1?.size else 0 {
    0 | 1 => Meters.read(plain)
    2 => Meters.read(try plain.strip_suffix("0"))
    else => none
  }
}

// The text with ASCII digits and a decimal point, whatever language it was typed in.
fn respelled(text: Str) -> Text {
  var plain = ""
  for c in unicode.trim(text).chars {
    if c is ',' | '٫' {
      plain.push('.')
    } else if unicode.digit_value(c) is some(digit) {
      plain.add("{digit}")
    } else {
      plain.push_char(c)
    }
  }

  plain
}
