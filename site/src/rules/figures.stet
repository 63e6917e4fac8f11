// The figures that people type: how each is read, and what to say of one that's turned down.
import unicode
import ./ground { Meters }
import ./layout { Spacing }
import ./order { SparePercent }
import ./plot { HarvestYear, Side }
import ./shade { CrownWidth, Density, GrowingYears }

pub data Figure<T> { read: fn(Str) -> T?, rule: Text, is_length: Bool = false }

pub const side = Figure<Side> {
  read: read_side,
  rule: "A side is from 10 to 100 m, in tenths.",
  is_length: true,
}

pub const spacing = Figure<Spacing> {
  read: read_spacing,
  rule: "A spacing is from 1 to 50 m, in tenths.",
  is_length: true,
}

pub const width = Figure<CrownWidth> {
  read: read_width,
  rule: "A crown's width is from 1 to 40 m, in tenths.",
  is_length: true,
}

pub const years = Figure<GrowingYears> {
  read: read_years,
  rule: "The years to grow are a whole number from 1 to 60.",
}

pub const density = Figure<Density> {
  read: read_density,
  rule: "A crown's shade is a whole number from 1 to 99 percent.",
}

pub const spares = Figure<SparePercent> {
  read: read_spares,
  rule: "The spares are a whole number from 0 to 100 percent.",
}

pub const harvest_year = Figure<HarvestYear?> {
  read: read_harvest_year,
  rule: "A harvest year is a whole number from 2 to 20. Leave it empty for no harvest.",
}

fn read_side(text: Str) -> Side? { Side.of((try length_in(text)).units) }

fn read_spacing(text: Str) -> Spacing? { Spacing.of(try length_in(text)) }

fn read_width(text: Str) -> CrownWidth? { CrownWidth.of(try length_in(text)) }

fn read_years(text: Str) -> GrowingYears? { GrowingYears.of(try respelled(text).to_int()) }

fn read_density(text: Str) -> Density? { Density.of(try respelled(text).to_int()) }

fn read_spares(text: Str) -> SparePercent? { SparePercent.of(try respelled(text).to_int()) }

// An empty field is taken, and means no harvest.
fn read_harvest_year(text: Str) -> HarvestYear?? {
  if respelled(text).is_empty() { return some(none) }
  some(try HarvestYear.of(try respelled(text).to_int()))
}

// Only tenths are taken, with one zero after them at most, so that 1,000 is never read as 1.
fn length_in(text: Str) -> Meters? {
  plain = respelled(text)
  match plain.cut('.').1?.size else 0 {
    0 | 1 => Meters.read(plain)
    2 => Meters.read(try plain.strip_suffix("0"))
    else => none
  }
}

// The text with ASCII digits and a decimal point, whatever language it was typed in.
fn respelled(text: Str) -> Text {
  var plain = ""
  for c in unicode.trim(text).chars {
    if c is ',' | '٫' {
      plain.push('.')
    } else if unicode.digit_value(c) is some(digit) {
      plain.add("{digit}")
    } else {
      plain.push_char(c)
    }
  }

  plain
}
