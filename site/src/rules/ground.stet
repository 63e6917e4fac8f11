// Places on the ground. Lengths are whole decimeters, so that the rules are exact.

// A length as people type it. Its `units` are decimeters.
pub type Meters = Decimal(1)

// The largest plot is a hectare, 100 m each way.
pub const longest_side = 1000

pub type Offset = Int where 0 <= it <= longest_side

// `x` is measured east from the plot's west edge, and `y` south from its north edge.
pub data Spot { x: Offset, y: Offset }

pub fn Spot.squared_distance(self, other: Spot) -> Int {
  (east, south) = (@x - other.x, @y - other.y)
  east * east + south * south
}

pub fn Spot.directions(self) -> Text { "{in_meters(@x)} east, {in_meters(@y)} south" }

// The rectangle between two opposite corners, with its edges.
pub data Area { from: Spot, to: Spot }

pub fn Area.has(self, spot: Spot) -> Bool {
  claim result == (is_between(spot.x, @from.x, @to.x) and is_between(spot.y, @from.y, @to.y))

  min(@from.x, @to.x) <= spot.x <= max(@from.x, @to.x)
    and min(@from.y, @to.y) <= spot.y <= max(@from.y, @to.y)
}

spec fn is_between(mark: Int, one_end: Int, other_end: Int) -> Bool {
  one_end <= mark <= other_end or other_end <= mark <= one_end
}

pub fn in_meters(decimeters: Int) -> Text {
  if decimeters % 10 == 0 { "{decimeters / 10} m" } else { "{Meters.units(decimeters)} m" }
}

expect in_meters(30) == "3 m" and in_meters(5) == "0.5 m" and in_meters(125) == "12.5 m"
