// The space that a plot is drawn in. Its unit is the decimeter, and it has a margin for the rulers.
import ../rules/ground { Offset, Spot, longest_side }
import ../rules/plot { Plot }

pub data Frame { width: Int, length: Int, margin: Int }

pub fn Frame.new(plot: Plot) -> Frame {
  Frame { width: plot.width, length: plot.length, margin: max(plot.width, plot.length) / 20 }
}

pub fn Frame.outer_width(self) -> Int { @width + 2 * @margin }

pub fn Frame.outer_length(self) -> Int { @length + 2 * @margin }

// The distance between a ruler's numbers.
pub fn Frame.tick(self) -> Int {
  if max(@width, @length) > 500 { 100 } else { 50 }
}

// Pixels to the decimeter. The drawing is centered in its element, and as large as fits.
fn Frame.scale_in(self, width: F64, height: F64) -> F64 {
  min(width / F64(@outer_width()), height / F64(@outer_length()))
}

// How far across and down an element of this size the spot is drawn, from 0 to 1.
pub fn Frame.share_of(self, spot: Spot, width: F64, height: F64) -> (F64, F64) {
  scale = @scale_in(width, height)
  x = (F64(spot.x) - F64(@width) / 2.0) * scale / width + 0.5
  y = (F64(spot.y) - F64(@length) / 2.0) * scale / height + 0.5
  (x, y)
}

// How much ground this many pixels cover.
pub fn Frame.distance_of(self, pixels: F64, event: PointerEvent) -> Offset {
  (pixels / @scale_in(event.width, event.height)).ceil().to_int_clamped(0, longest_side)
}

// Where the pointer is in the drawing.
fn Frame.position_of(self, event: PointerEvent) -> (F64, F64) {
  scale = @scale_in(event.width, event.height)
  x = (event.x - event.width / 2.0) / scale + F64(@width) / 2.0
  y = (event.y - event.height / 2.0) / scale + F64(@length) / 2.0
  (x, y)
}

pub fn Frame.is_under(self, event: PointerEvent) -> Bool {
  (x, y) = @position_of(event)
  F64(-@margin) <= x <= F64(@width + @margin) and F64(-@margin) <= y <= F64(@length + @margin)
}

// The spot of the plot that's nearest to the pointer.
pub fn Frame.spot_under(self, event: PointerEvent) -> Spot {
  (x, y) = @position_of(event)
  Spot { x: x.round().to_int_clamped(0, @width), y: y.round().to_int_clamped(0, @length) }
}
