// The space that a plot is drawn in. Its unit is the decimeter, and it has a margin for the rulers.
import ../rules/plot { Plot }

pub data Frame { width: Int, length: Int, margin: Int }

pub fn Frame.new(plot: Plot) -> Frame {
  Frame { width: plot.width, length: plot.length, margin: max(plot.width, plot.length) / 20 }
}

pub fn Frame.outer_width(self) -> Int { @width + 2 * @margin }

pub fn Frame.outer_length(self) -> Int { @length + 2 * @margin }

// The distance between a ruler's numbers.
pub fn Frame.tick(self) -> Int {
  if max(@width, @length) > 500 { 100 } else { 50 }
}
