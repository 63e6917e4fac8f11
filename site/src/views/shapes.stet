// The outlines that the drawings share, as SVG paths centered on the origin.
import ../rules/species { Species }
import ../rules/targets { Verdict }

// A crown from above, 100 wide.
pub table crown_outline(species: Species) -> Str {
  :cocoa      => cocoa_crown
  :banana     => banana_crown
  :gliricidia => gliricidia_crown
  :terminalia => terminalia_crown
  :mahogany   => mahogany_crown
  :other      => other_crown
}

// The mark on a cocoa tree. Each has its own shape, so that nobody has to go by color.
pub table verdict_outline(verdict: Verdict) -> Str {
  :too_little => sun
  :in_range   => "M-4.6 0a4.6 4.6 0 1 0 9.2 0a4.6 4.6 0 1 0-9.2 0Z"
  :too_much   => "M0-7.5L7.5 0L0 7.5L-7.5 0Z"
}

pub const heart = "M0 5C-9-1-4-8 0-3C4-8 9-1 0 5Z"
pub const cross = "M-3.5-3.5L3.5 3.5M3.5-3.5L-3.5 3.5"

const cocoa_crown = rosette(7, 42.0, 52.0)
const banana_crown = rosette(8, 3.0, 71.0)
const gliricidia_crown = rosette(13, 30.0, 58.0)
const terminalia_crown = rosette(9, 41.0, 56.0)
const mahogany_crown = rosette(17, 46.0, 52.0)
const other_crown = rosette(6, 40.0, 59.0)
const sun = star(8, 5.2, 8.5)

// A ring of lobes, which meet at the radius `notch` and are pulled out toward the radius `pull`.
fn rosette(lobes: Int, notch: F64, pull: F64) -> Text {
  var path = "M{point(0, lobes, notch)}"
  for lobe in 0..lobes {
    next = lobe + 1
    path.add("C{point(lobe, lobes, pull)} {point(next, lobes, pull)} {point(next, lobes, notch)}")
  }

  path + "Z"
}

fn star(rays: Int, inner: F64, outer: F64) -> Text {
  corners =
    List.filled_by(2 * rays, i => point(i, 2 * rays, if i % 2 == 0 { outer } else { inner }))
  "M{corners.join("L")}Z"
}

// The point that's `step` out of `steps` round a circle.
fn point(step: Int, steps: Int, radius: F64) -> Text {
  angle = (360.0 * F64(step) / F64(steps)).to_radians()
  "{(radius * angle.cos()).to_fixed(1)} {(radius * angle.sin()).to_fixed(1)}"
}
