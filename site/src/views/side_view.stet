// The plot as someone would see it from the south. Crown widths are the plan's own. Heights are
// only for the picture, and have no part in the shade.
import ../rules/species { Species }
import ../state/open_plan
import ../state/shown_year
import ./frame { Frame }
import ./shapes { crown_outline }

const sky_height = 240

const fronds = "M0 0Q-28-26-50 6Q-28-8 0 0Q28-26 50 6Q28-8 0 0"
  + "Q-10-40-40-28Q-18-22 0 0Q10-40 40-28Q18-22 0 0Q-14-26 2-44Q12-22 0 0Z"

// The height of a grown tree's trunk, in decimeters.
table trunk_height(species: Species) -> F64 {
  :cocoa      => 20.0
  :banana     => 42.0
  :gliricidia => 78.0
  :terminalia => 155.0
  :mahogany   => 185.0
  :other      => 130.0
}

pub view SideView() {
  // Like trees that stand one behind another are drawn once. The tallest go at the back, but no old
  // tree is hidden behind a planned one of its species.
  live trees = Set.of(
    shown_year.season.standing
      .sorted_by(tree => (-Int(tree.species), tree.is_old()))
      .map(
        tree => (tree.species, tree.spot.x, Int(shown_year.canopy.width_of(tree)), tree.is_old())
      )
  )
  live cocoa = Set.of(open_plan.cocoa.map(spot => spot.x))

  frame = Frame(open_plan.plot)

  <svg
    id="side"
    viewBox="{-frame.margin} {-sky_height} {frame.outer_width()} {sky_height + frame.margin}"
    preserveAspectRatio="xMidYMax meet"
    role="img"
    aria-label="The plot from the south, in year {shown_year.year}"
  >
    <circle class="sun" cx={frame.width / 3} cy="-218" r="16"/>
    <rect class="ground" x="-5000" width="10000" height={frame.margin}/>
    for tree in @trees key tree {
      <Tree species={tree.0} x={tree.1} width_now={tree.2} is_old={tree.3}/>
    }
    for x in @cocoa {
      <Tree species={:cocoa} x={x} width_now={shown_year.canopy.width(:cocoa)}/>
    }
    <g class="rulers" font-size={F64(frame.margin) * 0.36}>
      for x in 0..=frame.width by frame.tick() {
        <text x={x} y={F64(frame.margin) / 2.0}>"{x / 10} m"</text>
      }
    </g>
  </svg>
}

view Tree(species: Species, x: Int, width_now: Int, is_old: Bool = false) {
  // An old tree may be wider than its species, but isn't drawn taller for that.
  width = F64(max(width_now, open_plan.plan.crowns.get(species).width.units))
  height = trunk_height(species)
  fork = height * -0.7

  <g transform="translate({x} 0)">
    <g class="tree {species.name}" class.old={is_old} transform="scale({F64(width_now) / width})">
      if is_old { <path class="roots" d="M-9 0Q-2-2-2-16H2Q2-2 9 0Z"/> }
      if species == :banana {
        <path class="stem" d="M0 0V{-height}" stroke-width="2.5"/>
        <path
          class="foliage"
          class.old={is_old}
          d={fronds}
          transform="translate(0 {-height}) scale({width / 100.0})"
        />
      } else {
        <path
          class="wood"
          d="M0 0V{-height}M{width / -4.0} {-height}L0 {fork}L{width / 4.0} {-height}"
          stroke-width={1.0 + height / 50.0}
        />
        <path
          class="foliage"
          class.old={is_old}
          d={crown_outline(species)}
          transform="translate(0 {-height}) scale({width / 100.0} {0.14 + height / 450.0})"
        />
      }
    </g>
  </g>
}
