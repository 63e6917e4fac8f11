// Small pictures that several views share.
import ../rules/species { Species }
import ../rules/targets { Verdict }
import ./frame { Frame }
import ./shapes { crown_outline, verdict_outline }

pub view SpeciesIcon(species: Species) {
  <svg class="mark" viewBox="-54 -54 108 108" aria-hidden="true">
    <path class="foliage {species.name}" d={crown_outline(species)}/>
  </svg>
}

pub view VerdictIcon(verdict: Verdict) {
  <svg class="mark" viewBox="-9 -9 18 18" aria-hidden="true">
    <path class="verdict {verdict.name}" d={verdict_outline(verdict)}/>
  </svg>
}

pub const map_caption = "Distances in meters. North is up."

// Meters along the north and west edges.
pub view Rulers(frame: Frame) {
  gap = F64(frame.margin) * -0.45

  <g class="rulers" font-size={F64(frame.margin) * 0.36}>
    for x in 0..=frame.width by frame.tick() { <text x={x} y={gap}>"{x / 10}"</text> }
    for y in frame.tick()..=frame.length by frame.tick() { <text x={gap} y={y}>"{y / 10}"</text> }
  </g>
}

pub view SpeciesName(species: Species) {
  <span class="with-mark"><SpeciesIcon species={species}/>{species.label}</span>
}
