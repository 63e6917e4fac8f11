// Every stake and old tree, drawn for paper. Shapes and tags tell the species apart without color.
import ../rules/plant { Plant }
import ../state/open_plan
import ./frame { Frame }
import ./marks { Rulers, map_caption }

pub view StakingMap() {
  frame = Frame(open_plan.plot)

  <svg
    id="stakes"
    viewBox="{-frame.margin} {-frame.margin} {frame.outer_width()} {frame.outer_length()}"
    role="img"
    aria-label="A map of the stakes"
  >
    for x in 0..frame.width by frame.tick() { <path class="grid" d="M{x} 0V{frame.length}"/> }
    for y in 0..frame.length by frame.tick() { <path class="grid" d="M0 {y}H{frame.width}"/> }
    <rect class="edge" width={frame.width} height={frame.length}/>
    <Rulers frame={frame}/>
    for plant in open_plan.plot.plants key plant.spot {
      if plant.is_old() { <Landmark tree={plant}/> } else { <Stake plant={plant}/> }
    }
  </svg>
  <p class="key">
    "{map_caption}\n"
    "● Cocoa   ▲ Temporary tree   ■ Timber tree   ♥ Marked to keep"
    if open_plan.plot.has_old_trees() { "   ◎ Old tree, with no stake" }
  </p>
}

view Landmark(tree: Plant) {
  <g class="landmark" transform="translate({tree.spot.x} {tree.spot.y})">
    <circle r="5"/>
    <circle r="2.5"/>
    <text y="11.5">
      {open_plan.tag_of(tree)} if tree.is_kept { "♥" }
    </text>
  </g>
}

view Stake(plant: Plant) {
  <g class="stake {plant.species.name}" transform="translate({plant.spot.x} {plant.spot.y})">
    match plant.species.role {
      :crop => <circle r="2.4"/>
      :temporary => <path d="M0-3.6L3.4 2.4H-3.4Z"/>
      :timber => <path d="M-3.5-3.5h7v7h-7Z"/>
    }
    if not plant.is_cocoa() {
      <text y="10">
        {open_plan.tag_of(plant)} if plant.is_kept { "♥" }
      </text>
    }
  </g>
}
