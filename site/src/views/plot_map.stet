// The plot from above, in the year that's on show.
import extra/zoomable { Zoom, Zoomable }
import ../rules/plant { Plant }
import ../rules/tags { in_tag_order }
import ../state/editor
import ../state/open_plan
import ../state/shown_year
import ./frame { Frame }
import ./map_follow { following_cursor }
import ./map_input
import ./map_overlay { Overlay }
import ./marks { Rulers }
import ./shapes { crown_outline, verdict_outline }

live frame = Frame(open_plan.plot)

pub view PlotMap() {
  var zoom = Zoom()

  <Zoomable label="Map" fills={true} zoom={edit @zoom}>
    <svg
      id="map"
      viewBox="{-@frame.margin} {-@frame.margin} {@frame.outer_width()} {@frame.outer_length()}"
      role="application"
      tabindex="0"
      aria-label="The plot. Arrow keys move the cursor, Enter clicks, and Space begins a drag."
      class.drawing={editor.tool is :plant(_) | :erase | :old_tree}
      class.holding={editor.selected is not none}
      on.pointerdown={map_input.pointer_down(event, @frame)}
      on.pointermove={editor.point_at(@frame.spot_under(event))}
      on.pointerup={map_input.pointer_up()}
      on.pointercancel={editor.cancel()}
      on.pointerleave={editor.cancel()}
      on.blur={editor.cancel()}
      on.dblclick={if editor.tool is not :select { event.stop_propagation() }}
      on.keydown={if map_input.key_down(event) { @zoom = following_cursor(copy @zoom, @frame) }}
    >
      <rect class="soil" width={@frame.width} height={@frame.length} rx="2"/>
      <Crowns/>
      <Stumps/>
      <Trunks/>
      <Cocoa/>
      <Overlay/>
      <Rulers frame={@frame}/>
    </svg>
  </Zoomable>
}

view Crowns() {
  // Taller species are drawn last. The order is the same in every year, so that each crown's
  // element stays in place and can be seen to grow.
  live trees = in_tag_order(shown_year.season.standing)

  for tree in @trees key tree.spot { <Crown tree={tree}/> }
}

view Crown(tree: Plant) {
  (x, y) = (tree.spot.x, tree.spot.y)

  // Turning each crown its own way keeps the rows from looking stamped.
  turn = (x * 37 + y * 53 + x * y) % 359

  <g transform="translate({x} {y}) rotate({turn})">
    <path
      class="crown foliage {tree.species.name}"
      class.old={tree.is_old()}
      d={crown_outline(tree.species)}
      transform="scale({F64(shown_year.canopy.width_of(tree)) / 100.0})"
    />
  </g>
}

// A tree that went in an earlier year still has its place in the planting, and can be picked.
view Stumps() {
  for i, season in open_plan.seasons[..shown_year.year - 1] key i {
    for tree in season.going() key tree.spot {
      <circle class="stump" cx={tree.spot.x} cy={tree.spot.y} r="1.6"/>
    }
  }
}

view Trunks() {
  for tree in shown_year.season.standing + shown_year.season.going() key tree.spot {
    if tree.is_old() {
      <circle class="old-trunk" cx={tree.spot.x} cy={tree.spot.y} r="6.5"/>
    }
  }
  for tree in shown_year.season.standing key tree.spot {
    (x, y) = (tree.spot.x, tree.spot.y)
    if tree.is_kept {
      <path class="kept" transform="translate({x} {y})" d={shapes.heart}/>
    } else {
      <circle class="trunk" cx={x} cy={y} r={if tree.species.role == :timber { 3.0 } else { 1.5 }}/>
    }
  }
  for tree in shown_year.season.going() key tree.spot {
    <g class="removal" transform="translate({tree.spot.x} {tree.spot.y})">
      <circle r={F64(shown_year.canopy.width_of(tree)) / 2.0}/>
      <path class="cross" d={shapes.cross}/>
    </g>
  }
}

view Cocoa() {
  for i, spot in open_plan.cocoa key i {
    verdict = shown_year.target.judge(shown_year.season.shade[i])
    <path
      class="verdict {verdict.name}"
      transform="translate({spot.x} {spot.y})"
      d={verdict_outline(verdict)}
    />
  }
}
