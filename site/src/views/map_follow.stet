// Pans a zoomed map, so that the keyboard's cursor stays in view.
import page
import extra/gestures { Motion }
import extra/zoomable/zoom { Extent, Zoom, drawn_at }
import ../state/editor
import ./frame { Frame }

pub fn following_cursor(shown: Zoom, frame: Frame) -> Zoom {
  spot = editor.cursor else return shown
  map = page.rect("#map") else return shown
  window = page.rect(".zoomable-frame") else return shown
  across = Extent(window.width, map.width / shown.scale)
  down = Extent(window.height, map.height / shown.scale)
  (x, y) = frame.share_of(spot, map.width, map.height)
  dx = pan_toward_middle(drawn_at(x, shown.x, shown.scale, across), across)
  dy = pan_toward_middle(drawn_at(y, shown.y, shown.scale, down), down)
  var panned = shown
  panned.follow(Motion { x: 0.0, y: 0.0, dx, dy }, across, down, shown.scale)
  panned
}

// How far to pan so that there's some ground to see on both sides of `pixel`.
fn pan_toward_middle(pixel: F64, extent: Extent) -> F64 {
  pixel.clamp(0.15 * extent.frame, 0.85 * extent.frame) - pixel
}
