// Turns the map's pointer and key events into the editor's gestures.
import ../state/editor
import ../state/typing
import ./frame { Frame }
import ./inspector
import ./stray_clicks { is_stray }

pub fn pointer_down(event: PointerEvent, frame: Frame) {
  if event.button != 0 { return }

  // A second finger means a pinch, and a press beside the drawing means nothing.
  if editor.is_pressed or not frame.is_under(event) { return editor.cancel() }
  editor.point_at(frame.spot_under(event))

  // The press may close the selected plant's panel, and what's typed there would go with it.
  if inspector.has_fields() { typing.leave_field() }

  // A press that the tool has no use for is left to pan the map, which then takes the release too.
  if editor.intent is :nothing and editor.tool is not :erase { return close_panel() }

  is_touch = event.touch or event.pen
  editor.press(slack: frame.distance_of(slip_pixels(is_touch), event), is_touch: is_touch)
  event.stop_propagation()
}

// The map may have changed under the press, as it does when leaving a field enters a side.
pub fn pointer_up() {
  if is_stray(is_on_map: true) { editor.cancel() } else { editor.release() }
}

action close_panel() {
  skip if running

  await typing.until_entered()
  editor.select(none)
}

// A hand may slip by less than this, and still mean a click.
fn slip_pixels(is_touch: Bool) -> F64 {
  if is_touch { 12.0 } else { 6.0 }
}

// Returns false if the key isn't one of the map's.
pub fn key_down(event: KeyEvent) -> Bool {
  step = if event.shift { 30 } else { editor.snap }
  match event.key {
    "ArrowLeft" => editor.nudge(-step, 0)
    "ArrowRight" => editor.nudge(step, 0)
    "ArrowUp" => editor.nudge(0, -step)
    "ArrowDown" => editor.nudge(0, step)
    " " if not editor.is_pressed => editor.press()
    " " | "Enter" => {
      if not editor.is_pressed { editor.press() }
      editor.release()
    }
    "Escape" if editor.is_pressed => editor.cancel()
    else => return false
  }

  event.prevent_default()
  event.stop_propagation()
  true
}
