// Drops a click or a tap that would land on something other than what it was aimed at.
import browser

// A press makes a pair with the one before, if it begins this soon after that and this near.
const pair_time = 500ms
const pair_pixels = 40.0

// What decides where a press lands: the words of the open question, and the ground that the map
// shows.
data Scene { question: Text?, map_bounds: Text? }

// A press and any that pair with it, which were all aimed at the scene as it was before the first.
// `x` and `y` are where the pointer last was.
data Burst { x: F64, y: F64, aimed_at: Scene }

var burst: Burst? = none

// It listens on the way down, so a stray press reaches no control, and nor does the browser act on
// it.
pub view StrayClickFilter() {
  task listen {
    window.on_pointerdown(event => begin_press(event), capture: true)
    window.on_pointerup(event => end_press(event), capture: true)
    window.on_pointercancel(_ => @burst = none, capture: true)
    document.on_pointerdown(event => drop_if_stray(event), capture: true)
    document.on_touchstart(event => drop_if_stray(event), capture: true, passive: false)
    document.on_mousedown(event => drop_if_stray(event), capture: true)
    document.on_dblclick(event => drop_if_stray(event), capture: true)
    document.on_click(event => filter_click(event), capture: true)
    await until false
  }
}

fn current_scene() -> Scene {
  Scene {
    question: document.query_selector("dialog[open]")?.text_content,
    map_bounds: document.query_selector("#map")?.get_attribute("viewBox"),
  }
}

fn begin_press(event: MouseEvent) {
  end_burst_soon.stop()
  (x, y) = (event.client_x, event.client_y)
  is_pair = @burst is some(burst) and (x - burst.x).hypot(y - burst.y) <= pair_pixels
  if not is_pair { @burst = Burst { x, y, aimed_at: current_scene() } }
}

fn end_press(event: MouseEvent) {
  @burst = @burst.map(burst => Burst { ..burst, x: event.client_x, y: event.client_y })
  end_burst_soon()
}

// The time counts from the next frame, so that a slow edit doesn't use it up.
action end_burst_soon() {
  restart if running

  _ = await Window.next_frame()
  await sleep(pair_time)
  @burst = none
}

fn filter_click(event: MouseEvent) {
  // A click that a key makes has no count.
  if event.detail == 0 { return }
  drop_if_stray(event)
  end_burst_soon()
}

// Whether the latest press was aimed at something that has since been covered, uncovered or moved.
pub fn is_stray(is_on_map: Bool) -> Bool {
  (then, now) = (@burst?.aimed_at else return false, current_scene())
  now.question != then.question or is_on_map and now.map_bounds != then.map_bounds
}

fn drop_if_stray(event: Event) {
  if is_stray(is_on_map: event.target_element?.closest("#map") is not none) {
    event.prevent_default()
    event.stop_propagation()
  }
}
