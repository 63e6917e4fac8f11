// Drops a click or a tap that would land on something other than what it was aimed at.
import browser

// A press makes a pair with the one before, if it begins this soon after that and this near.
const pair_time = 500ms
const pair_pixels = 40.0

// What decides where a press lands: the open question's words, and the ground that the map shows.
data Scene { question: Text?, map_bounds: Text? }

// A press and any that pair with it, which were all aimed at the scene as it was before the first.
// `x` and `y` are where the pointer last was.
data Burst { x: F64, y: F64, aimed_at: Scene, began_on_map: Bool }

var burst: Burst? = none

// It hears each event first, so neither a control nor the browser acts on a stray press.
pub view StrayClickFilter() {
  task listen {
    window.on_pointerdown(event => begin_press(event), capture: true)
    window.on_pointerup(event => end_press(event), capture: true)
    window.on_pointercancel(_ => @burst = none, capture: true)
    document.on_pointerdown(event => drop_if_stray(event), capture: true)
    document.on_touchstart(event => drop_if_stray(event), capture: true, passive: false)
    document.on_mousedown(event => drop_if_stray(event), capture: true)
    document.on_dblclick(event => drop_if_stray(event), capture: true)
    document.on_click(event => filter_click(event), capture: true)
    await until false
  }
}

fn current_scene() -> Scene {
  Scene {
    question: document.query_selector("dialog[open]")?.text_content,
    map_bounds: document.query_selector("#map")?.get_attribute("viewBox"),
  }
}

fn hits_map(event: Event) -> Bool { event.target_element?.closest("#map") is not none }

fn begin_press(event: MouseEvent) {
  end_burst_soon.stop()
  (x, y) = (event.client_x, event.client_y)
  is_pair = @burst is some(burst) and (x - burst.x).hypot(y - burst.y) <= pair_pixels
  if not is_pair {
    @burst = Burst { x, y, aimed_at: current_scene(), began_on_map: hits_map(event) }
  }
}

fn end_press(event: MouseEvent) {
  @burst = @burst.map(burst => Burst { ..burst, x: event.client_x, y: event.client_y })
  end_burst_soon()
}

// The time counts from the next frame, so that a slow edit doesn't use it up.
action end_burst_soon() {
  restart if running

  _ = await Window.next_frame()
  await sleep(pair_time)
  @burst = none
}

fn filter_click(event: MouseEvent) {
  // A click that a key makes has no count.
  if event.detail == 0 { return }
  drop_if_stray(event)
  end_burst_soon()
}

// Whether the latest press was aimed at something that has since been covered, uncovered or moved.
pub fn is_stray(is_on_map: Bool) -> Bool {
  first = @burst else return false
  (then, now) = (first.aimed_at, current_scene())
  if now.question != then.question { return true }
  is_on_map and (not first.began_on_map or now.map_bounds != then.map_bounds)
}

fn drop_if_stray(event: Event) {
  if is_stray(is_on_map: hits_map(event)) {
    event.prevent_default()
    event.stop_propagation()
  }
}
