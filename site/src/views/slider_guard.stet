// Keeps a finger that only scrolls from setting a slider.

// A thumb jumps to a finger as it lands, and the browser reports a change even if the touch goes on
// to scroll or is interrupted. Then `on.take_back` has to undo the jump, and a new key replaces the
// slider, so that the rest of the touch goes unheard.
pub view SliderGuard(on.take_back, children: view()) {
  var canceled_touches = 0

  fn cancel() {
    on.take_back()
    @canceled_touches += 1
  }

  <div key={@canceled_touches} style.display="contents" on.pointercancel={cancel()}>children()</div>
}
