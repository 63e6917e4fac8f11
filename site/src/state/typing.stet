// A field enters its text as it's left, and loses it if it's removed first. Neither a finger on the
// map nor a shortcut key leaves it. So before either takes a field away or reads the plan, it calls
// `leave_field`, and then waits `until_entered`.
import browser

// Moving the focus somewhere else would do this too, but might scroll the page under a finger.
pub action leave_field() {
  restart if running

  if document.active_element?.as<HTMLInputElement>() is some(field) { field.blur() }

  // The field hears that it's been left by the next draw.
  await next_draw()
}

pub fn until_entered() { await until not leave_field.running }
