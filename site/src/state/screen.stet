// Which of the two screens is showing.
import ./document

pub table Screen | label: Str {
  planner        | "Plan"
  sheets         | "Field sheets"
}

pub var current = Screen.planner

pub fn show(screen: Screen) { @current = screen }

pub action print_sheets() {
  skip if running

  // Leaving a field saves what was typed in it, so that it's in the printout.
  Window.focus("print")
  await next_draw()
  document.catch_up()
  @current = :sheets
  await next_draw()
  Window.print()
}
