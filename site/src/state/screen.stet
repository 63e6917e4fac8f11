// Which of the two screens is showing.
import ./open_plan
import ./planting

pub table Screen | label: Str {
  planner        | "Plan"
  sheets         | "Field sheets"
}

pub var current = Screen.planner

pub fn show(screen: Screen) { @current = screen }

pub action print_sheets() {
  skip if running

  // Leaving a field saves what was typed in it, so that it's in the printout. The focus moves at
  // one draw, and the field has acted on that by the next.
  Window.focus("print")
  await next_draw()
  await next_draw()

  // A new side may be waiting for a yes, and that question would be printed in place of the sheets.
  if planting.resize.running { return }
  open_plan.catch_up()
  @current = :sheets
  await next_draw()
  Window.print()
}
