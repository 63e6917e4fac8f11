// Which of the two screens is showing.
import ./open_plan
import ./planting
import ./typing

pub table Screen | label: Str {
  planner        | "Plan"
  sheets         | "Field sheets"
}

pub var current = Screen.planner

pub fn show(screen: Screen) { @current = screen }

pub action print_sheets() {
  skip if running

  // What's being typed belongs in the printout. Its field is about to go, so Print takes the focus.
  typing.leave_field()
  Window.focus("print")
  await typing.until_entered()

  // A new side may be waiting for a yes, and that question would be printed in place of the sheets.
  if planting.resize.running { return }
  open_plan.catch_up()
  @current = :sheets
  await next_draw()
  Window.print()
}
