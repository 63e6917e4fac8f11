// The plan that's open, and what follows from it.
import ../rules/example { example_plan }
import ../rules/forecast { forecast }

pub var plan = example_plan()
pub live plot = @plan.plot
pub live cocoa = @plot.cocoa()
pub live seasons = forecast(@plan)
