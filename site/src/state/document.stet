// The plan that's open, which is kept in the browser, and what follows from it.
import storage
import ../rules/example { example_plan }
import ../rules/forecast { forecast }
import ../rules/plot { Plant }
import ../rules/staking

live saved = storage.slot("cocoa-shade-plan", example_plan())

pub live plan = @saved.value
pub live plot = @plan.plot
pub live cocoa = @plot.cocoa()
pub live seasons = forecast(@plan)
live tags = staking.tags(@plot.plants)

pub fn tag_of(plant: Plant) -> Text { @tags.get(plant.spot) else "" }
