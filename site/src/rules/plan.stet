// All that the grower and the sourcing team decide. Everything else is worked out from this.
import json { Json }
import ./order { SparePercent }
import ./plot { Plot }
import ./shade { Canopy, Crowns, Year }
import ./stand { Conditions }
import ./targets { Targets }

pub data Plan {
  name: Text = "",
  grower: Text = "",
  plot: Plot,
  crowns: Crowns = Crowns {},
  targets: Targets = Targets {},
  spare_percent: SparePercent = 10,
}

pub Plan is Json

pub fn Plan.conditions(self, year: Year) -> Conditions {
  Conditions { cocoa: @plot.cocoa(), canopy: Canopy(@crowns, year), target: @targets.in_year(year) }
}
