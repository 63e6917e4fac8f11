// All that the grower and the sourcing team decide. Everything else is worked out from this.
import json { Json }
import ./order { SparePercent }
import ./plot { Plot }
import ./shade { Crowns }
import ./stand { Conditions }
import ./targets { Targets }

pub data Plan {
  name: Text = "",
  grower: Text = "",
  plot: Plot,
  crowns: Crowns = Crowns {},
  targets: Targets = Targets {},
  spare_percent: SparePercent = 10,
}

pub Plan is Json

// The crowns and targets carry over, since the next plot is usually in the same district.
pub fn Plan.emptied(self) -> Plan {
  Plan { ..self, name: "", grower: "", plot: Plot(@plot.width, @plot.length) }
}

pub fn Plan.conditions(self) -> Conditions { Conditions(@plot.cocoa(), @crowns, @targets) }
