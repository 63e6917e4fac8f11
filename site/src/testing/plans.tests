// Plans whose figures have been worked out by hand, and what it takes to write one.
import ../rules/ground { Spot }
import ../rules/plan { Plan }
import ../rules/plant { HarvestYear, OldTree, Plant }
import ../rules/plot { Plot }
import ../rules/shade { CrownWidth }
import ../rules/species { Species }
import ../rules/targets { Target, Targets }

pub fn at(x: Int, y: Int) -> Spot { Spot { x, y } }

pub fn old_tree(species: Species, spot: Spot, width: CrownWidth) -> Plant {
  Plant { spot, species, today: OldTree { width } }
}

// A plan that's small enough to work out by hand. The shade over its cocoa is:
// - C1: 54% from the bananas B1 and B2, which each give 32% alone. With the mahogany M1, that's 56%
//   in year 5, when B1 goes and leaves 35%. From year 7 it's over 40%, but B2 is needed until M1
//   alone gives 20%, which is in year 10.
// - C2: 32% from B3.
// - C3 and C4: none.
pub fn small_plan() -> Plan {
  var plot = Plot(300, 200)
  plot.add_all(:cocoa, [at(50, 50), at(200, 50), at(200, 150), at(230, 150)])
  plot.add_all(:banana, [at(40, 50), at(60, 50), at(210, 50)])
  plot.add_all(:mahogany, [at(50, 90)])
  Plan { name: "River field", grower: "Ama Owusu", plot }
}

// A plan with several removals in a year. Each cocoa tree has two shade trees to itself, 1 m to
// either side. Gliricidia is given a banana's crown, so each gives 32% alone, and a pair gives 54%.
// That's too much from year 6, when one of each pair goes: a banana if it can, or else the western.
// - C1 has B1 and B2, and loses B1.
// - C2 has G1 and G2, and loses G1.
// - C3 has B3, which is kept, and B4, which it loses.
// - C4 has B5 and B6, which are both kept.
// - C5 has G3 and B7, and loses B7.
// - C6 has four bananas, B8 to B11, which give 79%. They go one by one, as the maximum falls: B8 in
//   year 1 to leave 69%, B9 in year 3 to leave 54%, and B10 in year 6.
pub fn busy_plan() -> Plan {
  var plan = Plan { plot: Plot(300, 300) }
  plan.crowns.edited[:gliricidia] = plan.crowns.get(:banana)
  plan.plot.add_all(:banana, [at(150, 260), at(160, 250), at(140, 250), at(150, 240)])
  plan.plot.add_all(:banana, [at(160, 150), at(60, 150), at(40, 150), at(260, 50), at(240, 50)])
  plan.plot.add_all(:banana, [at(60, 50), at(40, 50)])
  plan.plot.add_all(:gliricidia, [at(140, 150), at(160, 50), at(140, 50)])
  plan.plot.add_all(:cocoa, [at(50, 50), at(150, 50), at(250, 50), at(50, 150), at(150, 150)])
  plan.plot.add_all(:cocoa, [at(150, 250)])
  for spot in [at(240, 50), at(40, 150), at(60, 150)] { plan.plot.set_kept(spot, true) }
  plan
}

// Young cocoa wants more shade than the seedlings may have.
pub fn rising_targets() -> Targets {
  Targets {
    seedling: Target { minimum: 20, maximum: 40 },
    young: Target { minimum: 45, maximum: 70 },
  }
}

// One cocoa tree between two bananas, which give it 54% together and 32% each.
pub fn rising_plan() -> Plan {
  var plot = Plot(100, 100)
  plot.add_all(:cocoa, [at(50, 50)])
  plot.add_all(:banana, [at(40, 50), at(60, 50)])
  Plan { plot, targets: rising_targets() }
}

// One cocoa tree among four bananas, which give it 79%. That's too much in year 1, when B1 goes.
pub fn overplanted_plan() -> Plan {
  var plot = Plot(100, 100)
  plot.add_all(:cocoa, [at(50, 50)])
  plot.add_all(:banana, [at(50, 40), at(40, 50), at(60, 50), at(50, 60)])
  Plan { plot }
}

// The same four bananas, of which B1, to the north, is old.
pub fn old_banana_plan() -> Plan {
  var plan = overplanted_plan()
  plan.plot.set_today(at(50, 40), plan.crowns.old_tree(:banana))
  plan
}

// One cocoa tree, which has 56% in every year from an old mahogany and an Other tree, and 22% from
// the mahogany alone.
pub fn forest_plan() -> Plan {
  var plot = Plot(200, 200)
  plot.add_all(:cocoa, [at(100, 100)])
  plot.add(old_tree(:mahogany, at(140, 100), 15.0))
  plot.add(old_tree(:other, at(70, 100), 10.0))
  Plan { plot }
}

// C1 is between two bananas, of which B1 goes in year 6. C2 is between the terminalias T1 and T2.
pub fn timber_plan() -> Plan {
  var plot = Plot(400, 200)
  plot.add_all(:cocoa, [at(50, 50), at(300, 100)])
  plot.add_all(:banana, [at(40, 50), at(60, 50)])
  plot.add_all(:terminalia, [at(270, 100), at(330, 100)])
  Plan { plot }
}

pub fn with_harvest(take plan: Plan, spot: Spot, year: HarvestYear) -> Plan {
  plan.plot.set_harvest_year(spot, year)
  plan
}

// One cocoa tree, 4 m west of an old mahogany that's 5 m wide today.
pub fn old_mahogany_plan() -> Plan {
  var plot = Plot(200, 200)
  plot.add_all(:cocoa, [at(100, 100)])
  plot.add(old_tree(:mahogany, at(140, 100), 5.0))
  Plan { plot }
}
