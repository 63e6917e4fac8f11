import ./ground { Spot }
import ./shade { Crown, Crowns }
import ./species { Species }
import ./targets { Target, Targets }

// Every crown is 10 m wide, and blocks half the light at its trunk. So a tree gives 49% from 1 m
// away, 47% from 2 m, 43% from 3 m, 29% from 5 m and 18% from 6 m.
fn along_a_line(cocoa: [Int], minimum: Percent, maximum: Percent) -> Conditions {
  crown = Crown { width: 10.0, years: 1, density: 50 }
  target = Target { minimum, maximum }
  Conditions(
    cocoa.map(meters => Spot { x: meters * 10, y: 0 }),
    Crowns { edited: Map.of(Species.all, species => (species, crown)) },
    Targets { seedling: target, young: target, bearing: target },
  )
}

fn first_season(trees: [Plant], conditions: Conditions) -> Season {
  var stand = Stand(trees, conditions)
  thin(edit stand, 1)
}

fn banana(meters: Int) -> Plant {
  Plant { spot: Spot { x: meters * 10, y: 0 }, species: :banana }
}

test "the tree that gives the most goes first, and thinning stops once the cocoa is on target" {
  season = first_season([banana(15), banana(11), banana(4)], along_a_line([10], 10, 45))
  expect season.removed == [banana(11)]
  expect season.shade_before == [70] and season.shade == [42]
}

test "a kept tree and a timber tree stay, and another goes in their place" {
  staying = each(Plant { ..banana(11), is_kept: true }, Plant { ..banana(11), species: :mahogany })
  season = first_season([staying, banana(7)], along_a_line([10], 0, 20))
  expect season.standing == [staying] and season.removed == [banana(7)]
}

test "a removal may leave exactly the minimum, and no less" {
  trees = [banana(8), banana(12)]
  expect first_season(trees, along_a_line([10], 47, 60)).shade == [47]
  expect first_season(trees, along_a_line([10], 48, 60)).shade == [72]
}

test "a tree stays if it gives any shade to cocoa that's already short" {
  trees = [banana(11), Plant { ..banana(8), is_kept: true }]
  expect first_season(trees, along_a_line([10], 40, 60)).removed == [banana(11)]
  expect first_season(trees, along_a_line([10, 17], 40, 60)).removed == []
}

test "with no cocoa or no trees, nothing is removed" {
  expect first_season([banana(1)], along_a_line([], 0, 0)).removed == []
  expect first_season([], along_a_line([1], 20, 40)).shade == [0]
}

test "a banana goes before a gliricidia that gives more shade" {
  gliricidia = Plant { ..banana(11), species: :gliricidia }
  expect first_season([gliricidia, banana(7)], along_a_line([10], 20, 50)).removed == [banana(7)]
}

test "a tie doesn't depend on which tree was planted first" {
  trees = each([banana(8), banana(12)], [banana(12), banana(8)])
  expect first_season(trees, along_a_line([10], 40, 60)).removed == [banana(8)]
}
