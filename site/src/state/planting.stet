// Changes to what's planted. Each tells the person about anything that it couldn't do.
import widgets/dialog
import widgets/toasts
import ../rules/ground { Area, Spot }
import ../rules/layout
import ../rules/outlook { early_cuts }
import ../rules/plant { HarvestYear, OldTree, Plant }
import ../rules/plot { Plot, Side }
import ../rules/species { Plantable, ShadeSpecies }
import ../rules/tags { Tagged, tag_list, tagged }
import ./open_plan
import ./spacings

const room_rule = "Each plant needs 1 m to itself."

pub fn plant(species: Plantable, spots: [Spot]) {
  var skipped = 0
  open_plan.change(plan => skipped = plan.plot.add_all(species, spots))
  report_skipped(skipped)
}

pub action place_old_tree(species: ShadeSpecies, spot: Spot) {
  skip if running

  var has_room = true
  taken = await take_plants("Place", plot => {
    has_room =
      layout.place_old_tree(edit plot, species, spot, open_plan.plan.crowns.old_tree(species))
  })

  if not has_room {
    toasts.show("There's no room there. Old trees need 1 m between them.")
  }

  if not taken.is_empty() {
    toasts.show(
      "{tag_list(taken)} {if taken.size == 1 { "was" } else { "were" }} taken out. {room_rule}"
    )
  }
}

pub fn fill(species: Plantable) {
  spacing = spacings.of(species) else return spacings.refuse()
  var skipped = 0
  open_plan.change(plan => skipped = layout.fill(edit plan.plot, species, spacing))
  report_skipped(skipped)
}

pub fn clear(species: Plantable) { open_plan.change(plan => plan.plot.erase_species(species)) }

pub fn leave_out_early_cuts() {
  open_plan.catch_up()
  trees = early_cuts(open_plan.seasons)
  open_plan.change(plan => plan.plot.leave_out(trees))
}

pub action erase(area: Area) {
  skip if running

  _ = await take_plants("Erase", plot => plot.erase(area))
}

pub fn set_kept(spot: Spot, is_kept: Bool) {
  open_plan.catch_up()
  before = open_plan.plot.plant_at(spot)
  open_plan.change_freely(plan => plan.plot.set_kept(spot, is_kept))
  if is_kept and before?.harvest_year is some(year) {
    toasts.show(
      "A kept tree isn't harvested, so its harvest in year {year} is canceled. You can undo that."
    )
  }
}

pub fn set_harvest_year(spot: Spot, year: HarvestYear?) {
  open_plan.change(plan => plan.plot.set_harvest_year(spot, year))
  if year is not none and open_plan.plot.plant_at(spot)?.is_kept == true {
    toasts.show("A kept tree isn't harvested. Switch off “Keep this tree” first.")
  }
}

// A tree that another tab has already made old keeps its figures.
pub fn set_old(spot: Spot, is_old: Bool) {
  open_plan.change(plan => {
    tree = plan.plot.plant_at(spot) else return
    if tree.is_old() == is_old { return }
    plan.plot.set_today(spot, if is_old { plan.crowns.old_tree(tree.species) } else { none })
  })
}

pub fn change_old_tree(spot: Spot, make_change: fn(edit OldTree)) {
  open_plan.change(plan => {
    var today = plan.plot.plant_at(spot)?.today else return
    make_change(edit today)
    plan.plot.set_today(spot, today)
  })
}

// Returns whether the plant is now at `to`.
pub fn move(from: Spot, to: Spot) -> Bool {
  if from == to { return true }
  var has_moved = false
  open_plan.change_freely(plan => has_moved = plan.plot.move(from, to))
  if not has_moved { toasts.show("There's no room there. {room_rule}") }
  has_moved
}

// A side that's left out stays as it's saved, which may not be as this tab last drew it.
pub action resize(width: Side? = none, length: Side? = none) {
  skip if running

  dropped =
    await take_plants("Shrink", plot => plot.resize(width else plot.width, length else plot.length))
  if not dropped.is_empty() {
    toasts.show("{dropped.size.with_noun("plant")} fell outside the plot. You can undo that.")
  }
}

// Makes a change that takes plants, and returns them with the tags that they had. It asks first
// about any kept trees, and asks again if another tab has kept more of them meanwhile.
fn take_plants(verb: Str, make_change: fn(edit Plot)) -> List<Tagged> {
  var attempt = try_taking([], make_change)
  loop {
    match copy attempt {
      :taken(plants) => return plants
      :would_lose(kept) => {
        if not await may_take(verb, kept) { return [] }
        attempt = try_taking(kept, make_change)
      }
    }
  }
}

type Attempt = taken(List<Tagged>) | would_lose(kept: List<Plant>)

// Changes nothing if a kept tree would go that isn't among those `agreed` to.
fn try_taking(agreed: [Plant], make_change: fn(edit Plot)) -> Attempt {
  var attempt = Attempt.taken([])
  open_plan.change(plan => {
    var changed = copy plan.plot
    make_change(edit changed)
    lost = plan.plot.kept_trees_missing_from(changed)
    if lost.all(tree => agreed.has(tree)) {
      attempt = :taken(tagged(plan.plot.plants_missing_from(changed), open_plan.tags))
      plan.plot = changed
    } else {
      attempt = :would_lose(lost)
    }
  })

  attempt
}

fn may_take(verb: Str, kept: [Plant]) -> Bool {
  await dialog.confirm(
    "Lose {kept.size.with_noun("kept tree")}?",
    detail: "This would take what's marked to keep: {tag_list(tagged(kept, open_plan.tags))}.",
    accept: "{verb} anyway",
    is_destructive: true,
  )
}

fn report_skipped(count: Int) {
  if count > 0 {
    toasts.show("{count.with_noun("spot")} had no room. {room_rule}")
  }
}
