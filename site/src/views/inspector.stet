// The selected plant's story.
import browser
import icons { Icon }
import ../rules/figures
import ../rules/ground { Area, in_meters }
import ../rules/outlook { Status, removal_year, status_in }
import ../rules/plant { OldTree, Plant }
import ../rules/shade { last_year }
import ../state/editor
import ../state/open_plan
import ../state/planting
import ../state/shown_year
import ./fields { FigureField, TextField }
import ./marks { SpeciesIcon, VerdictIcon }

pub view Inspector(plant: Plant) {
  <section id="inspector" class="inspector" aria-label="Selected plant">
    <header>
      <h3 class="with-mark">
        <SpeciesIcon species={plant.species}/>"{plant.label()} {open_plan.tag_of(plant)}"
      </h3>
      <button
        class="ghost icon small"
        aria-label="Erase this plant"
        data-tip="Erase this plant"
        on.click={planting.erase(Area { from: plant.spot, to: plant.spot })}
      >
        <Icon name={icons.eraser}/>
      </button>
      <button class="ghost icon small" aria-label="Close" on.click={editor.select(none)}>
        <Icon name={icons.x}/>
      </button>
    </header>
    <small class="muted">{plant.spot.directions()}</small>
    if open_plan.cocoa.find(plant.spot) is some(index) {
      <CocoaStory index={index}/>
    } else {
      <TreeStory tree={plant}/>
    }
  </section>
}

// Whether the panel is open, and has anything to type in.
pub fn has_fields() -> Bool {
  document.get_element_by_id("inspector")?.query_selector(":read-write") is not none
}

fn explain(status: Status) -> Text {
  match status {
    :kept => "It's marked to keep, so it's never proposed for removal."
    :timber => "It's a timber tree, so it's never proposed for removal."
    :other => "It's a forest or fruit tree, so it's never proposed for removal."
    :harmless => "It stays this year, since no cocoa under it has too much shade."
    :needed => "It stays this year, since some cocoa would have too little shade without it."
    :needed_later(year) => "It stays this year, since it's needed in year {year}. Without it, some cocoa would have too little shade then."
    :going => "It goes this year. Cocoa under it has too much shade, and has enough without it."
    :gone => "It has gone by this year."
    :awaiting_harvest(year) => "It's harvested in year {year}, and stands until then."
    :going_to_harvest(year) =>
      "It's harvested in year {year}, so it goes at the start of this year."
    :gone_to_harvest(year) => "It was harvested in year {year}, so it has gone by this year."
  }
}

view TreeStory(tree: Plant) {
  status = status_in(shown_year.year, open_plan.plan, shown_year.season, tree)

  // The fields come first, since the notice of what a new tree took out covers the panel's foot.
  if tree.today is some(today) {
    <OldTreeFields key={tree.spot} tree={tree} today={today}/>
    if status.has_crown() {
      <small class="muted" id="year-width">
        "{in_meters(shown_year.canopy.width_of(tree))} wide in year {shown_year.year}"
      </small>
    }
  }
  if tree.species.role == :timber { <HarvestField key={tree.spot} tree={tree}/> }
  <p>{explain(status)}</p>
  if removal_year(open_plan.seasons, tree) is some(year) and year != shown_year.year {
    <button class="link" on.click={shown_year.show(year)}>"See its removal in year {year}"</button>
  }
  <label>
    <input
      type="checkbox"
      role="switch"
      checked={tree.is_kept}
      on.change={planting.set_kept(tree.spot, checked)}
    />
    "Keep this tree"
  </label>
  if tree.species != :other {
    <label>
      <input
        type="checkbox"
        role="switch"
        checked={tree.is_old()}
        on.change={planting.set_old(tree.spot, checked)}
      />
      "It's already standing"
    </label>
  }
}

view OldTreeFields(tree: Plant, today: OldTree) {
  <div class="fields">
    <label>
      "Width today (m)"
      <FigureField
        figure={figures.width}
        text="{today.width}"
        on.enter={planting.change_old_tree(tree.spot, it => it.width = value)}
      />
    </label>
    if tree.species == :other {
      <label>
        "Its shade (%)"
        <FigureField
          figure={figures.density}
          data-tip="The share of sunlight that its crown blocks, beside its trunk"
          text="{today.density}"
          on.enter={planting.change_old_tree(tree.spot, it => it.density = value)}
        />
      </label>
      <label>
        "Name"
        <TextField
          placeholder="Optional"
          text={today.name}
          on.enter={planting.change_old_tree(tree.spot, it => it.name = value.trim())}
        />
      </label>
    }
  </div>
}

view HarvestField(tree: Plant) {
  <label class="harvest">
    "Harvest in year"
    <FigureField
      figure={figures.harvest_year}
      placeholder="Optional"
      data-tip={figures.harvest_year_tip}
      text={if tree.harvest_year is some(year) { "{year}" } else { "" }}
      on.enter={planting.set_harvest_year(tree.spot, value)}
    />
  </label>
}

// `index` is the tree's place among the cocoa.
view CocoaStory(index: Size) {
  (before, shade) = (shown_year.season.shade_before[index], shown_year.season.shade[index])
  verdict = shown_year.target.judge(shade)

  <p class="with-mark">
    <VerdictIcon verdict={verdict}/>
    <span>
      <strong>"{verdict.label}: {shade}%"</strong>
      if before != shade { ", from {before}% before removals" }
    </span>
  </p>
  <ShadeChart index={index}/>
  <small class="muted">"Its shade each year. The green band is the target."</small>
}

view ShadeChart(index: Size) {
  step = 14

  <svg viewBox="-34 -8 320 126" role="img" aria-label="Its shade in each year">
    for percent in [0, 50, 100] {
      <path class="level" d="M0 {100 - percent}H{step * last_year}"/>
      <text x="-4" y={104 - percent} text-anchor="end">"{percent}%"</text>
    }
    for i, season in open_plan.seasons key i {
      (year, shade, middle) = (i + 1, season.shade[index], i * step + step / 2)
      target = open_plan.plan.targets.in_year(year)
      <rect
        x={i * step}
        y={100 - target.maximum}
        width={step}
        height={target.maximum - target.minimum}
      />
      <circle
        class="verdict {target.judge(shade).name}"
        cx={middle}
        cy={100 - shade}
        r={if year == shown_year.year { 6.5 } else { 3.5 }}
      />
      if year == 1 or year % 5 == 0 {
        <text x={middle} y="115" text-anchor="middle">"{year}"</text>
      }
    }
  </svg>
}
