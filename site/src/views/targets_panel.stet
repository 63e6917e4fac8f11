// The grower's own shade targets.
import widgets/range_slider { Range }
import ../rules/shade { last_year }
import ../rules/targets { Stage, Target }
import ../state/open_plan
import ./slider_guard { SliderGuard }

pub view TargetsPanel() {
  <p class="muted">
    "Trees are removed when cocoa is over its maximum, but never so that any falls below its minimum, that year or later."
  </p>
  for stage in Stage.all {
    <section role="group" aria-label={stage.label}>
      <header><h3>{stage.label}</h3><StageYears stage={stage}/></header>
      <TargetSlider stage={stage}/>
    </section>
  }
}

view StageYears(stage: Stage) {
  targets = open_plan.plan.targets
  (first, last) = targets.years_of(stage)

  <span class="years">
    if stage == :seedling {
      "Years 1 to {last}"
    } else {
      "Years "
      <select
        aria-label="First year"
        value={first}
        on.change={open_plan.change(plan => _ = plan.targets.begin(stage, value))}
      >
        for year in 1..=last_year {
          if targets.may_begin(stage, year) { <option value="{year}">"{year}"</option> }
        }
      </select>
      " to {last}"
    }
  </span>
}

// The plan changes when a thumb is let go, so that a drag is one step for Undo.
view TargetSlider(stage: Stage) {
  live target = open_plan.plan.targets.get(stage)
  var range = as_range(@target)

  task follow_the_plan {
    restart on @target

    @range = as_range(@target)
  }

  // The other thumb's end stays as it's saved, which may not be as this tab last drew it.
  fn save() {
    (low, high, has_low_moved) = (@range.low, @range.high, @range.low != @target.minimum)
    open_plan.change(plan => {
      saved = plan.targets.get(stage)
      chosen = if has_low_moved { saved.with_minimum(low) } else { saved.with_maximum(high) }
      plan.targets.set(stage, chosen)
    })
  }

  <SliderGuard on.take_back={@range = as_range(@target)}>
    <range_slider.Slider
      aria-label="Shade for {stage.label}"
      value={edit @range}
      on.change={save()}
    />
  </SliderGuard>
  <p class="range">
    "At least "
    <strong>"{@range.low}%"</strong>
    " shade, and at most "
    <strong>"{@range.high}%"</strong>
  </p>
}

fn as_range(target: Target) -> Range { Range { low: target.minimum, high: target.maximum } }
