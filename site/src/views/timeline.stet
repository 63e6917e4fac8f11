// The year slider, under a chart of how the cocoa fares in each year.
import icons { Icon }
import ../rules/shade { Year, last_year }
import ../rules/tally { count_with }
import ../rules/targets { Verdict }
import ../state/open_plan
import ../state/shown_year
import ./slider_guard { SliderGuard }

pub view Timeline() {
  <div class="timeline">
    <div class="captions" aria-hidden="true">
      <span>"Removals"</span><span>"Cocoa"</span><span>"Year"</span>
    </div>
    <div class="chart">
      for year in 1..=last_year { <YearBar year={year}/> }
    </div>
    <PlayButton/>
    <YearSlider/>
  </div>
}

view YearSlider() {
  var before_touch = (shown_year.year, false)

  fn take_back() {
    (year, was_playing) = @before_touch
    shown_year.show(year)
    if was_playing { shown_year.play() }
  }

  <SliderGuard on.take_back={take_back()}>
    <input
      type="range"
      aria-label="Year"
      min="1"
      max={last_year}
      value={shown_year.year}
      on.input={shown_year.show(value)}
      on.pointerdown={@before_touch = (shown_year.year, shown_year.play.running)}
    />
  </SliderGuard>
}

view PlayButton() {
  is_playing = shown_year.play.running

  <button
    class="play icon"
    aria-label={if is_playing { "Pause" } else { "Play the years" }}
    on.click={if is_playing { shown_year.play.stop() } else { shown_year.play() }}
  >
    <Icon name={if is_playing { icons.pause } else { icons.play }}/>
  </button>
}

// The slider does the same for a keyboard, so Tab passes over these.
view YearBar(year: Year) {
  season = open_plan.seasons[year - 1]
  target = open_plan.plan.targets.in_year(year)
  counts = Verdict.all.map(verdict => count_with(verdict, season.shade, target))
  written = counts.map(count => count.with_commas())
  summary = "Year {year}: {written[0]} too little, {written[1]} on target, {written[2]} too much"

  <button
    class="plain year"
    tabindex="-1"
    aria-label={summary}
    aria-pressed={year == shown_year.year}
    data-tip={summary}
    on.click={shown_year.show(year)}
  >
    <span class="cuts">
      if not season.removed.is_empty() { "{season.removed.size.with_commas()}" }
    </span>
    <span class="bar">
      for i, verdict in Verdict.all key i {
        <span class="share {verdict.name}" style.flex-grow={counts[i]}></span>
      }
    </span>
    <span class="numeral">"{year}"</span>
  </button>
}
