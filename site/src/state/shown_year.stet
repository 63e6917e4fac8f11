// The year that's on show.
import ../rules/shade { Canopy, Year, last_year }
import ./open_plan

// By year 5 the crowns have spread and thinning has begun, so there's something to see.
pub var year: Year = 5

pub live season = open_plan.seasons[@year - 1]
pub live canopy = Canopy(open_plan.plan.crowns, @year)
pub live target = open_plan.plan.targets.in_year(@year)

pub fn show(chosen: Year) {
  play.stop()
  @year = chosen
}

pub action play() {
  skip if running

  if @year == last_year { @year = 1 }
  while @year < last_year {
    await sleep(700ms)
    @year = min(@year + 1, last_year)
  }
}
