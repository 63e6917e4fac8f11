// The year slider.
import icons { Icon }
import ../rules/shade { last_year }
import ../state/calendar

pub view Timeline() {
  <div class="timeline">
    <PlayButton/>
    <input
      type="range"
      aria-label="Year"
      min="1"
      max={last_year}
      value={calendar.year}
      on.input={calendar.show(value)}
    />
  </div>
}

view PlayButton() {
  is_playing = calendar.play.running

  <button
    class="play icon"
    aria-label={if is_playing { "Pause" } else { "Play the years" }}
    on.click={if is_playing { calendar.play.stop() } else { calendar.play() }}
  >
    <Icon name={if is_playing { icons.pause } else { icons.play }}/>
  </button>
}
