// The race clock, which the viewer can stop, speed up and move.
import icons { Icon }
import ./morning { Morning }
import ./runner { seconds_per_tick }
import ./waves { ticks_per_minute }
import ./words

// How many times faster than life the race is shown.
const speeds = [4, 30, 120]

// The page opens by running ahead to here, where the races are about to meet.
const opening_minute = 31

// The moment that's wanted, in ticks. After a jump or a new plan, the race needs a while to get
// there.
pub var time = F64(opening_minute * ticks_per_minute)

pub live minute = @time.to_int_clamped() / ticks_per_minute

// The tick that the race has reached.
pub var reached = 0

var is_playing = true
var is_over = false
var speed = 30

// Called on each frame, with the seconds since the last. The clock waits for the race to catch up.
pub fn advance(seconds: F64) {
  if @is_playing and not @is_over and F64(@reached) >= @time {
    @time += seconds * F64(@speed) / F64(seconds_per_tick)
  }
}

// Called on each frame, once the race has moved.
pub fn report(morning: Morning) {
  (@reached, @is_over) = (morning.race.clock, morning.race.is_over())
  if @is_over { @time = min(@time, F64(@reached)) }
}

pub fn jump_to(tick: Int) { (@time, @is_over) = (F64(max(tick, 0)), false) }

pub fn pause_at(tick: Int) {
  jump_to(tick)
  @is_playing = false
}

pub fn start_again() {
  jump_to(0)
  @is_playing = true
}

pub fn toggle() {
  if @is_over { start_again() } else { @is_playing = not @is_playing }
}

pub view Controls() {
  live is_running = @is_playing and not @is_over

  <div class="controls">
    <button
      class="primary icon"
      aria-label={if @is_running { "Pause" } else { "Play" }}
      data-tip="Play or pause"
      data-tip-keys="P"
      on.click={toggle()}
    >
      <Icon name={if @is_running { icons.pause } else { icons.play }}/>
    </button>
    <button
      class="icon"
      aria-label="Back to the start"
      data-tip="Back to the start"
      on.click={start_again()}
    >
      <Icon name={icons.rotate_ccw}/>
    </button>
    <span class="clock" role="timer">{words.time_of_day(@reached)}</span>
    <div class="segmented" role="group" aria-label="Speed">
      for choice in speeds {
        <button aria-pressed={choice == @speed} on.click={@speed = choice}>"{choice}×"</button>
      }
    </div>
  </div>
}
