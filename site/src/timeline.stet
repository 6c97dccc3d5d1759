// The morning along the bottom of the page: the forecast's chart, the waves and the playhead.
import browser
import ./forecast
import ./planner
import ./playback
import ./track { Course }
import ./wave_editor
import ./waves { Gun, Slot, ticks_per_minute }
import ./words

const half_hour = 30 * ticks_per_minute

pub var canvas: HTMLCanvasElement? = none

// The ticks from one end of the timeline to the other. It keeps its length until a new forecast is
// done and no wave is being dragged, and is always long enough for the latest gun.
pub live span = match planner.drag {
  some(:wave(_)) => @span_when_pressed
  else => max(@latest_finish.ceil_div(half_hour), 6) * half_hour
}

var span_when_pressed = 0

live latest_finish = (forecast.verdict else forecast.earlier)?.last_finish else 0

fn percent(ticks: Int) -> F64 { F64(ticks) * 100.0 / F64(@span) }

pub view Timeline() {
  live mark_every = half_hour * @span.ceil_div(8 * half_hour)

  <div class="timeline">
    <canvas
      id="chart"
      role="img"
      aria-label="Where each race's runners are through the morning, and where they're held up"
      on.mount={@canvas = element}
    ></canvas>
    for tick in 0..@span by @mark_every {
      <div class="hour" style.left="{percent(tick)}%">{words.time_of_day(tick)}</div>
    }
    <div class="playhead" style.left="{percent(min(playback.reached, @span))}%"></div>
    <TimeSlider/>
    for course in Course.all { <StartLine course={course}/> }
  </div>
}

// A finger or a pen on the chart. An undecided one came down at (x, y) in the window, and has put
// the slider at `minute`. The slider may go on following one that's scrolling the page.
type Touch = undecided(x: F64, y: F64, minute: Int?) | scrolling

// By the time that a finger has gone this many pixels, the browser has chosen whether to scroll.
const scroll_slop = 16.0

// A slider moves as soon as it's touched, but the race waits for a tap or a sideways drag.
view TimeSlider() {
  var touch: Touch? = none

  fn press(event: PointerEvent) {
    @touch = if event.touch or event.pen {
      :undecided(event.client_x, event.client_y, none)
    } else {
      none
    }
  }

  fn slide(minute: Int) {
    match copy @touch {
      none => playback.jump_to(minute * ticks_per_minute)
      some(:undecided(x, y, _)) => @touch = :undecided(x, y, minute)
      some(:scrolling) => {}
    }
  }

  fn move(event: PointerEvent) {
    some(:undecided(x, y, _)) = @touch else return
    if (event.client_x - x).abs() > max((event.client_y - y).abs(), scroll_slop) { accept() }
  }

  fn accept() {
    if @touch.take() is some(:undecided(_, _, some(minute))) { slide(minute) }
  }

  <input
    type="range"
    aria-label="Time"
    min="0"
    max={@span / ticks_per_minute}
    value={playback.minute}
    on.input={slide(value)}
    on.pointerdown={press(event)}
    on.pointermove={move(event)}
    on.pointerup={accept()}
    on.pointercancel={if @touch is not none { @touch = :scrolling }}
    on.touchend={@touch = none}
    on.touchcancel={@touch = none}
  />
}

// A wave as it was when a pointer took hold of it, `x` pixels along its start line.
data Hold { slot: Slot, gun: Gun, x: F64 }

// A press may slip by this many pixels and still only choose its wave.
const most_slip = 2.0

// The strip under a race's chart, along which its waves are dragged.
view StartLine(course: Course) {
  var hold: Hold? = none

  live slots = planner.draft.slots(course)

  fn ticks_in(pixels: F64, width: F64) -> Int { (pixels / width * F64(@span)).to_int_clamped() }

  fn take_hold(event: PointerEvent) {
    pressed = ticks_in(event.x, event.width)
    slot = planner.settled.slots(course).min_by(it => ticks_from(it, pressed)) else return
    if ticks_from(slot, pressed) > @span / 100 { return }
    wave_editor.choose(course, slot.wave)
    @hold = Hold { slot, gun: planner.settled.waves(course).list[slot.wave].gun, x: event.x }
    @span_when_pressed = @span
    planner.begin_drag(:wave(event.id))
  }

  fn slide(event: PointerEvent) {
    Hold { slot, gun, x } = @hold else return
    ticks = if (event.x - x).abs() > most_slip { ticks_in(event.x - x, event.width) } else { 0 }
    moved = waves.gun_after_drag(gun, slot.from, ticks)
    planner.sketch(:wave(event.id), (edit it) => it.waves(course).set_gun(slot.wave, moved))
  }

  <div
    class="start-line {course.name}"
    on.pointerdown={if event.button == 0 { take_hold(event) }}
    on.pointermove={slide(event)}
    on.pointerup={planner.finish_drag(:wave(event.id))}
    on.pointercancel={planner.cancel_drag()}
  >
    <span class="wide-only">"{course.title}: drag a wave to time it"</span>
    for slot in @slots key slot.wave {
      <div
        class="wave"
        class.mixed={not planner.draft.is_seeded}
        class.chosen={wave_editor.course == course and wave_editor.chosen == slot.wave}
        style.left="{percent(slot.from)}%"
        style.width="{percent(slot.to - slot.from)}%"
        style.background-position="{planner.draft.waves(course).percentile(slot.wave)}%"
      >
        {waves.letter(slot.wave)}
      </div>
    }
  </div>
}

fn ticks_from(slot: Slot, tick: Int) -> Int { max(max(slot.from - tick, tick - slot.to), 0) }
