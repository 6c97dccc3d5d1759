// Follows one runner through the morning. They stay the same person if the plan changes, so the
// organizer can see what the change does for them.
import icons { Icon }
import shading { Vec2 }
import ./field { Starter }
import ./runner { Runner, seconds_per_tick }
import ./steering
import ./waves
import ./words
import ./world { World }

// `index` is the runner's in the race, and `length` and `free_time` are for their course.
pub data Followed {
  index: Size,
  starter: Starter,
  runner: Runner,
  at: Vec2,
  length: Int,
  free_time: Int,
}

pub var followed: Followed? = none

// A place where the viewer has asked for someone to follow.
var tapped: Vec2? = none

pub fn pick(place: Vec2) { @tapped = place }

pub fn stop() { @followed = none }

// Called on each frame, once the race has moved.
pub fn report(world: World) {
  found = if @tapped.take() is some(place) { world.runner_near(place) } else { find_again(world) }
  index = found else return stop()
  (runner, track) = (world.morning.race.runners[index], world.morning.race.track)
  at = world.place_of(index)
  @followed = Followed {
    index,
    starter: world.morning.starters[index],
    runner,
    at,
    length: track.length(runner.course),
    free_time: runner.free_time(track),
  }

  steering.center_on(at)
}

fn find_again(world: World) -> Size? {
  Followed { index, starter, .. } = try @followed
  if world.morning.starters[index].bib == starter.bib { return index }
  world.morning.starters.find_where(other => other.bib == starter.bib)
}

fn stopwatch(ticks: Int) -> Text { words.duration(ticks * seconds_per_tick) }

pub view RunnerCard() {
  Followed { starter, runner, length, free_time, .. } = @followed else return
  pace = words.duration(field.pace_of(runner.stride).round().to_int_clamped())

  <div class="note runner {runner.course.name}">
    <div class="row">
      <b>"Number {starter.bib}, wave {waves.letter(starter.wave)}"</b>
      <button class="ghost icon small end" aria-label="Stop following" on.click={stop()}>
        <Icon name={icons.x}/>
      </button>
    </div>
    <span>"Runs {pace} a km, and has gone {words.kilometers(min(runner.distance, length))}."</span>
    <dl>
      <dt>"Running freely"</dt><dd>{stopwatch(free_time)}</dd>
      <dt>"Held up"</dt><dd class="lost">"+ {stopwatch(runner.delay)}"</dd>
      if runner.finish is some(finish) {
        <dt>"Finished in"</dt><dd>{stopwatch(finish - runner.start)}</dd>
      } else {
        <dt>"At best"</dt><dd>{stopwatch(free_time + runner.delay)}</dd>
      }
    </dl>
  </div>
}
