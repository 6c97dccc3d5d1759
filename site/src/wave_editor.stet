// The controls that divide each race into waves.
import icons { Icon }
import widgets/tabs
import ./drags { Drag }
import ./forecast
import ./planner
import ./track { Course }
import ./usual_route { UsualRoute }
import ./waves { Waves, latest_gun, least_size, ticks_per_minute }
import ./words

pub var course = Course.long
var wanted: Size = 0

live field = planner.draft.waves(@course)

// The wave that was chosen may have gone since, by an undo.
pub live chosen: Size = min(@wanted, @field.list.size - 1)

// A slider that's being dragged would otherwise go on to change this wave too.
pub fn choose(of: Course, index: Size) {
  if planner.drag is some(:slider(_)) { planner.cancel_drag() }
  (@course, @wanted) = (of, index)
}

fn commit(change: fn(edit Waves)) { planner.commit((edit it) => change(edit it.waves(@course))) }

fn sketch(drag: Drag, change: fn(edit Waves)) {
  planner.sketch(drag, (edit it) => change(edit it.waves(@course)))
}

pub view WaveEditor() {
  <section class="waves {@course.name}">
    <tabs.Tabs
      id="races"
      aria-label="Race"
      items={Course.all}
      selected={@course}
      on.select={choose(value, 0)}
    >
      view label(tab) { {tab.title} }
    </tabs.Tabs>
    <tabs.Panel id="races">
      <FieldBar/>
      <ChosenWave/>
      <UsualRoute course={@course}/>
    </tabs.Panel>
    <label>
      <input
        type="checkbox"
        role="switch"
        checked={planner.draft.is_seeded}
        on.change={planner.commit((edit it) => it.is_seeded = checked)}
      />
      "Fill the waves by pace"
    </label>
  </section>
}

// The whole field from fastest to slowest, cut into its waves.
view FieldBar() {
  <div class="field-bar" role="group" aria-label="Waves">
    for index, wave in @field.list key index {
      <button
        class="plain wave"
        class.mixed={not planner.draft.is_seeded}
        style.flex-grow={wave.size}
        style.background-position="{@field.percentile(index)}%"
        aria-label="Wave {waves.letter(index)}"
        aria-pressed={index == @chosen}
        on.click={choose(@course, index)}
      >
        {waves.letter(index)}
      </button>
    }
  </div>
}

view ChosenWave() {
  live wave = @field.list[@chosen]
  live gun = @wave.gun * ticks_per_minute
  live goes = planner.draft.slots(@course).first_where(slot => slot.wave == @chosen)?.from else @gun

  <div class="slider">
    "Gun"
    <Slider
      aria-label="Gun"
      min="0"
      max={latest_gun}
      setting={@wave.gun}
      on.slide={sketch(value.drag, (edit it) => it.set_gun(@chosen, value.to))}
    />
    <output>{words.time_of_day(@gun)}</output>
  </div>
  <div class="slider">
    "Runners"
    <Slider
      aria-label="Runners"
      min={least_size}
      max={@field.largest(@chosen)}
      step="100"
      is_disabled={@field.list.size == 1}
      setting={@wave.size}
      on.slide={sketch(value.drag, (edit it) => it.resize(@chosen, value.to))}
    />
    <output>{@wave.size.with_commas()}</output>
  </div>
  <div class="wave-notes">
    <WaveFare/>
    if @goes >= @gun + ticks_per_minute {
      <small class="muted">
        "It waits for the wave in front until {words.time_of_day(@goes)}."
      </small>
    }
  </div>
  <div class="row">
    <button
      class="small"
      disabled={not @field.can_split(@chosen)}
      on.click={commit((edit it) => it.split(@chosen))}
    >
      <Icon name={icons.scissors}/>"Split in two"
    </button>
    <button
      class="small"
      disabled={@field.list.size == 1}
      on.click={commit((edit it) => it.remove(@chosen))}
    >
      <Icon name={icons.merge}/>"Join its neighbor"
    </button>
  </div>
}

view WaveFare() {
  verdict = forecast.advice else return
  fare = verdict.fares[waves.id_of(@course, @chosen)] else return

  <p class="fare">
    if fare.cause is some(street) {
      "Average delay {words.duration(fare.mean_delay_seconds)}. Biggest cause: {street}."
    } else {
      "Never held up."
    }
  </p>
}

data Slide { drag: Drag, to: Int }

// A slider whose moves are a drag to the planner. `on.slide` should sketch the new value.
view Slider(setting: Int, is_disabled: Bool = false, on.slide: Slide, ...input) {
  // Those that are down on it, with the latest last. One may still be after its drag is cancelled.
  var pointers = List<Int>()

  fn take_hold(pointer: Int) {
    @pointers.push(pointer)
    planner.begin_drag(:slider(pointer))
  }

  fn let_go(pointer: Int) {
    @pointers.retain(other => other != pointer)
    planner.finish_drag(:slider(pointer))
  }

  // Each press of a key is a whole drag.
  fn slide(to: Int) {
    drag = Drag.slider(@pointers.last())
    if not @pointers.is_empty() { return on.slide(Slide { drag, to }) }
    planner.begin_drag(drag)
    on.slide(Slide { drag, to })
    planner.finish_drag(drag)
  }

  <input
    type="range"
    ...
    disabled={is_disabled}
    value={setting}
    on.input={slide(value)}
    on.pointerdown={if event.button == 0 and not is_disabled { take_hold(event.id) }}
    on.pointerup={let_go(event.id)}
    on.pointercancel={
      planner.cancel_drag()
      let_go(event.id)
    }
  />
}
