// A closer look at the race: what everyone is doing, and how full the stretch under the pointer is.
import shading { Vec2 }
import ./city
import ./layout { Spot }
import ./morning { Morning }
import ./poses { Doing }
import ./runner { seconds_per_tick }
import ./tracing
import ./track { Stretch }
import ./words
import ./world { World }

var tally: List<Int> = []

// Called on each frame, once the race has moved.
pub fn report(world: World) {
  @tally = world.tally
  @reading = if @hovered is some(place) { read_stretch(world.morning, place) } else { none }
}

pub view Tally() {
  <ul class="tally">
    for index, count in @tally key index {
      <li class={Doing.all[index].name}><b>{count.with_commas()}</b>" {Doing.all[index].label}"</li>
    }
  </ul>
}

// ## A stretch

// `queue_for` is the street at the head of the queue, if anyone here has just lost a tick.
data Reading {
  street: Text,
  width: Int,
  load: Int,
  capacity: Int,
  lost_seconds: Int,
  queue_for: Text?,
}

var hovered: Vec2? = none
var reading: Reading? = none

pub fn hover(spot: Spot?) { @hovered = spot?.at }

fn read_stretch(morning: Morning, place: Vec2) -> Reading? {
  stretch = (try morning.layout.spot_aimed_at(place, 0)).stretch
  head = tracing.heads(morning.race)[stretch]
  Reading {
    street: street_name(stretch, morning),
    width: morning.race.track.widths[stretch],
    load: morning.race.loads[stretch],
    capacity: morning.race.track.capacity(stretch),
    lost_seconds: morning.race.stains[stretch] * seconds_per_tick,
    queue_for: if head != stretch { street_name(head, morning) } else { none },
  }
}

fn street_name(stretch: Stretch, morning: Morning) -> Text {
  city.blocks[morning.layout.sites[stretch].block].street
}

pub view StretchCard() {
  here = @reading else return

  <div class="note stretch">
    <b>"{here.street}, {here.width} m wide"</b>
    <span>"These 10 m hold {here.load} of a possible {here.capacity}."</span>
    if here.lost_seconds > 0 {
      <span>"{words.runner_time(here.lost_seconds)} lost here so far."</span>
    }
    if here.queue_for is some(street) { <span class="cause">"This queue is for {street}."</span> }
  </div>
}
