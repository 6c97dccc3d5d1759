// The race that's being watched, all that's kept on the GPU, and the order in which it's drawn.
import browser
import graphics { Frame }
import ./crowd { Crowd }
import ./field { Field }
import ./ground { Ground }
import ./morning { Morning }
import ./plan { Plan }
import ./roads { Roads }
import ./viewport { Viewport }

// A tick takes up to a millisecond, so a race that has far to go is spread over many frames.
const most_ticks_a_frame = 14

// `lag` is the share of a tick by which the race is ahead of the moment that's shown.
pub type World {
  pub readonly morning: Morning,
  ground: Ground,
  roads: Roads,
  crowd: Crowd,
  lag: F32 = 0,
}

pub fn World.new(plan: Plan) -> World {
  morning = Morning.of(plan, Field.invent())
  (roads, crowd) = (Roads.of(morning.layout), Crowd.of(morning))
  World { morning, ground: Ground.new(), roads, crowd }
}

// Moves toward a time, which is in ticks.
pub fn World.seek(edit self, time: F64) {
  @morning.seek(time.ceil().to_int_clamped(), most_ticks_a_frame)
  @crowd.update(@morning)
  @lag = F32(max(F64(@morning.race.clock) - time, 0.0))
}

pub fn World.draw(self, canvas: HTMLCanvasElement, viewport: Viewport, seconds: F32) {
  frame = Frame.new(canvas)
  lens = viewport.lens(frame.width)
  frame.render_to_screen(ground.night, (edit pass) => {
    pass.camera = lens.camera
    @ground.draw(edit pass, lens, seconds)
    @roads.draw(edit pass, lens)
    @crowd.draw(edit pass, lens, @lag)
  })
}
