// All that's kept on the GPU, and the order in which it's drawn.
import browser
import graphics { Frame }
import ./ground { Ground }
import ./layout { Layout }
import ./plan { Plan }
import ./roads { Roads }
import ./viewport { Viewport }

pub type World { ground: Ground, roads: Roads }

pub fn World.new(plan: Plan) -> World {
  World { ground: Ground.new(), roads: Roads.of(Layout.of(plan)) }
}

pub fn World.draw(self, canvas: HTMLCanvasElement, viewport: Viewport, seconds: F32) {
  frame = Frame.new(canvas)
  lens = viewport.lens(frame.width)
  frame.render_to_screen(ground.night, (edit pass) => {
    pass.camera = lens.camera
    @ground.draw(edit pass, lens, seconds)
    @roads.draw(edit pass, lens)
  })
}
