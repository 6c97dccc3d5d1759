// The race that's being watched, all that's kept on the GPU, and the order in which it's drawn.
import browser
import gpu
import graphics { Frame }
import shading { Vec2 }
import ./crowd { Crowd }
import ./field { Field }
import ./ground { Ground }
import ./layout { Layout }
import ./morning { Morning }
import ./placement { Placement, Look }
import ./plan { Plan }
import ./poses { Pose }
import ./ribbon { Marker }
import ./roads { Roads }
import ./stain { Blot }
import ./viewport { Viewport }

// A tick takes up to a millisecond, so a race that has far to go is spread over many frames.
const most_ticks_a_frame = 14

// The roads show the plan `paved`, which is ahead of the race's own during a drag. `lag` is the
// share of a tick by which the race is ahead of the moment that's shown.
pub type World {
  field: Field,
  pub readonly morning: Morning,
  posed: List<Pose>,
  pub readonly tally: List<Int>,
  paved: Plan,
  ground: Ground,
  roads: Roads,
  crowd: Crowd,
  blots: gpu.Buffer<Blot>,
  lag: F32 = 0,
}

pub fn World.new(plan: Plan) -> World {
  field = Field.invent()
  morning = Morning.of(plan, field)
  posed = poses.of(morning)
  World {
    tally: poses.tally(posed),
    ground: Ground.new(),
    roads: Roads.of(morning.layout),
    crowd: Crowd.of(morning, posed),
    blots: stain.blots(morning),
    paved: plan,
    field,
    morning,
    posed,
  }
}

pub fn World.pave(edit self, plan: Plan) {
  if plan != @paved { (@paved, @roads) = (plan, Roads.of(Layout.of(plan))) }
}

// A new plan is run from the start of the morning, since it would have changed all that came after.
pub fn World.run(edit self, plan: Plan) {
  if plan == @morning.plan { return }
  @morning = Morning.of(plan, @field)
  @crowd = Crowd.of(@morning, @posed)
  @refresh()
}

// Moves toward a time, which is in ticks.
pub fn World.seek(edit self, time: F64) {
  before = @morning.race.clock
  @morning.seek(time.ceil().to_int_clamped(), most_ticks_a_frame)
  if @morning.race.clock != before { @refresh() }
  @lag = F32(max(F64(@morning.race.clock) - time, 0.0))
}

fn World.refresh(edit self) {
  @posed = poses.of(@morning)
  @tally = poses.tally(@posed)
  @crowd.update(@posed)
  @blots = stain.blots(@morning)
}

// Where the runner with this index in the race is drawn.
pub fn World.place_of(self, index: Size) -> Vec2 {
  @placement_of(index, placement.all_markers(@morning.layout)).at
}

fn World.placement_of(self, index: Size, markers: [Marker]) -> Placement {
  Look.of(@morning.starters[index], @morning.layout).placement(@posed[index], @lag, markers)
}

// The index of the runner who is drawn nearest to a place, if anyone is within 40 meters.
pub fn World.runner_near(self, place: Vec2) -> Size? {
  markers = placement.all_markers(@morning.layout)
  var nearest: Size? = none, least: F32 = 40
  for index in 0..@posed.size {
    distance = (@placement_of(index, markers).at - place).length()
    if distance < least { (nearest, least) = (index, distance) }
  }

  nearest
}

pub fn World.draw(self, canvas: HTMLCanvasElement, viewport: Viewport, seconds: F32) {
  var frame = Frame.new(canvas)
  lens = viewport.lens(frame.width)
  soaked = stain.soak(edit frame, @blots, lens)
  frame.render_to_screen(ground.night, (edit pass) => {
    pass.camera = lens.camera
    @ground.draw(edit pass, lens, seconds)
    stain.draw(edit pass, soaked, lens)
    @roads.draw(edit pass, lens, soaked)
    @crowd.draw(edit pass, lens, @lag)
  })
}
