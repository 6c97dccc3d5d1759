// The page. It finds a GPU, and then brings the world up to date and draws it on each frame.
import browser
import gpu
import ./map { CityMap }
import ./plan { Preset }
import ./world { World }

var has_gpu: Bool? = none

// A browser may take its GPU away, as after a long sleep, and then have none for a while.
task find_gpu {
  loop {
    @has_gpu = await gpu.start()
    if @has_gpu == true {
      await gpu.lost()
      @has_gpu = none
    }

    await sleep(2s)
  }
}

task play {
  run while @has_gpu == true and map.canvas is some(canvas)

  world = World.new(Preset.first_draft.plan())
  loop {
    now = await Window.next_frame()
    map.measure(canvas)
    world.draw(canvas, map.shown, F32(now / 1000.0))
  }
}

view Page() {
  <main class="dark">
    <CityMap/>
    if @has_gpu == false {
      <p class="alert warning no-gpu">"This page needs WebGPU."</p>
    }
  </main>
}
