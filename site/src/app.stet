// The page. It finds a GPU, and then brings the world up to date and draws it on each frame.
import gpu
import site
import widgets/tooltips
import ./chart_picture { Picture }
import ./follower
import ./forecast
import ./inspector
import ./keys
import ./map { CityMap }
import ./planner
import ./playback
import ./sidebar { Sidebar }
import ./steering
import ./timeline { Timeline }
import ./world { World }

const config = site.Config { wasm: ["site/src/forecaster"] }

var has_gpu: Bool? = none

// A browser may take its GPU away, as after a long sleep, and then have none for a while.
task find_gpu {
  loop {
    @has_gpu = await gpu.start()
    if @has_gpu == true {
      await gpu.lost()
      @has_gpu = none
    }

    await sleep(2s)
  }
}

task play {
  run while @has_gpu == true and map.canvas is some(canvas)

  var world = World.new(planner.settled), picture = Picture.of(forecast.charted)
  var last_frame = await Window.next_frame()
  loop {
    now = await Window.next_frame()

    // A hidden tab gets no frames, so the gap is limited.
    playback.advance(min(now - last_frame, 100.0) / 1000.0)
    last_frame = now
    world.pave(planner.draft)
    world.run(planner.settled)
    world.seek(playback.time)
    playback.report(world.morning)
    inspector.report(world)
    follower.report(world)
    steering.measure(canvas)
    world.draw(canvas, steering.shown, F32(now / 1000.0))

    if picture.chart != forecast.charted { picture = Picture.of(forecast.charted) }
    if timeline.canvas is some(strip) { picture.draw(strip, timeline.span) }
  }
}

view Page() {
  <main
    class="dark"
    on.keydown={keys.press(event)}
    on.wheel={steering.stop_scrolling(event.handle)}
  >
    <Sidebar/>
    <CityMap/>
    <footer>
      <div class="row"><playback.Controls/><inspector.Tally/></div>
      <Timeline/>
    </footer>
    <tooltips.Tooltips/>
    if @has_gpu == false {
      <p class="alert warning no-gpu">"This page needs WebGPU."</p>
    }
  </main>
}
