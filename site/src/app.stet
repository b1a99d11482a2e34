// The page: it passes input to the world, steps it 60 times a second, and draws it on each frame.
import browser
import gpu
import graphics
import shading { Camera2d }
import ./input
import ./input/orders
import ./logbook { Logbook, Standing }
import ./look/scene
import ./overlay { Overlay }
import ./rules/stock { Haul, Stock }
import ./school { School }
import ./score
import ./space
import ./tab_logbook
import ./world { World }

// Nothing on the page can go round the steps whose claims say how fish move and are caught.
claim never uses Stock.swim except [School.step]
claim never uses School.step except [World.step]
claim never uses Stock.lunge except [World.step]

// The only haul that's ever recorded is one that a step returned.
claim before score.record_lunge(recorded, _, _) {
  any World.step returned some(haul) { identical(recorded, haul) }
}

// Only a person's choice, or a net that has lost its sea, saves a trip without the checks in
// `save_and_show`.
claim never uses Logbook.save except [save_and_show, input.choose, Logbook.come_back]
claim never uses Logbook.choose except [input.choose]
claim never uses score.update except [save_and_show]

// A window that merely stands open never takes the turn, which is what cuts another's net short.
claim never uses Logbook.take_turn except [Logbook.new, input.press, input.choose]

const step_ms = F64(space.step_seconds) * 1000.0

var screen: HTMLCanvasElement? = none
var has_gpu: Bool? = none

// A browser may take its GPU away, as after a long sleep, and then have none for a while.
task find_gpu {
  score.update_without_world(tab_logbook.come_back())
  loop {
    @has_gpu = await gpu.start()
    if @has_gpu == true {
      await gpu.lost()
      @has_gpu = none
      score.update_without_world(tab_logbook.come_back())
    }

    await sleep(2s)
  }
}

// Sizes the canvas to the window, and returns the part of the sea that it shows.
fn fit(canvas: HTMLCanvasElement) -> Camera2d {
  graphics.resize_to_display(canvas, most_pixels: 2_600_000)
  space.camera(F32(max(canvas.width, 1)) / F32(max(canvas.height, 1)))
}

// A fresh sea, with any trip that has been kept.
fn start_world(canvas: HTMLCanvasElement) -> World {
  input.start_afresh()
  World(fit(canvas), tab_logbook.come_back())
}

// Takes the steps that are due. They're too few for the whale to gulp twice.
fn take_steps(edit world: World, edit unspent: F64) -> Haul? {
  claim if result is some(gulp) {
    any World.step returned some(haul) { identical(gulp, haul) }
  }

  var gulp: Haul? = none
  while unspent >= step_ms {
    if world.step() is some(haul) { gulp = haul }
    unspent -= step_ms
  }

  gulp
}

// A world that's out of date is neither saved nor shown. That's asked on every frame, since a tab
// that was frozen isn't told.
fn save_and_show(world: World) -> Standing {
  // A trip that a person has just chosen to end mustn't be saved again.
  if not orders.has_choice() and tab_logbook.save_progress(world.trip) == :out_of_date {
    return :out_of_date
  }

  score.update(world)
  :up_to_date
}

task play {
  run while @has_gpu == true and @screen is some(canvas)

  wants_stillness = window.match_media("(prefers-reduced-motion: reduce)")
  var world = start_world(canvas)
  var last_frame = await Window.next_frame(), unspent = step_ms / 4.0
  loop {
    now = await Window.next_frame()

    // Steps are all the same length. A hidden tab gets no frames, so the gap is limited.
    unspent = min(unspent + now - last_frame, 4.25 * step_ms)
    last_frame = now
    world.camera = fit(canvas)
    while world.is_listening() and orders.take_next() is some(order) {
      match order {
        :gesture(gesture) => world.obey(gesture)
        :choice(mode) => world.choose(mode)
      }
    }

    gulp = take_steps(edit world, edit unspent)
    scene.draw(world, canvas, not wants_stillness.matches)
    await world.take_stock()
    if save_and_show(world) == :out_of_date {
      world = start_world(canvas)
      continue
    }

    // The report waits until now, so that it never shows a catch that the trip has yet to save.
    if gulp is some(haul) {
      score.record_lunge(haul, not world.is_on_its_own, world.trip?.leg())
    }
  }
}

view Page() {
  <main class="dark">
    <input.Sea on.ready={@screen = value}>
      if @has_gpu == false {
        <p class="alert">"This page needs a browser that has WebGPU."</p>
      } else {
        <Overlay/>
      }
    </input.Sea>
  </main>
}
