// Draws the world, from the bottom up.
import browser
import gpu
import graphics { Frame, RenderPass, Sampler }
import shading { Camera2d, black, smoothstep, transparent }
import ../hunt { Hunt, gulping_steps, rising_steps }
import ../splash
import ../world { World }
import ./aim
import ./birds
import ./bubbles
import ./foam
import ./herring
import ./humpback
import ./light { Light }
import ./water

// The smaller copies of a picture serve as its blur.
const with_blur = Sampler { repeats: false, most_mipmaps: 6 }

// The share of the view's width that's given up to watch a lunge.
const closest_lean: F32 = 0.3

pub fn draw(world: World, canvas: HTMLCanvasElement, may_zoom: Bool) {
  var frame = Frame.new(canvas)
  camera = if may_zoom { leaning_in(world.camera, world.hunt) } else { world.camera }
  light = Light.at(world.time(), camera.size.y / F32(frame.height))

  // The deep has no fine detail, so a small picture of it will do.
  deep = frame.render_to_texture(320, 320, transparent, (edit pass) => {
    pass.camera = camera
    pass.fill(pixel => water.deep(pixel.position_2d(), light))
  })

  below = frame.render_to_texture(
    frame.width,
    frame.height,
    transparent,
    sampler: with_blur,
    (edit pass) => {
      pass.camera = camera
      pass.fill(pixel => deep.sample(pixel.uv).rgb())
      draw_swimmers(edit pass, world, light)
    },
  )

  latest = world.splashes.last() else splash.settled
  frame.render_to_screen(black, (edit pass) => {
    pass.camera = camera
    pass.fill(pixel => {
      at = pixel.position_2d()
      water.surface(pixel.uv, at, camera.size, foam.ripples(latest, at), below, light)
    })

    aim.draw(edit pass, world.hunt, light.time)
    birds.draw(edit pass, world.flock, light)
  })
}

fn draw_swimmers(edit pass: RenderPass, world: World, light: Light) {
  blown = gpu.Buffer.of(world.hunt.net.breath.bubbles)
  water.draw_plankton(edit pass, light)
  bubbles.draw_clouds(edit pass, blown, world.school.crowd, light)
  humpback.draw(edit pass, world.whale, :whole, light)
  herring.draw(edit pass, world.school, world.hunt.mouth, light)
  bubbles.draw_beads(edit pass, blown, world.school.crowd, light)
  for one in world.splashes { foam.draw_foam(edit pass, one, light) }
  humpback.draw(edit pass, world.whale, :emerged, light)
  for one in world.splashes { foam.draw_spray(edit pass, one, light) }
}

// The camera moves in on a lunge, and is back by the time that the pointer can draw again.
fn leaning_in(camera: Camera2d, hunt: Hunt) -> Camera2d {
  nearness = match hunt.phase {
    :rising => smoothstep(0, rising_steps, F32(hunt.steps))
    :gulping => smoothstep(gulping_steps, 45, F32(hunt.steps))
    else => 0
  }

  Camera2d {
    top_left: camera.top_left.mix(hunt.mouth, nearness * closest_lean),
    size: camera.size * (1 - nearness * closest_lean),
  }
}
