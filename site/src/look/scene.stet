// Draws the world, from the bottom up.
import browser
import gpu
import graphics { Frame, RenderPass, Sampler }
import shading { black, transparent }
import ../world { World }
import ./aim
import ./bubbles
import ./herring
import ./humpback
import ./light { Light }
import ./water

// The smaller copies of a picture serve as its blur.
const with_blur = Sampler { repeats: false, most_mipmaps: 6 }

pub fn draw(world: World, canvas: HTMLCanvasElement) {
  var frame = Frame.new(canvas)
  camera = world.camera
  light = Light.at(world.time(), camera.size.y / F32(frame.height))

  // The deep has no fine detail, so a small picture of it will do.
  deep = frame.render_to_texture(320, 320, transparent, (edit pass) => {
    pass.camera = camera
    pass.fill(pixel => water.deep(pixel.position_2d(), light))
  })

  below = frame.render_to_texture(
    frame.width,
    frame.height,
    transparent,
    sampler: with_blur,
    (edit pass) => {
      pass.camera = camera
      pass.fill(pixel => deep.sample(pixel.uv).rgb())
      draw_swimmers(edit pass, world, light)
    },
  )

  frame.render_to_screen(black, (edit pass) => {
    pass.camera = camera
    pass.fill(pixel => water.surface(pixel.uv, pixel.position_2d(), camera.size, below, light))
    aim.draw(edit pass, world.hunt, light.time)
  })
}

fn draw_swimmers(edit pass: RenderPass, world: World, light: Light) {
  blown = gpu.Buffer.of(world.hunt.net.breath.bubbles)
  bubbles.draw_clouds(edit pass, blown, world.school.crowd, light)
  humpback.draw(edit pass, world.whale, :whole, light)
  herring.draw(edit pass, world.school, world.hunt.mouth, light)
  bubbles.draw_beads(edit pass, blown, light)
  humpback.draw(edit pass, world.whale, :emerged, light)
}
