// Draws the world, from the bottom up.
import browser
import graphics { Frame, Sampler }
import shading { black, transparent }
import ../world { World }
import ./bubbles
import ./herring
import ./light { Light }
import ./water

// The smaller copies of a picture serve as its blur.
const with_blur = Sampler { repeats: false, most_mipmaps: 6 }

pub fn draw(world: World, canvas: HTMLCanvasElement) {
  var frame = Frame.new(canvas)
  camera = world.camera
  pixel_size = camera.size.y / F32(frame.height)
  light = Light.at(world.time())

  // The deep has no fine detail, so a small picture of it will do.
  deep = frame.render_to_texture(320, 320, transparent, (edit pass) => {
    pass.camera = camera
    pass.fill(pixel => water.deep(pixel.position_2d(), light))
  })

  below = frame.render_to_texture(
    frame.width,
    frame.height,
    transparent,
    sampler: with_blur,
    (edit pass) => {
      pass.camera = camera
      pass.fill(pixel => deep.sample(pixel.uv).rgb())
      herring.draw(edit pass, world.school, light, pixel_size)
      bubbles.draw(edit pass, world.hunt.net.breath.bubbles, world.school.crowd, light, pixel_size)
    },
  )

  frame.render_to_screen(black, (edit pass) => {
    pass.camera = camera
    pass.fill(pixel => water.surface(pixel.uv, pixel.position_2d(), camera.size, below, light))
  })
}
