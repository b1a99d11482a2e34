// Draws a dashed ring where the mouth will come up. It's exactly the size of the catch.
import graphics { RenderPass }
import shading { Quad, Rgba, Vec2, abs, rgb, sin, smoothstep }
import ../hunt { Hunt }
import ../space { mouth_radius }
import ./sprites

const reach: F32 = mouth_radius + 1

pub fn draw(edit pass: RenderPass, hunt: Hunt, time: F32) {
  mouth = hunt.ring() else return
  strength: F32 = if hunt.phase == :rising { 1 } else { smoothstep(0, 40, F32(hunt.steps)) }
  sprites.draw(
    edit pass,
    1,
    :alpha,
    _ => (Quad.square(mouth, reach), strength),
    (point, alpha) => dashes(point * reach, time, alpha),
  )
}

fn dashes(offset: Vec2, time: F32, alpha: F32) -> Rgba {
  line = smoothstep(0.2, 0.07, abs(offset.length() - mouth_radius))
  dash =
    smoothstep(-0.5, -0.1, sin(space.angle_between(shading.vec2(1, 0), offset) * 18 + time * 3))
  rgb(1, 0.86, 0.5).with_alpha(line * dash * alpha * 0.85)
}
