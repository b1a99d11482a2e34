// Draws the curtain. Each bubble is a pale cloud in the water, and a column of beads that swell as
// they rise, and open into rings at the surface.
import gpu
import graphics { RenderPass }
import math { tau }
import shading { Quad, Rgb, Rgba, Vec2, direction, floor, fract, mix, noise, rgb, smoothstep }
import ../crowd { Crowd }
import ../curtain
import ../rules/breath { Bubble }
import ../space { luck }
import ./light { Light }
import ./sprites

const beads_in_bubble = 56
const aqua = rgb(0.06, 0.52, 0.58)
const foam = rgb(0.85, 0.95, 0.95)
const strained = rgb(2.4, 0.95, 0.04)

// `blur` is a pixel's width, where the bead's radius is 1.
data Bead { color: Rgba, blur: F32 }

pub fn draw_clouds(edit pass: RenderPass, bubbles: gpu.Buffer<Bubble>, crowd: Crowd, light: Light) {
  sprites.draw(
    edit pass,
    u16(bubbles.size),
    :alpha,
    k => cloud(bubbles.items()[k], crowd, light),
    (point, color) => Rgba { ..color, a: color.a * smoothstep(1, 0, point.length()).powi(2) },
  )
}

pub fn draw_beads(edit pass: RenderPass, bubbles: gpu.Buffer<Bubble>, crowd: Crowd, light: Light) {
  sprites.draw(
    edit pass,
    u16(bubbles.size * beads_in_bubble),
    :alpha,
    k => bead(bubbles.items()[k / beads_in_bubble], k % beads_in_bubble, crowd, light),
    (point, one) => one.color_at(point, light.toward_sun),
  )
}

// The curtain turns amber where the fish are pressing on it, as a warning that they may burst out.
fn strain(bubble: Bubble, crowd: Crowd) -> F32 {
  side = bubble.heading.perpendicular() * 1.8
  crush = max(crowd.patch(bubble.at + side).density, crowd.patch(bubble.at - side).density)
  smoothstep(25, 100, crush / max(curtain.vigor(bubble), 0.3))
}

fn cloud(bubble: Bubble, crowd: Crowd, light: Light) -> (Quad, Rgba) {
  risen = smoothstep(-20, curtain.rise_steps * 2, F32(bubble.age))
  vigor = curtain.vigor(bubble)
  color = (aqua * light.stirred()).mix(strained, strain(bubble, crowd))
  billow = noise(bubble.at * 0.45 + light.time * 0.5)
  drift = direction(F32(bubble.number) * 2.4 + light.time) * (risen * 0.7)
  quad = Quad.square(bubble.at + drift, mix(1.8, 2.6 + billow * 2.6, risen))
  (quad, color.with_alpha(vigor * vigor * mix(0.5, 0.08 + billow * 0.2, risen)))
}

fn bead(bubble: Bubble, index: i32, crowd: Crowd, light: Light) -> (Quad, Bead) {
  seed = bubble.number *% beads_in_bubble +% index
  climbs = F32(bubble.age) / mix(45, 130, luck(seed, 0))
  height = fract(climbs)

  // A bead starts each climb from a new place, and wobbles outward on its way up.
  way = direction(luck(seed, 1) * tau + floor(climbs) * 2.4)
  wobble = direction(height * 9 + luck(seed, 2) * tau) * 0.12
  at = bubble.at + way * (luck(seed, 3) * mix(0.5, 2.1, height)) + wobble

  radius = (0.04 + luck(seed, 4).powi(4) * 0.11 + luck(seed, 4).powi(50) * 0.4)
    * (0.5 + height * 0.7 + height.powi(8) * 0.7)
  is_left = smoothstep(0, 0.1, curtain.vigor(bubble) - luck(seed, 5) * 0.85)
  color =
    (aqua.mix(foam, 0.25 + height * 0.75) * light.stirred()).mix(strained, strain(bubble, crowd))
  alpha = is_left * 0.7 * smoothstep(1, 0.85, height) * smoothstep(-0.05, 0.1, height)
  reach = radius + light.pixel_size / 2
  (Quad.square(at, reach), Bead { color: color.with_alpha(alpha), blur: light.pixel_size / reach })
}

// A bead is a bright rim around clear air, with a spark on its sunny side.
fn Bead.color_at(self, point: Vec2, toward_sun: Vec2) -> Rgba {
  distance = point.length()
  rim = smoothstep(0.75 - @blur * 1.5, 1 - @blur, distance)
  spark = smoothstep(0.4, 0.1, (point - toward_sun * 0.4).length())
  cover = smoothstep(1, 1 - @blur, distance) * min(0.12 + rim * 0.8 + spark, 1)
  Rgba { ..@color, a: @color.a * cover }
}
