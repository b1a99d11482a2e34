// Draws the gulls, and their shadows on the water.
import gpu
import graphics { RenderPass }
import shading { Rgba, Vec2, abs, black, cos, mix, rgb, saturate, sin, smoothstep, sqrt, vec2 }
import ../gulls { Gull }
import ./light { Light, film }
import ./sprites

const white = rgb(0.9, 0.85, 0.8)
const gray = rgb(0.36, 0.37, 0.4)
const wing_tip = rgb(0.01, 0.01, 0.015)
const beak = rgb(0.9, 0.4, 0.02)

pub fn draw(edit pass: RenderPass, flock: [Gull], light: Light) {
  all = gpu.Buffer.of(flock)
  pass.draw_quads(
    all,
    :alpha,
    gull => sprites.facing(
      gull.at - light.toward_sun * (0.6 + gull.height * 5),
      gull.heading,
      vec2(2, 2),
    ),
    (pixel, gull) => black.with_alpha(plumage(pixel.uv * 2 - 1, gull.beat, 0.14).a * 0.3),
  )
  pass.draw_quads(
    all,
    :alpha,
    gull => sprites.facing(gull.at, gull.heading, vec2(1, 1) * mix(1.9, 2.6, gull.height)),
    (pixel, gull) => {
      color = plumage(pixel.uv * 2 - 1, gull.beat, light.pixel_size / 4)
      film(color.rgb() * light.total()).with_alpha(color.a)
    },
  )
}

// The gull flies toward x = 1. Its wings bend at the wrist, and look shorter as they rise and fall.
fn plumage(point: Vec2, beat: F32, blur: F32) -> Rgba {
  side = abs(point.y)
  span = 0.92 - sin(beat).powi(2) * 0.25
  out = saturate(side / span)
  middle = 0.15 - abs(out - 0.4) * mix(0.2, 0.42 - cos(beat) * 0.08, out)
  wing = min(0.105 * sqrt(1 - out.powi(2)) - abs(point.x - middle), span - side)
  body = 0.07 * (1 - ((point.x - 0.05) / 0.38).powi(2)) - side
  tail = min((-0.08 - point.x) * 0.35 - side, point.x + 0.37)

  feathers =
    white.mix(gray, smoothstep(0.05, 0.15, side)).mix(wing_tip, smoothstep(0.74, 0.82, out))
  color = feathers.mix(beak, smoothstep(0.34, 0.37, point.x))
  color.with_alpha(smoothstep(-blur, blur, max(wing, max(body, tail))))
}
