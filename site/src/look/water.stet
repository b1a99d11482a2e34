// The deep water behind everything, and the surface that it's all seen through.
import graphics { RenderPass, Texture }
import shading { Quad, Rgb, Vec2, cos, direction, fract, noise, rgb, smoothstep, vec2 }
import ../rules/sea
import ../space { luck }
import ./light { Light, film }
import ./sprites

// Seen from above, sunbeams seem to meet far down, at the point that's opposite the sun.
pub fn deep(at: Vec2, light: Light) -> Rgb {
  outward = at - (space.middle - light.toward_sun * 46)
  way = outward.normalize_or_zero()
  beams = noise(way * 7 + light.time * 0.13) * noise(way * 19 - light.time * 0.21)
  reach = smoothstep(4, 95, outward.length())
  plankton =
    noise(at * 0.03 + light.time * 0.015) * 0.7 + noise(at * 0.09 - light.time * 0.02) * 0.3
  tint = rgb(0.8, 0.75, 1).mix(rgb(1.3, 1.2, 0.95), plankton)
  light.water * tint * (0.62 + reach * (0.55 + beams * 1.3))
}

// Plankton drift by as motes in the sunlight, and twinkle at night.
pub fn draw_plankton(edit pass: RenderPass, light: Light) {
  sprites.draw(
    edit pass,
    5000,
    :add,
    k => {
      nearness = luck(k, 0).powi(4)
      drift = vec2(0.004, 0.0015) * (light.time * (0.3 + nearness))
      at = (vec2(luck(k, 1), luck(k, 2)) + drift).map(fract) * sea.side
      twinkle = cos(light.time * (0.2 + luck(k, 3) * 0.6) + F32(k)).powi(12)
      (Quad.square(at, 0.1 + nearness * 0.14), light.water * 0.7 + light.glow * (twinkle * 0.35))
    },
    (point, color) => color.with_alpha(smoothstep(1, 0, point.length())),
  )
}

// The slope of the surface, which is a sum of ever shorter waves. Noise bends them out of line.
fn swell(at: Vec2, time: F32) -> Vec2 {
  var bent = at + vec2(noise(at * 0.11), noise(at * 0.11 + 40)) * 5
  var slope = Vec2.zero(), frequency: F32 = 0.45
  for k in 0..7 {
    way = direction(0.7 + F32(k) * 2.4)
    tilt = way * cos(bent.dot(way) * frequency - time * frequency.sqrt() * 1.5)
    slope += tilt
    bent += tilt * (0.35 / frequency)
    frequency *= 1.47
  }

  slope * 0.1
}

// `below` is a picture of all that's under water, and `size` is how much of the sea it shows.
// `ripple` is a slope that's added to the swell's.
pub fn surface(uv: Vec2, at: Vec2, size: Vec2, ripple: Vec2, below: Texture, light: Light) -> Rgb {
  slope = swell(at, light.time) + ripple
  bent = uv + slope * 0.35 / size
  haze = (below.sample(bent, 3) + below.sample(bent, 5)).rgb()
  vignette = 1.1 - (uv - 0.5).length_squared() * 0.9
  film((below.sample(bent).rgb() * 0.85 + haze * 0.11 + reflection(at, slope, light)) * vignette)
}

// Waves that face the sun catch some of the sky, and on the sun's side the steepest ones glitter.
fn reflection(at: Vec2, slope: Vec2, light: Light) -> Rgb {
  mirror_slope = light.toward_sun * 0.72 - (at - space.middle) * 0.0062
  miss = (slope - mirror_slope).length()

  // The lower and redder the sun is, the more of it the waves catch.
  sheen = light.sky.mix(light.sun * 2, smoothstep(0.1, 1, light.sun.r - light.sun.b))
  sheen * (smoothstep(0.95, 0, miss).powi(3) * 0.1)
    + light.sun * (smoothstep(0.07, 0, miss).powi(2) * 0.6)
}
