// Draws a lunge's splash: its ripples, its foam, its spray, and the spout as the whale breathes.
// Each is worked out from the splash's age alone.
import graphics { RenderPass }
import math { tau }
import shading { Quad, Rgba, Vec2, abs, direction, exp, mix, noise, rgb, sin, smoothstep, vec2 }
import ../space { luck, mouth_radius }
import ../splash { Splash, lifetime }
import ./light { Light }
import ./sprites

const froth = rgb(0.7, 0.86, 0.9)
const breeze = vec2(2.6, 1.2)
const spout_age: F32 = 2
const drop_count = 1300
const mist_count = 200

// The slope that a ring of waves adds to the surface.
pub fn ripples(splash: Splash, at: Vec2) -> Vec2 {
  outward = at - splash.at
  behind = mouth_radius + 2 + splash.age * 12 - outward.length()
  height = smoothstep(0, 2, behind) * smoothstep(2 + splash.age * 9, 0, behind)
    * smoothstep(5, 0, splash.age)
  outward.normalize_or_zero() * (sin(behind * (1.1 + behind * 0.03)) * height * 0.9)
}

pub fn draw_foam(edit pass: RenderPass, splash: Splash, light: Light) {
  radius = mouth_radius + 4 + 10 * (1 - exp(splash.age * -1.6)) + splash.age * 0.8
  sprites.draw(
    edit pass,
    1,
    :alpha,
    _ => (Quad.square(splash.at, radius), radius),
    (point, reach) => foam_at(point, reach, splash, light),
  )
}

// Foam starts as a sheet, and holes grow in it until only lace is left.
fn foam_at(point: Vec2, radius: F32, splash: Splash, light: Light) -> Rgba {
  at = point * 7 + splash.at
  curled = at + vec2(noise(at + splash.age * 0.3), noise(at + 17 - splash.age * 0.3)) * 1.1
  holes = abs(noise(curled * 1.3) - 0.5) * 1.5
    + abs(noise(curled * 3.7) - 0.5) * 0.8
    + noise(at * 13) * 0.22
  inside = smoothstep(1, 0.55, point.length() + noise(curled * 0.6) * 0.22)
  amount = inside * (exp(splash.age * -0.9) * 0.5 + 0.5) * smoothstep(lifetime, 2, splash.age)
  lace = smoothstep(0, 0.5, amount * 1.2 - holes)
  color = rgb(0.05, 0.45, 0.5).mix(froth, lace) * light.stirred()

  // It only closes over the middle once the mouth has shut.
  shown = max(
    smoothstep(-0.2, 0.4, point.length() * radius - mouth_radius),
    smoothstep(1.2, 2, splash.age),
  )
  color.with_alpha(max(lace * 0.8, amount * 0.35) * shown * smoothstep(0, 0.15, splash.age))
}

pub fn draw_spray(edit pass: RenderPass, splash: Splash, light: Light) {
  color = froth * light.stirred()
  sprites.draw(
    edit pass,
    drop_count + mist_count,
    :alpha,
    k => if k < drop_count { drop(k, splash) } else { mist(k, splash) },
    (point, alpha) => color.with_alpha(alpha * smoothstep(1, 0.1, point.length())),
  )
}

// A drop is flung out from the lips, and looks largest at the top of its arc.
fn drop(number: i32, splash: Splash) -> (Quad, F32)? {
  flown = (splash.age - luck(number, 0).powi(3) * 0.7) / mix(0.5, 1.3, luck(number, 1))
  if not (0 < flown < 1) { return none }
  way = direction(luck(number, 2) * tau)
  range = luck(number, 3) * (4 + noise(way * 5 + splash.at) * 16)
  size = mix(0.07, 0.25, luck(number, 4).powi(4)) * (0.6 + flown * (1 - flown) * 3)
  at = splash.at + way * (mouth_radius + 1.5 + range * flown)
  (sprites.facing(at, way, vec2(3 - flown * 2, 1) * size), smoothstep(1, 0.7, flown))
}

fn mist(number: i32, splash: Splash) -> (Quad, F32)? {
  age = splash.age - spout_age - luck(number, 0) * 0.5
  if not (0 < age < 4) { return none }
  spread = 1 - exp(age * -2.2) + age * 0.25
  blowhole = splash.at - splash.heading * 3.8
  at = blowhole
    + direction(luck(number, 1) * tau) * (luck(number, 2) * spread * 4)
    + breeze * (age * (0.4 + luck(number, 3)))
  size = 0.1 + spread * luck(number, 4).powi(4) * 2.4
  (Quad.square(at, size), smoothstep(4, 0, age).powi(2) * 0.14 / (size + 0.1))
}
