// Where the herring go when nothing troubles them. Most are in one great school, and the rest are
// in small shoals that circle it.
import math { tau }
import shading { Vec2, cos, direction, sign, sin, smoothstep, sqrt, vec2 }
import ./space { luck }

const shoal_count = 7
const share_in_shoals: F32 = 0.06

// The middle of a school or a shoal, and how far it spreads from there.
data Home { center: Vec2, radius: F32 }

// `view` is the size of the window in units, which the routes are fitted to.
pub fn school_center(time: F32, view: Vec2) -> Vec2 {
  space.middle + vec2(sin(time * 0.11), sin(time * 0.17)) * (view * 0.3 - 17).max(vec2(2, 2))
}

fn home_of(fish: i32, time: F32, view: Vec2) -> Home {
  if luck(fish, 0) >= share_in_shoals {
    return Home { center: school_center(time, view), radius: 15 }
  }

  shoal = fish % shoal_count
  angle = F32(shoal) * 2.4 + time * (0.04 + luck(shoal, 1) * 0.025) * F32(shoal % 2 * 2 - 1)
  distance = view * (0.43 + sin(time * 0.13 + F32(shoal) * 5) * 0.07)
  Home { center: space.middle + direction(angle) * distance, radius: 3 }
}

pub fn start(fish: i32, view: Vec2) -> Vec2 {
  home = home_of(fish, 0, view)
  angle = luck(fish, 2) * tau
  lobes = 1 + sin(angle * 2 + 0.6) * 0.25 + sin(angle * 3) * 0.14
  home.center + direction(angle) * (
    (sqrt(luck(fish, 3)) + luck(fish, 3).powi(60) * 0.2) * home.radius * lobes
  )
}

// The velocity that keeps a fish with its school.
pub fn course(fish: i32, at: Vec2, time: F32, view: Vec2) -> Vec2 {
  home = home_of(fish, time, view)
  travel = home_of(fish, time + 1, view).center - home.center
  back = home.center - at
  homing =
    back.normalize_or_zero() * (smoothstep(0, home.radius * 2 + 14, back.length()).powi(2) * 9)
  travel + homing + eddies(at, time)
}

// Currents that cross each other. They fold the school into lobes, and never squeeze it.
fn eddies(at: Vec2, time: F32) -> Vec2 {
  var sum = vec2(0, 0)
  for k in 0..4 {
    way = direction(F32(k) * 2.2 + time * 0.021)
    sum += way.perpendicular()
      * cos(at.dot(way) * (0.11 + F32(k) * 0.055) + time * (0.3 - F32(k) * 0.17))
  }

  sum * 1.5
}

// Where newcomers join the sea. That's just out of sight, at one end of the window or the other.
pub fn entrance(time: F32, view: Vec2) -> Vec2 {
  (end, sway) = (sign(sin(time * 0.04 + 1)) * 0.54, sin(time * 0.6) * 0.08 + sin(time * 0.09) * 0.3)
  space.middle + view * if view.x > view.y { vec2(-end, sway) } else { vec2(sway, -end) }
}
