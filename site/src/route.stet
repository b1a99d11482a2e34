// Where the herring go when nothing troubles them. Most are in one great school, which takes
// other shapes in a trip, and the rest are in small shoals that circle it.
import math { tau }
import shading { Vec2, cos, direction, sign, sin, smoothstep, sqrt, vec2 }
import ./space { luck }

const shoal_count = 7
const share_in_shoals: F32 = 0.06

// Each of these is a hunt's but `aside`, which keeps the school clear of a trip's final table.
pub type Shape = resting | running | split | scattered | strung_out | aside

// What the school is to do. While it's gathering, newcomers arrive faster.
pub data Plan { shape: Shape = :resting, is_gathering: Bool = false }

// The place that a fish keeps near, and how far it roams from there.
data Home { center: Vec2, radius: F32 }

// `view` is the size of the window in units, which the routes are fitted to.
pub fn school_center(time: F32, view: Vec2) -> Vec2 {
  space.middle + vec2(sin(time * 0.11), sin(time * 0.17)) * (view * 0.3 - 17).max(vec2(2, 2))
}

// A school that's free to roam falls back into a ball. So in the shapes that aren't one, each fish
// keeps near a place of its own. These are laid out on a disc, which turns so that no fish has to
// hover.
fn home_in(shape: Shape, fish: i32, time: F32, view: Vec2) -> Home {
  own = direction(luck(fish, 2) * tau + time * 0.12) * sqrt(luck(fish, 3))
  match shape {
    :resting => Home { center: school_center(time, view), radius: 15 }
    :aside => Home {
      center: space.middle + if view.x > view.y { vec2(14, 0) } else { vec2(0, -14) },
      radius: 15,
    }
    :running => in_window(direction(time * 0.4) * vec2(23, 13) + own * 14, 3, view)
    :split => in_window(vec2(F32(fish % 2 * 2 - 1) * 25, 0) + own * 10, 3, view)
    :scattered => in_window(own * 27, 0, view)
    :strung_out => in_window(vec2(own.x * 42, (own.y + sin(own.x * 3 + time * 0.2)) * 2), 0, view)
  }
}

// A shape lies along the window, so `offset` is measured along that and then across it.
fn in_window(offset: Vec2, radius: F32, view: Vec2) -> Home {
  Home {
    center: space.middle + if view.x > view.y { offset } else { offset.perpendicular() },
    radius,
  }
}

fn home_of(fish: i32, shape: Shape, time: F32, view: Vec2) -> Home {
  if luck(fish, 0) >= share_in_shoals { return home_in(shape, fish, time, view) }

  shoal = fish % shoal_count
  angle = F32(shoal) * 2.4 + time * (0.04 + luck(shoal, 1) * 0.025) * F32(shoal % 2 * 2 - 1)
  distance = view * (0.43 + sin(time * 0.13 + F32(shoal) * 5) * 0.07)
  Home { center: space.middle + direction(angle) * distance, radius: 3 }
}

pub fn start(fish: i32, view: Vec2) -> Vec2 {
  home = home_of(fish, :resting, 0, view)
  angle = luck(fish, 2) * tau
  lobes = 1 + sin(angle * 2 + 0.6) * 0.25 + sin(angle * 3) * 0.14
  home.center + direction(angle) * (
    (sqrt(luck(fish, 3)) + luck(fish, 3).powi(60) * 0.2) * home.radius * lobes
  )
}

// The velocity that keeps a fish with its school.
pub fn course(fish: i32, at: Vec2, plan: Plan, time: F32, view: Vec2) -> Vec2 {
  home = home_of(fish, plan.shape, time, view)
  travel = home_of(fish, plan.shape, time + 1, view).center - home.center
  back = home.center - at
  homing =
    back.normalize_or_zero() * (smoothstep(0, home.radius * 2 + 14, back.length()).powi(2) * 9)

  // Only a school at rest takes its time.
  is_hurrying = plan.is_gathering or plan.shape != :resting
  haste = if is_hurrying { smoothstep(3, 14, back.length() - home.radius) * 24 } else { 0 }
  travel + homing + back.normalize_or_zero() * haste + eddies(at, time)
}

// A fish is `astray` until it's near its place in a shape. It may then be `crushed` in a ball, or
// `outlying` beyond the reach of a resting school.
pub type Standing = astray | crushed | outlying | placed

// `density` is how many fish there are to a cell around it. The small shoals are no part of a
// shape.
pub fn standing(
  fish: i32,
  at: Vec2,
  density: F32,
  shape: Shape,
  time: F32,
  view: Vec2,
) -> Standing {
  home = home_in(shape, fish, time, view)
  if luck(fish, 0) < share_in_shoals { return :placed }
  if (at - home.center).length() > home.radius * 1.2 + 7.5 { return :astray }
  if density > 100 { return :crushed }
  if (at - space.middle).length() > 18 { :outlying } else { :placed }
}

// The cruising whale always keeps some fish astray, but it takes only a few to bridge two schools.
// A ball that's left from a net, or from the newcomers' rush, has to loosen first.
pub fn is_formed(shape: Shape, astray: u32, crushed: u32, outlying: u32) -> Bool {
  crushed <= 2000 and match shape {
    :split => astray <= 60
    :scattered => astray <= 900 and outlying >= 12_000
    :resting | :running | :strung_out | :aside => astray <= 900
  }
}

// Currents that cross each other. They fold the school into lobes, and never squeeze it.
fn eddies(at: Vec2, time: F32) -> Vec2 {
  var sum = vec2(0, 0)
  for k in 0..4 {
    way = direction(F32(k) * 2.2 + time * 0.021)
    sum += way.perpendicular()
      * cos(at.dot(way) * (0.11 + F32(k) * 0.055) + time * (0.3 - F32(k) * 0.17))
  }

  sum * 1.5
}

// Where newcomers join the sea. That's just out of sight, at one end of the window or the other.
pub fn entrance(time: F32, view: Vec2) -> Vec2 {
  (end, sway) = (sign(sin(time * 0.04 + 1)) * 0.54, sin(time * 0.6) * 0.08 + sin(time * 0.09) * 0.3)
  space.middle + view * if view.x > view.y { vec2(-end, sway) } else { vec2(sway, -end) }
}
