// Everything but the rules measures the sea in units, as floats, with y running down. This module
// converts between the two, and chooses what the window shows.
import shading { Camera2d, Vec2, random, sqrt, vec2 }
import ./rules/sea { Spot }
import ./rules/stock

pub const step_seconds: F32 = 1.0 / 60.0
pub const middle = vec2(sea.side / 2, sea.side / 2)
pub const mouth_radius: F32 = stock.mouth_radius / sea.ticks_per_unit

// The nearest spot in the sea.
pub fn spot_at(at: Vec2) -> Spot {
  ticks = at * sea.ticks_per_unit
  Spot {
    x: i32(ticks.x.to_int_clamped(0, sea.last_tick)),
    y: i32(ticks.y.to_int_clamped(0, sea.last_tick)),
  }
}

pub fn place_of(spot: Spot) -> Vec2 { vec2(F32(spot.x), F32(spot.y)) / sea.ticks_per_unit }

const area_in_view: F32 = 120 * 75

// A window of any shape shows the same area, unless that would reach past the edge of the sea.
// `aspect` is its width over its height.
pub fn camera(aspect: F32) -> Camera2d {
  width = min(sqrt(area_in_view * aspect), sea.side * min(aspect, 1))
  size = vec2(width, width / aspect)
  Camera2d { top_left: middle - size / 2, size }
}

// A number from 0 to 1 that's fixed for each thing, and differs for each of its 16 `quality`s.
pub fn luck(thing: i32, quality: i32) -> F32 { random(thing *% 16 +% quality) }

// The same direction, but no longer than `most`.
pub fn limited(vector: Vec2, most: F32) -> Vec2 { vector * (most / max(vector.length(), most)) }

// The turn that takes one heading to another, in radians. Clockwise is positive.
pub fn angle_between(from: Vec2, to: Vec2) -> F32 { from.cross(to).atan2(from.dot(to) + 0.00001) }

expect place_of(spot_at(vec2(3.5, 900))) == vec2(3.5, 160 - 1.0 / 1024)
expect mouth_radius == 6 and spot_at(vec2(mouth_radius, 0)).x == stock.mouth_radius
expect camera(1.6) == Camera2d { top_left: vec2(20, 42.5), size: vec2(120, 75) }
expect camera(10).size == vec2(160, 16)
expect limited(vec2(6, 8), 5) == vec2(3, 4) and limited(vec2(0, 0), 5) == vec2(0, 0)

// The rules find the mouth by `spot_at`, so it has to be where the ring was drawn.
test "a place in the sea is within a tick of its spot" (x: u16, y: u16) {
  at = vec2(F32(x), F32(y)) * (sea.side / 65_536.0)
  expect (place_of(spot_at(at)) - at).max_abs_component() < 1.0 / sea.ticks_per_unit
}
