// How one herring chooses where to swim. That's only its wish, and rules/crossing.stet decides
// where it gets to.
import shading { Vec2, direction, mix, sin, vec2 }
import ./crowd { Patch }
import ./rules/crossing { Neighbors, Stride, Timidity, Wish }
import ./rules/sea
import ./space { limited, luck, step_seconds }

const top_speed = 18

// `alarm` runs from 0 to 1. `roll` is how far the fish is leaning into a turn.
pub data Motion { velocity: Vec2, heading: Vec2 = vec2(1, 0), alarm: F32 = 0, roll: F32 = 0 }

// `course` is the velocity that it would have on a quiet day, and `pull` points into the school.
pub data Senses { course: Vec2, patch: Patch, pull: Vec2, time: F32 }

pub fn Motion.steer(edit self, fish: i32, senses: Senses) {
  whim = direction(luck(fish, 4) * 99 + sin(senses.time * (0.5 + luck(fish, 5))) * 3) * 2.5
  keeping_course = (senses.course - @velocity) * 1.2
  keeping_step = (senses.patch.flow - @velocity) * min(senses.patch.density, 3)
  keeping_apart = senses.patch.thinning * (0.2 + 3 / (senses.patch.density + 2))
  push = whim + keeping_course + keeping_step + keeping_apart + senses.pull * 0.25
  @velocity = limited(@velocity + push * step_seconds, top_speed)
  @turn()
}

// The body swings round to follow the velocity, and leans as it does.
fn Motion.turn(edit self) {
  wanted = (@velocity + @heading * 0.4).normalize_or_zero()
  swing = @heading.cross(wanted).atan2(@heading.dot(wanted) + 0.001)
  @heading = @heading.rotate(direction(swing * 0.16)).normalize_or_zero()
  @roll = mix(@roll, swing, 0.12)
}

pub fn Motion.wish(self, fish: i32, neighbors: Neighbors) -> Wish {
  Wish { x: stride(@velocity.x), y: stride(@velocity.y), neighbors, timidity: timidity(fish) }
}

fn stride(speed: F32) -> Stride {
  ticks = (speed * (step_seconds * sea.ticks_per_unit)).round()
  i32(ticks.to_int_clamped(1 - sea.ticks_per_unit, sea.ticks_per_unit - 1))
}

// Only a few fish are bold, and they're the ones that start an escape.
fn timidity(fish: i32) -> Timidity { i32((10 + luck(fish, 6).sqrt() * 11).to_int_clamped(10, 20)) }
