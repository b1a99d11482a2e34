// How one herring chooses where to swim. That's only its wish, and rules/crossing.stet decides
// where it gets to.
import shading { Vec2, direction, mix, saturate, sin, vec2 }
import ./crowd { Patch, Sight }
import ./curtain { Dread }
import ./rules/crossing { Stride, Timidity }
import ./rules/sea { Spot }
import ./rules/stock { Herring }
import ./space { limited, luck, step_seconds }

const top_speed = 18
const escape_speed = 15
const circling_speed = 6

// `dread` is what the fish feels itself, and `alarm` is what it has caught from the whole school.
// Both run from 0 to 1. `roll` is how far it's leaning into a turn, and `swallowed` is how many
// seconds ago it was caught. `was_at` is where it was a step ago.
pub data Motion {
  velocity: Vec2,
  heading: Vec2 = vec2(1, 0),
  dread: F32 = 0,
  alarm: F32 = 0,
  roll: F32 = 0,
  swallowed: F32 = 0,
  was_at: Spot = Spot { x: 0, y: 0 },
}

// `course` is the velocity that the fish would have on a quiet day, and `shove` is the push that it
// gets from the whale.
pub data Senses { course: Vec2, patch: Patch, sight: Sight, dread: Dread, shove: Vec2, time: F32 }

pub fn Motion.steer(edit self, fish: i32, herring: Herring, senses: Senses) {
  if herring.is_caught {
    @swallowed += step_seconds
    return
  }

  // A newcomer keeps nothing of the fish whose number it has.
  if @swallowed > 0 {
    self = Motion { velocity: senses.course + direction(F32(fish)) * 4 }
  }

  @recoil(herring.spot)
  @dread = senses.dread.level
  unrest = saturate(senses.sight.dread * 25)
  @alarm = mix(@alarm, unrest, if unrest > @alarm { 0.04 } else { 0.008 })

  whim = direction(luck(fish, 4) * 99 + sin(senses.time * (0.5 + luck(fish, 5))) * 3) * 2.5
  push = if herring.is_escaping() { @bolting(fish, senses.patch) } else { @schooling(senses) }
  @velocity = limited(@velocity + (whim + push + senses.shove) * step_seconds, top_speed)
  @turn()
}

// A fish that the curtain has stopped turns away, and doesn't go on pushing at it.
fn Motion.recoil(edit self, spot: Spot) {
  if spot.x == @was_at.x and stride(@velocity.x) != 0 { @velocity.x *= -0.3 }
  if spot.y == @was_at.y and stride(@velocity.y) != 0 { @velocity.y *= -0.3 }
  @was_at = spot
}

// As its alarm grows, a fish gives up its course, draws closer to the others and circles them.
fn Motion.schooling(self, senses: Senses) -> Vec2 {
  (patch, pull) = (senses.patch, senses.sight.pull)
  circling = limited(pull.perpendicular() * -1.5, circling_speed)
  keeping_course = (senses.course.mix(circling, @alarm) - @velocity) * 1.2
  keeping_step = (patch.flow - @velocity) * min(patch.density, 3)
  keeping_apart = patch.thinning * (0.2 + @alarm * 0.2 + 3 / (patch.density + 2))
  keeping_close = pull * (0.25 + @alarm * 1.3)
  shying = senses.dread.away * 130
  following = limited(patch.escape * 2, 40)
  keeping_course + keeping_step + keeping_apart + keeping_close + shying + following
}

// An escaping fish is past caring about dread, and races along with the others that are. Some are
// quicker than others, which draws them out into a stream.
fn Motion.bolting(self, fish: i32, patch: Patch) -> Vec2 {
  way = (
    @velocity + limited(patch.escape, 12) + limited(patch.thinning * 0.1, 8)
  ).normalize_or_zero()
  speed = escape_speed * (0.6 + luck(fish, 11) * 0.6)
  (way * speed - @velocity) * 6 + limited(patch.thinning, 25)
}

// The body swings round to follow the velocity, and leans as it does.
fn Motion.turn(edit self) {
  wanted = (@velocity + @heading * 0.4).normalize_or_zero()
  swing = space.angle_between(@heading, wanted)
  @heading = @heading.rotate(direction(swing * 0.16)).normalize_or_zero()
  @roll = mix(@roll, swing, 0.12)
}

// How far the fish would go in one step, across and down.
pub fn Motion.strides(self) -> (Stride, Stride) { (stride(@velocity.x), stride(@velocity.y)) }

fn stride(speed: F32) -> Stride {
  ticks = (speed * (step_seconds * sea.ticks_per_unit)).round()
  i32(ticks.to_int_clamped(1 - sea.ticks_per_unit, sea.ticks_per_unit - 1))
}

// Only a few fish are bold, and they're the ones that start an escape.
pub fn timidity(fish: i32) -> Timidity {
  i32((10 + luck(fish, 6).sqrt() * 11).to_int_clamped(10, 20))
}
