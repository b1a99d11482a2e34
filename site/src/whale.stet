// How the whale moves, as it acts out the hunt.
import shading { Vec2, clamp, direction, mix, saturate, smoothstep, vec2 }
import ./hunt { Hunt, Phase, gulping_steps, rising_steps }
import ./space { angle_between, step_seconds }

const cruising_speed = 9
const cruising_depth: F32 = 4.5

// `at` is the middle of the mouth, and `depth` is negative when that's out of the water. `bend` is
// how many radians the spine curves in each unit. `pitch` runs from 0 when the whale is level to 1
// in a lunge, and `gape` from 0 to 1 as the mouth opens. `stroke` is the angle of the tail's beat.
// `wash` is how hard it pushes fish aside.
pub data Whale {
  at: Vec2,
  heading: Vec2 = vec2(0.6, -0.8),
  depth: F32 = cruising_depth,
  bend: F32 = 0.02,
  pitch: F32 = 0,
  gape: F32 = 0,
  stroke: F32 = 0,
  wash: F32 = 0,
}

pub fn Whale.new(view: Vec2) -> Whale { Whale { at: space.middle - view * vec2(0.24, 0.2) } }

pub fn Whale.step(edit self, hunt: Hunt, view: Vec2) {
  (was_at, was_heading, steps) = (@at, @heading, F32(hunt.steps))
  match hunt.phase {
    :cruising | :giving_up => @cruise(view)
    :blowing => @blow(hunt.net.tip, steps)
    :rising => @rise(hunt.mouth, steps / rising_steps)
    :gulping => @gulp(hunt.mouth, steps / gulping_steps)
  }

  swum = (@at - was_at).length()
  curve = clamp(angle_between(was_heading, @heading) / (swum + 0.02), -0.05, 0.05)
  @bend = mix(@bend, curve, 0.06) * (1 - @gape * 0.2)
  @stroke += 0.02 + min(swum, 1) * 0.12
  @wash = wash_in(hunt.phase)
}

// Fish don't notice a whale that's hunting below them, until it's too late.
table wash_in(phase: Phase) -> F32 {
  :cruising => 28
  :gulping  => 110
  else      => 0
}

// The push on a fish that's near the whale's body.
pub fn Whale.shove(self, at: Vec2) -> Vec2 {
  nearest = @at + @heading * clamp((at - @at).dot(@heading), -18 * (1 - @pitch), 2)
  (at - nearest).normalize_or_zero()
    * (@wash * smoothstep(7 + @pitch * 6, 2, (at - nearest).length()))
}

// Between hunts, the whale circles the school.
fn Whale.cruise(edit self, view: Vec2) {
  bearing = ((@at - space.middle) / view + 0.001).normalize_or_zero()
  goal = space.middle + bearing.rotate(direction(0.7)) * view * 0.42
  @turn_toward(goal, 0.008)
  @at += @heading * (cruising_speed * step_seconds * smoothstep(-2, 2, @depth))
  @depth = mix(@depth, cruising_depth, 0.002 + saturate(@depth) * 0.01)
}

// The whale may be far off when a net is begun, so it takes a moment to catch up.
fn Whale.blow(edit self, tip: Vec2, steps: F32) {
  @turn_toward(tip, min((tip - @at).length() * 0.15, 0.2))
  @at = @at.mix(tip, 0.01 + smoothstep(0, 70, steps) * 0.45)
  @depth = mix(@depth, 6, 0.05)
}

fn Whale.rise(edit self, mouth: Vec2, progress: F32) {
  @turn_toward(mouth, min((mouth - @at).length() * 0.01, 0.06))
  @at = @at.mix(mouth, 0.03 + progress * 0.17)
  @depth = mix(@depth, mix(7, 0.6, progress * progress), 0.5)
  @pitch = smoothstep(0, 0.9, progress)
  @gape = smoothstep(0.35, 1, progress)
}

fn Whale.gulp(edit self, mouth: Vec2, progress: F32) {
  @at = mouth
  @depth = mix(@depth, mix(-3, -0.3, smoothstep(0.3, 1, progress)), 0.1)
  @pitch = smoothstep(1, 0.35, progress)
  @gape = smoothstep(0.92, 0.25, progress)
}

// `most` is in radians.
fn Whale.turn_toward(edit self, goal: Vec2, most: F32) {
  turn = clamp(angle_between(@heading, goal - @at) * 0.3, -most, most)
  @heading = @heading.rotate(direction(turn)).normalize_or_zero()
}
