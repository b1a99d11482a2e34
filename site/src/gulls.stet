// Gulls wander over the sea, and gather when they see a net. They never take a fish.
import shading { Vec2, clamp, direction, mix, sin, smoothstep }
import ./hunt { Hunt, Phase }
import ./space { angle_between, luck, step_seconds }

// `height` runs from 0 at the water to 1. `beat` is the angle of the wings' stroke.
pub data Gull { number: i32, at: Vec2, heading: Vec2, height: F32 = 1, beat: F32 = 0 }

pub fn flock(view: Vec2) -> List<Gull> {
  List.filled_by(9, k => {
    bearing = direction(F32(k) * 2.4 - 0.6)
    at = space.middle + bearing * view * (0.35 + F32(k) * 0.05)
    Gull { number: i32(k), at, heading: bearing.perpendicular() }
  })
}

// How far from the whale's mouth the gulls circle.
table distance_in(phase: Phase) -> F32 {
  :blowing or :rising => 30
  :gulping            => 9
  else                => 62
}

pub fn Gull.fly(edit self, hunt: Hunt, time: F32) {
  is_swooping = hunt.phase == :gulping
  ahead = direction(if @number % 3 == 2 { -0.6 } else { 0.6 })
  bearing = (@at - hunt.mouth).normalize_or_zero().rotate(ahead)
  roaming = sin(time * 0.23 + F32(@number) * 1.9)
  goal = hunt.mouth + bearing * (distance_in(hunt.phase) * (1 + roaming * 0.4))
  turn = clamp(angle_between(@heading, goal - @at), -0.8, 0.8) * 0.03
  @heading = @heading.rotate(direction(turn)).normalize_or_zero()
  @height = mix(@height, if is_swooping { 0 } else { 1 }, 0.015)
  @at += @heading * ((17 - @height * 7 + luck(@number, 0) * 4) * step_seconds)

  // A gull flaps for a while, and then glides.
  @beat += mix(
    0.015,
    0.24,
    if is_swooping { 1 } else { smoothstep(0.2, 0.6, sin(time * 0.8 + F32(@number) * 4)) },
  )
}
