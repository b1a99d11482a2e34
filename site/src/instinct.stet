// A whale that's left alone hunts by itself. It makes the same gestures that a person would, so it
// keeps the same rules. It's sometimes too greedy, and bursts its own net.
import math { tau }
import shading { Vec2, direction, mix }
import ./hunt { Gesture }
import ./space { luck, step_seconds }

// These are in steps. After a catch, the whale waits for newcomers to fill the sea.
const first_wait = 7 * 60
const wait_between_hunts = 23 * 60
const wait_after_stirring = 3 * 60

const speed = 36
const first_radius = 23
const turns: F32 = 3.7

// `way` is 1 for clockwise and -1 for the other. `swept` is the angle that's been drawn so far.
data Spiral { center: Vec2, start: Vec2, way: F32, last_radius: F32, swept: F32 = 0 }

pub type Instinct { wait: Int = first_wait, hunts: i32 = 0, spiral: Spiral? = none }

pub fn Instinct.new() -> Instinct { Instinct {} }

pub fn Instinct.is_drawing(self) -> Bool { @spiral is not none }

// A press takes over from the whale. A pointer that only moves makes it hold off a little.
pub fn Instinct.defer_to(edit self, gesture: Gesture) {
  if gesture is :move(_) {
    @wait = max(@wait, wait_after_stirring)
  } else {
    (@wait, @spiral) = (wait_between_hunts, none)
  }
}

// Call this at each step in which the whale is idle, or is drawing a net of its own.
pub fn Instinct.next_gesture(edit self, school_at: Vec2, whale_at: Vec2) -> Gesture? {
  if edit @spiral is some(spiral) and spiral.swept < turns * tau {
    spiral.swept += speed * step_seconds / spiral.radius()
    return :move(spiral.tip())
  }

  if @is_drawing() {
    (@wait, @spiral) = (wait_between_hunts, none)
    return :release
  }

  @wait -= 1
  if @wait > 0 { return none }
  planned = plan(@hunts, school_at, whale_at)
  (@spiral, @hunts) = (planned, @hunts +% 1)
  :press(planned.tip())
}

fn plan(number: i32, school_at: Vec2, whale_at: Vec2) -> Spiral {
  is_greedy = number % 3 == 2
  Spiral {
    center: school_at,
    start: (whale_at - school_at).normalize() else direction(0),
    way: if number % 2 == 0 { 1 } else { -1 },
    last_radius: (if is_greedy { 5.5 } else { 8 }) + luck(number, 0),
  }
}

// The last half turn closes the ring without tightening it.
fn Spiral.radius(self) -> F32 {
  mix(first_radius, @last_radius, min(@swept / ((turns - 0.5) * tau), 1))
}

fn Spiral.tip(self) -> Vec2 {
  @center + @start.rotate(direction(@swept * @way)) * @radius()
}
