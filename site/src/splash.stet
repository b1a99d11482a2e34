// What's left on the surface after a lunge.
import shading { Vec2 }
import ./space { step_seconds }

pub const lifetime: F32 = 9

// `heading` is the whale's, and `age` is in seconds.
pub data Splash { at: Vec2, heading: Vec2, age: F32 = 0 }

// A splash that has left no trace.
pub const settled = Splash { at: Vec2.zero(), heading: Vec2.zero(), age: lifetime }

pub fn settle(edit splashes: List<Splash>) {
  for edit splash in splashes { splash.age += step_seconds }
  splashes.retain(splash => splash.age < lifetime)
}
