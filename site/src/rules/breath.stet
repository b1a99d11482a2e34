// The first rule: every bubble comes out of one limited breath. A Breath owns the bubbles that it
// has blown, and other modules can only read them, so there's no other way to make one.
import shading { Vec2 }

// A full breath is this many bubbles.
pub const capacity = 420

// A bubble lasts for this many steps, of which there are 60 in a second.
pub const lifetime = 720

// One belch of air, which breaks into a column of fizz as it rises. `heading` is the way that the
// whale was swimming, and `number` counts the bubbles of this breath that came before it.
pub data Bubble { at: Vec2, heading: Vec2, number: i32, age: i32 = 0 }

pub type Breath {
  pub readonly air: Size,
  pub readonly bubbles: List<Bubble>,
  pub readonly popped: Size,
}
  // All of the air is in the whale, in the water, or gone to the sky.
  claim @air + @bubbles.size + @popped == capacity
  // No bubble outlasts its time, so a net can't hold fish for ever.
  claim every bubble in @bubbles { 0 <= bubble.age < lifetime }

// A new breath has no bubbles, so two breaths can't add to the same net.
pub fn Breath.new() -> Breath {
  claim result.air == 420 and result.bubbles.is_empty()

  Breath { air: capacity, bubbles: [], popped: 0 }
}

// Turns one unit of air into one bubble, or does nothing if the air has run out.
pub fn Breath.blow(edit self, at: Vec2, heading: Vec2) {
  claim if old @air == 0 { identical(self, old self) }
  claim if old @air > 0 { @air == old @air - 1 }

  // The new bubble is where it was blown, with all of its time ahead, and the others are untouched.
  spec newest = Bubble { at, heading, number: i32(capacity - old @air), age: 0 }
  claim if old @air > 0 { identical(@bubbles, old @bubbles + [newest]) }

  if @air == 0 { return }
  @bubbles.push(Bubble { at, heading, number: i32(capacity - @air) })
  @air -= 1
}

// Each of the bubbles from before is a step older, unless that has popped it. Newer ones may
// follow.
pub spec fn Breath.is_step_after(self, before: Breath) -> Bool {
  survivors = before.bubbles.filter(bubble => bubble.age + 1 < 12 * 60)
  @popped == before.popped + before.bubbles.size - survivors.size
    and @bubbles.size >= survivors.size
    and every k, was in survivors { identical(@bubbles[k], Bubble { ..was, age: was.age + 1 }) }
}

// Makes each bubble older, and pops those whose time is up. Their air doesn't come back.
pub fn Breath.age(edit self, steps: u8) {
  claim @air == old @air

  // A bubble pops at twelve seconds, and no sooner. Until then, only its age changes.
  spec survivors = (old @bubbles).filter(bubble => bubble.age + steps < 12 * 60)
  claim @bubbles.size == survivors.size
  claim every k, was in survivors {
    identical(@bubbles[k], Bubble { ..was, age: was.age + steps })
  }

  left = @bubbles.filter(bubble => bubble.age + steps < lifetime)
  @popped += @bubbles.size - left.size
  @bubbles = left.map(bubble => Bubble { ..bubble, age: bubble.age + steps })
}
