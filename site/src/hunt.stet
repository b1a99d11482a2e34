// The course of a hunt. Pressing starts a net, and letting go makes the whale lunge through it.
import shading { Vec2 }
import ./net { Net }
import ./space

// What the pointer did, and where in the sea. `cancel` ends a press without a lunge.
pub type Gesture = press(Vec2) | move(Vec2) | release | cancel

// The fish are caught as `rising` turns to `gulping`.
pub type Phase = cruising | blowing | rising | gulping | giving_up

pub const rising_steps = 50
pub const gulping_steps = 130
const giving_up_steps = 8

// How many steps older a bubble gets in each step. A net has to be gone before the next breath.
table aging(phase: Phase) -> u8 {
  :gulping   => 6
  :giving_up => 90
  else       => 1
}

// `steps` counts from the start of the phase. `mouth` is where the whale will come up, or last did.
pub type Hunt {
  pub readonly net: Net,
  pub readonly phase: Phase = :cruising,
  pub readonly steps: Int = 0,
  pub readonly mouth: Vec2 = space.middle,
  pointer: Vec2 = space.middle,
  is_held: Bool = false,
}

pub fn Hunt.new() -> Hunt { Hunt { net: Net(space.middle) } }

pub fn Hunt.has_just_begun(self, phase: Phase) -> Bool { @phase == phase and @steps == 0 }

pub fn Hunt.obey(edit self, gesture: Gesture) {
  match gesture {
    :press(at) => (@pointer, @is_held) = (at, true)
    :move(at) => @pointer = at
    :release | :cancel => @is_held = false
  }

  if @phase == :cruising and @is_held { @begin(:blowing) }
  if @phase == :blowing and gesture == :release { @begin(:rising) }
  if @phase == :blowing and gesture == :cancel { @begin(:giving_up) }
}

pub fn Hunt.step(edit self) {
  @steps += 1
  @net.age(aging(@phase))
  match @phase {
    // A press that came while the whale was busy starts a net as soon as it's free.
    :cruising => if @is_held { @begin(:blowing) }
    :blowing => {
      @net.draw_toward(@pointer)
      @mouth = @net.eye()
    }
    :rising => if @steps == rising_steps { @begin(:gulping) }
    :gulping => if @steps == gulping_steps { @begin(:cruising) }
    :giving_up => if @steps == giving_up_steps { @begin(:cruising) }
  }
}

fn Hunt.begin(edit self, phase: Phase) {
  (@phase, @steps) = (phase, 0)
  if phase == :blowing { (@net, @mouth) = (Net(@pointer), @pointer) }
}
