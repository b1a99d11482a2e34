// The course of a hunt. Pressing starts a net, and letting go makes the whale lunge through it.
import shading { Vec2 }
import ./net { Net }
import ./rules/breath { Breath }
import ./space

// What the pointer did, and where in the sea. `cancel` ends a press without a lunge.
pub type Gesture = press(Vec2) | move(Vec2) | release | cancel

// The fish are caught as `rising` turns to `gulping`.
pub type Phase = cruising | blowing | rising | gulping | giving_up

pub const rising_steps = 50
pub const gulping_steps = 130
const giving_up_steps = 8

// How many steps older a bubble gets in each step. A net has to be gone before the next breath.
table aging(phase: Phase) -> u8 {
  :gulping   => 6
  :giving_up => 90
  else       => 1
}

// `steps` counts from the start of the phase. `mouth` is where the whale will come up, or last did.
pub type Hunt {
  pub readonly net: Net,
  pub readonly phase: Phase = :cruising,
  pub readonly steps: Int = 0,
  pub readonly mouth: Vec2 = space.middle,
  pub readonly is_held: Bool = false,
  pointer: Vec2 = space.middle,
}
  // A net is gone before the whale can breathe again.
  claim if @phase == :cruising { @net.breath.bubbles.is_empty() }
  // That's because the phases before then are long enough to pop it.
  claim @steps >= 0
    and if @phase is :gulping | :giving_up {
      every bubble in @net.breath.bubbles { bubble.age >= @steps * aging(@phase) }
    }
  claim match @phase {
    :rising => @steps < rising_steps
    :gulping => @steps < gulping_steps
    :giving_up => @steps < giving_up_steps
    :cruising | :blowing => true
  }
  claim if @phase == :blowing { @is_held }
  // A hunt has one breath. Only a whale that was cruising takes another, or gets any air back.
  claim every pub method {
    before Breath.new() { old @phase == :cruising }
  }
  claim every pub method {
    if old @phase != :cruising { @air() <= old @air() }
  }
  claim every pub method {
    if old @phase is not :cruising | :blowing { @air() == old @air() }
  }
  // It can't get back to cruising without a lunge or giving up.
  claim every pub method {
    if old @phase is :blowing | :rising { @phase != :cruising }
  }
  // Once the pointer has let go, the mouth stays put.
  claim every pub method {
    if old @phase is :rising | :gulping { identical(@mouth, old @mouth) }
  }

pub fn Hunt.new() -> Hunt {
  claim result.phase == :cruising

  Hunt { net: Net(space.middle) }
}

pub spec fn Hunt.air(self) -> Int { @net.breath.air }

// The middle of the dashed ring, which shows where a lunge would come up.
pub fn Hunt.ring(self) -> Vec2? {
  if @phase is :blowing | :rising { @mouth } else { none }
}

// How many more steps it is until the whale gulps, or 0 if no release is waiting for its lunge.
pub spec fn Hunt.countdown(self) -> Int {
  if @phase == :rising { 50 - @steps } else { 0 }
}

pub fn Hunt.is_idle(self) -> Bool { @phase == :cruising and not @is_held }

pub fn Hunt.has_just_begun(self, phase: Phase) -> Bool { @phase == phase and @steps == 0 }

// While `may_begin` is false, a press is kept for as long as it's held, but begins no net.
pub fn Hunt.obey(edit self, gesture: Gesture, may_begin: Bool = true) {
  spec is_free = old @phase == :cruising and may_begin
  claim if is_free and gesture is :press(_) { @phase == :blowing and @air() == 420 }
  claim if old @phase == :cruising and not may_begin { @phase == :cruising }

  // Letting go of a net starts the countdown to a lunge, and no other gesture touches it.
  claim if old @is_held and (is_free or old @phase == :blowing) and gesture is :release {
    @countdown() == 50 and (old @phase == :cruising or identical(@ring(), old @ring()))
  } else {
    @countdown() == old @countdown()
  }

  if gesture is :press(at) | :move(at) { @pointer = at }
  if gesture is :press(_) { @is_held = true }
  if @phase == :cruising and @is_held and may_begin { @begin_net() }
  if gesture is :release | :cancel { @is_held = false }
  if @phase == :blowing and gesture == :release { (@phase, @steps) = (:rising, 0) }
  if @phase == :blowing and gesture == :cancel { (@phase, @steps) = (:giving_up, 0) }
}

pub fn Hunt.step(edit self, may_begin: Bool = true) {
  // The whale gulps when the countdown runs out, and at no other time.
  claim @countdown() == max(old @countdown() - 1, 0)
  claim @has_just_begun(:gulping) == (old @countdown() == 1)

  // Until the net is done with, its bubbles age just as fast as time passes.
  claim if old @phase is :blowing | :rising { @net.breath.is_step_after(old @net.breath) }

  @steps += 1
  @net.age(aging(@phase))
  match @phase {
    // A press that came while the whale was busy starts a net as soon as it's free.
    :cruising => if @is_held and may_begin { @begin_net() }
    :blowing => {
      @net.draw_toward(@pointer)
      @mouth = @net.eye()
    }
    :rising => if @steps == rising_steps { (@phase, @steps) = (:gulping, 0) }
    :gulping => if @steps == gulping_steps { (@phase, @steps) = (:cruising, 0) }
    :giving_up => if @steps == giving_up_steps { (@phase, @steps) = (:cruising, 0) }
  }
}

fn Hunt.begin_net(edit self) {
  proved require @is_held

  (@phase, @steps) = (:blowing, 0)
  (@net, @mouth) = (Net(@pointer), @pointer)
}
