// A feeding trip is five hunts, each of one breath. This keeps its place and its score.
import ./hunt { Phase }
import ./route { Plan, Shape }
import ./school

// One of the five hunts.
pub data Leg { shape: Shape, name: Text, goal: Int }

pub const legs: [Leg] = [
  Leg { shape: :resting, name: "Resting", goal: 16_000 },
  Leg { shape: :running, name: "Running", goal: 15_000 },
  Leg { shape: :split, name: "Split", goal: 11_000 },
  Leg { shape: :scattered, name: "Scattered", goal: 14_000 },
  Leg { shape: :strung_out, name: "Strung out", goal: 13_000 },
]

pub fn Leg.is_starred_by(self, caught: Int) -> Bool { caught >= @goal }

// These are in steps. If a shape is slow to form, its hunt opens when patience runs out.
// That's within fifteen seconds of the last release, since a lunge takes three.
const steps_between_looks = 15
const patience = 690

// Each hunt goes through the first four. It's `hunting` from its net until its catch is known.
pub type Stage = gathering | open | hunting | scored | finished

// `waited` counts the steps of gathering, and `looked_at` is what it was at the last look.
pub type Trip {
  pub readonly stage: Stage = :gathering,
  pub readonly breaths: Int = 0,
  pub readonly catches: List<u32> = [],
  waited: Int = 0,
  looked_at: Int = 0,
}
  // Each breath has one catch, and a finished trip has had exactly five.
  claim @breaths == @catches.size + Int(@stage == :hunting)
  claim match @stage {
    :gathering | :open | :hunting => @catches.size < 5
    :scored => 1 <= @catches.size <= 5
    :finished => @breaths == 5
  }
  // No catch is more than the sea holds, so any trip can come back.
  claim every caught in @catches { caught <= 30_000 }
  // A catch stands once it's been scored.
  claim every method {
    @catches.size >= old @catches.size and @catches[..old @catches.size] == old @catches
  }

pub fn Trip.new() -> Trip {
  claim result.stage == :gathering and result.breaths == 0 and result.catches.is_empty()

  Trip {}
}

// Takes a trip up after the catches that it has scored. Beginning a net uses up its hunt, so one
// that was then cut short scores 0, and the whale gets no second breath for it. Returns none if no
// trip could have had these catches.
pub fn Trip.resume(scored: [u32], is_cut_short: Bool = false) -> Trip? {
  spec kept = if is_cut_short { scored + [0] } else { scored }
  claim (result is none) == (kept.size > 5 or any caught in kept { caught > 30_000 })
  claim if result is some(back) {
    back.catches == kept and back.stage == if kept.size == 5 { :finished } else { :gathering }
  }

  var catches: List<u32> = scored
  if is_cut_short { catches.push(0) }
  if catches.size > legs.size or catches.any(caught => caught > school.full_size) { return none }
  stage: Stage = if catches.size == legs.size { :finished } else { :gathering }
  Trip { stage, breaths: catches.size, catches }
}

// This trip as it would come back in a fresh sea, which cuts short any net that it has.
pub fn Trip.in_fresh_sea(self) -> Trip? {
  claim result?.catches == if @stage == :hunting { @catches + [0] } else { @catches }

  Trip.resume(@catches, is_cut_short: @stage == :hunting)
}

// The hunt that's coming, under way or just over, from 1 to 5.
pub fn Trip.number(self) -> Int {
  claim 1 <= result <= 5

  if @stage is :gathering | :open { @breaths + 1 } else { @breaths }
}

pub fn Trip.leg(self) -> Leg { legs[@number() - 1] }

pub fn Trip.total(self) -> Int {
  claim if @stage == :finished {
    result == Int(@catches[0]) + @catches[1] + @catches[2] + @catches[3] + @catches[4]
  }

  @catches.sum(caught => Int(caught))
}

pub fn Trip.stars(self) -> Int {
  var earned = 0
  for k, caught in @catches { earned += Int(legs[k].is_starred_by(caught)) }
  earned
}

// The herring set off for their next shape as soon as a hunt has been scored.
pub fn Trip.plan(self) -> Plan {
  next = legs.get(@catches.size) else return Plan { shape: :aside, is_gathering: true }
  Plan { shape: next.shape, is_gathering: @stage == :gathering }
}

pub fn Trip.step(edit self) {
  if @stage == :gathering { @waited += 1 }
}

// Says whether it's time to see how the gathering is going, and if so waits a while for the next.
pub fn Trip.take_look(edit self) -> Bool {
  if @stage != :gathering or @waited - @looked_at < steps_between_looks { return false }
  @looked_at = @waited
  true
}

pub fn Trip.is_overdue(self) -> Bool { @waited >= patience }

pub fn Trip.open(edit self) {
  proved require @stage == :gathering

  @stage = :open
}

pub fn Trip.score(edit self, caught: u32) {
  proved require @stage == :hunting
  require caught <= 30_000

  @catches.push(caught)
  @stage = :scored
}

// `phase` is the whale's. Beginning a net uses up the hunt, and giving one up scores 0.
pub fn Trip.keep_up_with(edit self, phase: Phase) {
  if @stage == :open and phase != :cruising { (@stage, @breaths) = (:hunting, @breaths + 1) }
  if @stage == :hunting and phase == :giving_up { @score(0) }
  if @stage == :scored and phase == :cruising {
    @stage = if @catches.size == legs.size { :finished } else { :gathering }
    (@waited, @looked_at) = (0, 0)
  }
}
