// All that moves. The page steps a World 60 times a second, and look/scene.stet draws it.
import gpu
import shading { Camera2d }
import ./curtain { Curtain }
import ./gulls { Gull }
import ./hunt { Gesture, Hunt }
import ./instinct { Instinct }
import ./route { Plan }
import ./rules/stock { Haul, Herring }
import ./school { School }
import ./space { step_seconds }
import ./splash { Splash }
import ./trip { Trip }
import ./whale { Whale }

// What a person can choose with a button.
pub type Mode = new_trip | free_play

// The trip that choosing this begins with.
pub fn Mode.trip(self) -> Trip? {
  if self == :new_trip { Trip() } else { none }
}

// `is_on_its_own` says that a hunt is under way which was begun by the whale, and not by a person.
// `trip` is none in free play, and `uncounted` is a catch of its that the GPU has yet to tell.
pub type World {
  pub camera: Camera2d,
  pub readonly school: School,
  pub readonly hunt: Hunt,
  pub readonly whale: Whale,
  pub readonly flock: List<Gull>,
  pub readonly splashes: List<Splash> = [],
  pub readonly is_on_its_own: Bool = false,
  pub readonly trip: Trip? = none,
  uncounted: gpu.Value<u32>? = none,
  instinct: Instinct,
  curtain: Curtain,
  steps: Int = 0,
}
  // Nothing that a person or the whale does gets it any more air between the press and the lunge.
  claim every pub method {
    if old @hunt.phase is :blowing | :rising {
      @hunt.phase != :cruising and @hunt.air() <= old @hunt.air()
    }
  }
  claim every pub method {
    if @hunt.air() > old @hunt.air() { @hunt.net.breath.bubbles.is_empty() }
  }
  // The ring stays put while the whale rises.
  claim every pub method {
    if old @hunt.phase == :rising { identical(@hunt.mouth, old @hunt.mouth) }
  }
  // Each net begins with no fish counted as having crossed it.
  claim every pub method {
    if is_fresh_between_nets(old @hunt, old @school) { is_fresh_between_nets(@hunt, @school) }
  }
  // A net is the whale's own just when instinct is drawing it, and its lunge is that hunter's too.
  claim @instinct.is_drawing() == (@hunt.phase == :blowing and @is_on_its_own)
  claim not (@hunt.phase == :cruising and @is_on_its_own)
  claim every pub method {
    if old @hunt.phase != :cruising and @hunt.phase != :cruising {
      @is_on_its_own == old @is_on_its_own
    }
  }
  // In a trip the whale never hunts by itself, and has a net only in a hunt that it has used up.
  claim if @trip is some(under_way) {
    not @instinct.is_drawing() and match under_way.stage {
      :gathering => @hunt.phase is :cruising | :giving_up
      :open | :finished => @hunt.phase == :cruising
      :hunting => @hunt.phase != :giving_up
      :scored => @hunt.phase is :gulping | :giving_up | :cruising
    }
  }
  // A catch only waits to be counted between its gulp and its scoring.
  claim if @uncounted is not none {
    @trip?.stage == :hunting and @hunt.phase is :gulping | :cruising
  }
  // A hunt only opens on a full sea.
  claim every pub method {
    if @trip?.stage == :open and old @trip?.stage != :open {
      stock.count_in_sea(@school.stock.fish.items()) == @school.stock.fish.size
    }
  }
  // Only a person's choice ends a trip. Till then it counts each breath that the whale takes.
  claim every pub method except [choose] {
    (@trip is none) == (old @trip is none)
      and if old @trip is some(was) and @trip is some(now) {
        takes_breath = old @hunt.phase == :cruising and @hunt.phase != :cruising
        now.breaths == was.breaths + Int(takes_breath)
          and (takes_breath or @hunt.air() <= old @hunt.air())
      }
  }

// A fresh sea, in free play or with a trip that has come back.
pub fn World.new(camera: Camera2d, resumed: Trip? = none) -> World {
  proved require resumed?.stage is none | some(:gathering | :finished)
  claim is_fresh_between_nets(result.hunt, result.school) and identical(result.trip, resumed)

  World {
    camera,
    school: School(school.full_size, camera.size),
    hunt: Hunt(),
    whale: Whale(camera.size),
    flock: gulls.flock(camera.size),
    trip: resumed,
    instinct: Instinct(),
    curtain: Curtain(),
  }
}

spec fn World.herring(self) -> [Herring] { @school.stock.fish.items() }

// Between nets, no fish is counted as having crossed one.
spec fn is_fresh_between_nets(hunt: Hunt, school: School) -> Bool {
  hunt.phase != :cruising or every one in school.stock.fish.items() { not one.has_crossed }
}

// Whether a person is holding the pointer down.
spec fn World.is_pressed(self) -> Bool { @hunt.is_held and not @instinct.is_drawing() }

spec fn World.has_net_or_may_begin(self) -> Bool {
  @hunt.phase == :blowing or (@hunt.phase == :cruising and (@trip is none or @trip?.stage == :open))
}

spec fn World.catches(self) -> [u32] {
  if @trip is some(under_way) { under_way.catches } else { [] }
}

pub fn World.time(self) -> F32 { F32(@steps) * step_seconds }

// In a trip, a net can only be begun in an open hunt.
fn World.may_begin(self) -> Bool { @trip is none or @trip?.stage == :open }

// A person can't choose a mode during a net of their own, or any lunge.
pub fn World.may_choose(self) -> Bool {
  @hunt.phase is :cruising | :giving_up or @instinct.is_drawing()
}

// Drops any trip that's under way, and makes the whale give up any net of its own.
pub fn World.choose(edit self, mode: Mode) {
  spec is_busy = old @hunt.phase is :rising | :gulping
    or (old @hunt.phase == :blowing and not old @is_on_its_own)
  claim @herring() == old @herring()
  claim if is_busy {
    identical(@trip, old @trip) and identical(@hunt, old @hunt)
  } else if mode == :new_trip {
    @trip?.stage == :gathering and @trip?.breaths == 0
  } else {
    @trip is none
  }

  // A button never draws or lunges.
  claim @hunt.countdown() == old @hunt.countdown()
  claim if @hunt.phase == :blowing { old @hunt.phase == :blowing }

  if not @may_choose() { return }
  if @instinct.is_drawing() { @hunt.obey(:cancel) }
  @instinct.defer_to(:cancel)
  @trip = mode.trip()
  @uncounted = none
}

// The whale takes a moment to give up a net, and gestures have to wait until it has.
pub fn World.is_listening(self) -> Bool { @hunt.phase != :giving_up }

// Takes a person's gesture. A press makes the whale give up any net of its own.
pub fn World.obey(edit self, gesture: Gesture) {
  proved require @is_listening()
  claim @herring() == old @herring()

  // A person's press is always taken up, even from the whale.
  claim if gesture is :press(_) { @is_pressed() }

  // Moving the pointer never ends a net, whoever is drawing it.
  claim if gesture is :move(_) and old @hunt.phase == :blowing { @hunt.phase == :blowing }

  // A person's release, and nothing else that they do, starts a lunge, unless one is under way
  // or a trip has no hunt open.
  claim if old @is_pressed() and gesture is :release and old @has_net_or_may_begin() {
    @hunt.countdown() == 50 and not @is_on_its_own
  } else {
    @hunt.countdown() == old @hunt.countdown()
  }

  // It comes up where the ring is.
  claim if old @hunt.phase == :blowing and gesture is :release {
    identical(@hunt.ring(), old @hunt.ring())
  }

  // A hunt that a person begins is theirs.
  claim if old @hunt.phase == :cruising and @hunt.phase != :cruising { not @is_on_its_own }

  // No hunt is used up without a press.
  claim if gesture is not :press(_) and not old @is_pressed() {
    @trip?.breaths == old @trip?.breaths
  }

  // Only an interrupted net scores here, and it scores 0.
  claim identical(@uncounted, old @uncounted)
  claim if @trip is not none and old @hunt.phase != :giving_up and @hunt.phase == :giving_up {
    gesture is :cancel and @catches() == old @catches() + [0]
  } else {
    @catches() == old @catches()
  }

  if @instinct.is_drawing() {
    if gesture is not :press(_) { return }
    @hunt.obey(:cancel)
  }

  @instinct.defer_to(gesture)
  @hunt.obey(gesture, may_begin: @may_begin())
  if edit @trip is some(under_way) { under_way.keep_up_with(@hunt.phase) }
}

// Instinct only begins a hunt in free play, when the last one is over and nobody is pressing.
fn World.step_hunt(edit self) {
  is_left_alone = @hunt.is_idle() or @instinct.is_drawing()
  @hunt.step(may_begin: @may_begin())
  if @hunt.phase == :cruising { @is_on_its_own = false }
  if edit @trip is some(under_way) {
    under_way.step()
    under_way.keep_up_with(@hunt.phase)
    return
  }

  if not is_left_alone { return }

  // The school swims on a little before it notices the bubbles.
  school_at = route.school_center(@time() + 1, @camera.size)
  gesture = @instinct.next_gesture(school_at, @whale.at) else return
  @hunt.obey(gesture)
  @is_on_its_own = true
}

// If the whale gulps in this step, returns what became of the fish.
pub fn World.step(edit self) -> Haul? {
  // The fish swim once, against a curtain that's been hung afresh from the hunt's own breath.
  claim Curtain.hang.calls.size == 1 and School.step.calls.size == 1
  claim every Curtain.hang(_, from) returned _ { identical(from, @hunt.net.breath) }
  claim before School.step(_, barrier) {
    any Curtain.hang(hung, _) returned _ { identical(hung, barrier) }
  }

  // Each of these is spelled out at the end of this file.
  claim @has_aged_the_net(old self)
  claim @has_only_swum(old self) and @has_marked_crossings(old self)
  claim @has_kept_the_net(old self)
  claim @has_lunged_on_time(old self, result) and @has_caught_exactly(old self, result)
  claim @has_kept_the_score(old self, result)

  @steps += 1
  time = @time()
  @step_hunt()

  // The hunt is settled here. Without this, the prover gets lost in all that follows.
  prove @has_kept_the_net(old self)

  @whale.step(@hunt, @camera.size)
  for edit gull in @flock { gull.fly(@hunt, time) }
  splash.settle(edit @splashes)
  @curtain.hang(@hunt.net.breath)
  plan = @trip?.plan() else Plan {}
  @school.step(@curtain, @whale, time, @camera.size, plan)
  if @hunt.phase == :cruising { @school.forget_crossings() }

  // The catch can be seen until the mouth has closed, so it isn't replaced till then.
  if @hunt.phase != :gulping { @school.welcome(route.entrance(time, @camera.size), plan) }

  // Saying this before the lunge spares the prover a long search on each side of it.
  prove @has_only_swum(old self)

  if not @hunt.has_just_begun(:gulping) { return none }
  @splashes.push(Splash { at: @hunt.mouth, heading: @whale.heading })
  haul = @school.lunge(@hunt.mouth)
  if @trip is not none { @uncounted = haul.caught }
  haul
}

// Asks the GPU for what a trip has to know: its last catch, and whether its next hunt can open.
// That may mean a wait, so call this once a frame has been drawn.
pub fn World.take_stock(edit self) {
  claim @herring() == old @herring() and identical(@hunt, old @hunt)
  claim if old @uncounted is some(caught) {
    @uncounted is none and @catches() == old @catches() + [caught.get()]
  } else {
    @catches() == old @catches()
  }

  time = @time()
  if edit @trip is some(under_way) {
    if @uncounted is some(caught) { under_way.score(await caught.read()) }
    @uncounted = none
    if not under_way.take_look() or @hunt.phase != :cruising { return }
    if await @school.stock.count_gone().read() > 0 { return }
    has_formed = await @school.has_formed(under_way.leg().shape, time, @camera.size)
    if has_formed or under_way.is_overdue() { under_way.open() }
  }
}

// ## What a step does
// In each of these, `was` is the world before the step, and `gulp` is what the step returned.

// Until the gulp, every bubble gets one step older.
spec fn World.has_aged_the_net(self, was: World) -> Bool {
  if was.hunt.phase is :blowing | :rising { @hunt.net.breath.is_step_after(was.hunt.net.breath) }
}

// What swimming alone makes of fish k, with this step's wish and this step's curtain.
spec fn World.swum(self, k: Int, before: Herring) -> Herring {
  before.after_swimming(@school.wishes.items()[k], @curtain.thickness.items())
}

// No fish is added or dropped, and nothing but swimming moves one that's in the sea, or changes
// what it weighed.
spec fn World.has_only_swum(self, was: World) -> Bool {
  @herring().size == was.herring().size
    and school.are_informed(@school.wishes.items(), was.herring(), @school.timidities.items())
    and every k, before in was.herring() {
      (swum, after) = (@swum(k, before), @herring()[k])
      before.is_caught or (after.spot == swum.spot and after.escape_left == swum.escape_left)
    }
}

// While a net is in the water, a fish has crossed just if it had before, or does so in this step.
spec fn World.has_marked_crossings(self, was: World) -> Bool {
  @hunt.phase == :cruising or every k, before in was.herring() {
    after = @herring()[k]
    after.is_caught or after.has_crossed == (not before.is_caught and @swum(k, before).has_crossed)
  }
}

// A person who's pressing gets a net once the whale is free, and only they can end it. The whale's
// own net ends in a lunge.
spec fn World.has_kept_the_net(self, was: World) -> Bool {
  @is_pressed() == was.is_pressed()
    and (if was.is_pressed() and was.has_net_or_may_begin() { @hunt.phase == :blowing })
    and (if was.instinct.is_drawing() { @instinct.is_drawing() or @hunt.countdown() == 50 })
}

// A release has just one catch, as its countdown runs out. Only the whale's own net can be let go
// of during a step.
spec fn World.has_lunged_on_time(self, was: World, gulp: Haul?) -> Bool {
  (before, now) = (was.hunt.countdown(), @hunt.countdown())
  (gulp is not none) == (before == 1)
    and (now == max(before - 1, 0) or (was.instinct.is_drawing() and before == 0 and now == 50))
}

// The mouth comes up in the ring that was showing, and takes every fish inside it and no other. Its
// haul counts every fish that was in the sea, and each of them once. No fish leaves the sea at any
// other time.
spec fn World.has_caught_exactly(self, was: World, gulp: Haul?) -> Bool {
  haul = gulp
    else return every k, before in was.herring() { before.is_caught or not @herring()[k].is_caught }

  (mouth, were_in_sea) = (space.spot_at(@hunt.mouth), stock.count_in_sea(was.herring()))
  identical(was.hunt.ring(), some(@hunt.mouth))
    and (every k, one in @herring() {
      one.is_caught == (was.herring()[k].is_caught or stock.is_within(one.spot, mouth))
    })
    and haul.caught.get() + stock.count_in_sea(@herring()) == were_in_sea
    and haul.has_left(@herring())
    and haul.total() == were_in_sea
}

// A trip's catch is kept to be counted, and no hunt is lost by someone who isn't pressing.
spec fn World.has_kept_the_score(self, was: World, gulp: Haul?) -> Bool {
  to_count = if gulp is some(haul) and @trip is not none {
    some(haul.caught)
  } else {
    was.uncounted
  }

  @catches() == was.catches()
    and identical(@uncounted, to_count)
    and (was.is_pressed() or @trip?.breaths == was.trip?.breaths)
}
