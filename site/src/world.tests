import math { tau }
import shading { Vec2, direction, mix, vec2 }
import ./report { Report }
import ./trip { Stage, legs }

fn places(world: World) -> List<Vec2> {
  swimming = world.school.stock.fish.items().filter(herring => not herring.is_caught)
  swimming.map(herring => space.place_of(herring.spot))
}

fn count_within(world: World, center: Vec2, radius: F32) -> Int {
  places(world).count(at => (at - center).length() < radius)
}

test "a school that's left alone stays together, and is far wider than a mouth" {
  set_time_limit(10m)
  var world = World(space.camera(1.6))
  for _ in 0..180 { _ = world.step() }
  expect count_within(world, space.middle, 32) > 27_000
  expect 2000 < count_within(world, space.middle, 6) < 6000
}

// Lets go, and returns the report. It has to count all that were in the sea, and its catch has to
// be all that has left.
fn lunge(edit world: World) -> Report {
  world.obey(:release)
  for _ in 1..hunt.rising_steps { expect world.step() is none }
  in_sea = places(world).size
  report = Report.of(world.step() else panic("the whale didn't gulp"))
  expect report.caught + report.broke_out + report.missed == in_sea
  expect report.caught + places(world).size == in_sea
  expect count_within(world, world.hunt.mouth, 5.99) == 0
  report
}

// A stroke begins at `start` from its center, closes in clockwise, and goes on for `overrun` of a
// turn. `pace` is how many units it covers in a step.
data Spiral {
  center: Vec2 = space.middle + vec2(3, 1),
  start: Vec2 = vec2(20, 0),
  last_radius: F32 = 9,
  turns: F32 = 3,
  overrun: F32 = 0.3,
  pace: F32 = 0.7,
}

fn draw(edit world: World, spiral: Spiral) {
  var angle: F32 = 0
  world.obey(:press(spiral.center + spiral.start))
  while angle < (spiral.turns + spiral.overrun) * tau {
    radius = mix(spiral.start.length(), spiral.last_radius, min(angle / (spiral.turns * tau), 1))
    angle += spiral.pace / radius
    bearing = direction(angle).rotate(spiral.start.normalize_or_zero())
    world.obey(:move(spiral.center + bearing * radius))
    _ = world.step()
  }
}

fn catch_with_spiral(last_radius: F32) -> Int {
  var world = World(space.camera(1.6))
  draw(edit world, Spiral { last_radius, overrun: 0.4 })
  expect places(world).size == 30_000
  lunge(edit world).caught
}

test "a lunge with no net catches only a few" {
  set_time_limit(10m)
  var world = World(space.camera(1.6))
  world.obey(:press(space.middle))
  expect 2000 < lunge(edit world).caught < 6000
}

test "a well-judged spiral catches over half of the herring" {
  set_time_limit(10m)
  expect catch_with_spiral(9) > 15_000
}

test "a spiral that's too tight loses most of them" {
  set_time_limit(10m)
  expect catch_with_spiral(4) < 10_000
}

// Whether a report is of a full sea, and within a few hundred of these counts.
fn is_about(report: Report, caught: Int, broke_out: Int, missed: Int) -> Bool {
  errors = [report.caught - caught, report.broke_out - broke_out, report.missed - missed]
  report.caught + report.broke_out + report.missed == 30_000 and errors.all(it => it.abs() <= 400)
}

test "the report of a well-judged spiral is of a fine net" {
  set_time_limit(10m)
  var world = World(space.camera(1.6))
  draw(edit world, Spiral {})
  report = lunge(edit world)
  expect is_about(report, 19_800, 700, 9500) and report.verdict() == "A fine net."
}

test "the report of a loose spiral says that most were outside the mouth" {
  set_time_limit(10m)
  var world = World(space.camera(1.6))
  draw(edit world, Spiral { last_radius: 14 })
  report = lunge(edit world)
  expect is_about(report, 13_100, 0, 16_900) and report.broke_out < 100
  expect report.verdict() == "Most were outside the mouth."
}

test "the report of a tight spiral says that they burst through, and the next one starts afresh" {
  set_time_limit(10m)
  var world = World(space.camera(1.6))
  draw(edit world, Spiral { last_radius: 5 })
  report = lunge(edit world)
  expect is_about(report, 13_400, 5900, 10_600)
  expect report.verdict() == "Too tight: they burst through."

  while world.hunt.phase != :cruising { _ = world.step() }
  world.obey(:press(world.hunt.net.tip))
  next = lunge(edit world)
  expect next.broke_out == 0 and next.caught + next.missed < 30_000
}

test "a whale that's left alone nets over half of the herring by itself" {
  set_time_limit(10m)
  var world = World(space.camera(1.6)), catches = List<Int>()
  for _ in 0..18 * 60 {
    if world.step() is some(haul) { catches.push(haul.caught.read()) }
  }

  expect catches.size == 1 and catches[0] > 15_000 and world.is_on_its_own
}

// Moves the hunt on and leaves the fish, which is far quicker than a whole step.
fn hunt_for(edit world: World, steps: u16) {
  for _ in 0..steps { world.step_hunt() }
}

test "a press takes over from the whale with a full breath, and a mere move doesn't" {
  var world = World(space.camera(1.6))
  hunt_for(edit world, 600)
  world.obey(:move(vec2(30, 50)))
  hunt_for(edit world, 20)
  expect world.is_on_its_own and world.hunt.net.breath.air < 350

  // The whale never takes the net back, however long the press lasts.
  world.obey(:press(vec2(30, 50)))
  hunt_for(edit world, 5000)
  expect not world.is_on_its_own and world.hunt.phase == :blowing
  expect world.hunt.net.breath.air == 420 and world.hunt.mouth == vec2(30, 50)
}

test "a person's lunge is their own, even if it's over just as the whale comes free" {
  var world = World(space.camera(1.6))
  hunt_for(edit world, 600)
  world.obey(:press(vec2(80, 80)))
  hunt_for(edit world, 8)
  world.obey(:move(vec2(81, 80)))
  world.obey(:release)
  expect world.hunt.phase == :rising and not world.is_on_its_own
}

// ## Trips

// Takes a step as the page does. If the whale gulps, returns its catch.
fn play_step(edit world: World) -> u32? {
  haul = world.step()
  world.take_stock()
  haul?.caught.read()
}

fn stage(world: World) -> Stage? { world.trip?.stage }

// Returns how many steps it took for a hunt to open.
fn wait_for_hunt(edit world: World) -> Int {
  for steps in 0..15 * 60 {
    if stage(world) == :open { return steps }
    expect play_step(edit world) is none
  }

  panic("no hunt opened within fifteen seconds")
}

fn click(edit world: World, at: Vec2) {
  world.obey(:press(at))
  world.obey(:release)
}

test "the first hunt opens at once on a resting school, and waits, and the whale leaves it alone" {
  set_time_limit(10m)
  var world = World(space.camera(1.6))
  world.choose(:new_trip)
  click(edit world, space.middle)
  expect wait_for_hunt(edit world) <= 15

  hunt_for(edit world, 10_000)
  expect stage(world) == :open and world.hunt.phase == :cruising and world.trip?.breaths == 0
}

test "the whale gives up its net for a trip, at no cost to it, and hunts again afterward" {
  var world = World(space.camera(1.6))
  hunt_for(edit world, 600)
  world.choose(:new_trip)
  expect world.hunt.phase == :giving_up
  hunt_for(edit world, 5000)
  expect stage(world) == :gathering and world.trip?.breaths == 0 and world.hunt.phase == :cruising

  world.choose(:free_play)
  hunt_for(edit world, 24 * 60)
  expect world.trip is none and world.is_on_its_own
}

test "a trip can't be started during a person's net, or anyone's lunge" {
  var world = World(space.camera(1.6))
  if each(false, true) {
    world.obey(:press(space.middle))
    world.choose(:new_trip)
    world.obey(:release)
  }

  while world.hunt.phase != :rising { world.step_hunt() }
  while world.hunt.phase != :cruising {
    world.choose(:new_trip)
    world.step_hunt()
  }

  expect world.trip is none
  world.choose(:new_trip)
  expect stage(world) == :gathering
}

test "a trip can't be left during a net or its lunge, and the next one begins afresh" {
  set_time_limit(10m)
  var world = World(space.camera(1.6))
  world.choose(:new_trip)
  _ = wait_for_hunt(edit world)
  world.obey(:press(space.middle))
  world.choose(:free_play)
  world.obey(:release)
  while world.hunt.phase != :cruising {
    world.choose(:free_play)
    _ = play_step(edit world)
  }

  expect world.trip?.number() == 2 and (world.trip?.total() else 0) > 2000
  world.choose(:free_play)
  expect world.trip is none
  world.choose(:new_trip)
  expect world.trip?.number() == 1 and world.trip?.total() == 0
}

test "an interrupted touch scores 0, and a press that's held begins the next hunt's net" {
  set_time_limit(10m)
  var world = World(space.camera(1.6))
  world.choose(:new_trip)
  _ = wait_for_hunt(edit world)
  world.obey(:press(space.middle))
  world.obey(:move(space.middle + vec2(20, 0)))
  hunt_for(edit world, 20)
  world.obey(:cancel)
  hunt_for(edit world, 8)
  expect world.trip?.catches == [0] and stage(world) == :gathering

  world.obey(:press(vec2(40, 60)))
  expect wait_for_hunt(edit world) > 0 and world.hunt.phase == :cruising
  _ = play_step(edit world)
  expect world.hunt.phase == :blowing and world.hunt.net.breath.air == 420
  expect world.trip?.number() == 2 and world.trip?.breaths == 2
}

// Waits for a hunt, which has to open on a full sea in its shape, within fifteen seconds of the
// last release. A click while the herring gather has to do nothing.
fn open_hunt(edit world: World, leg: trip.Leg) {
  click(edit world, space.middle)
  steps = wait_for_hunt(edit world)
  expect steps < 12 * 60 and places(world).size == 30_000
  route.expect_shape(world.school, leg.shape, world.camera.size)
}

// Lets go, and returns the catch once the lunge is over.
fn finish_hunt(edit world: World) -> Int {
  caught = lunge(edit world).caught
  while world.hunt.phase != :cruising { _ = play_step(edit world) }
  caught
}

// What a good player would draw, in a wide window.
fn best_stroke(world: World, shape: route.Shape) -> Spiral {
  fish = route.offsets(world.school, world.camera.size)
  center = space.middle + route.middle_of(fish)
  match shape {
    :resting | :aside => Spiral { center }
    :running => {
      velocity = route.middle_of(world.school.motions.items().map(motion => motion.velocity))
      Spiral { center: center + velocity, start: velocity.normalize_or_zero() * 21, pace: 0.75 }
    }
    :split => {
      right = space.middle + route.middle_of(fish.filter(at => at.x > 0))
      Spiral { center: right, start: vec2(16, 0), last_radius: 7.5 }
    }
    :scattered | :strung_out => {
      Spiral { center, start: vec2(30, 0), last_radius: 8.5, turns: 4, pace: 0.85 }
    }
  }
}

test "each hunt of a trip has a stroke that earns its star" {
  set_time_limit(40m)
  var world = World(space.camera(1.6)), total = 0
  world.choose(:new_trip)
  for leg in legs {
    open_hunt(edit world, leg)
    draw(edit world, best_stroke(world, leg.shape))
    caught = finish_hunt(edit world)
    expect caught >= leg.goal
    total += caught
  }

  expect stage(world) == :finished and world.trip?.total() == total
}

test "one spiral that's repeated earns the first star, and misses the next two" {
  set_time_limit(40m)
  var world = World(space.camera(1.6))
  world.choose(:new_trip)
  for leg in legs[..3] {
    open_hunt(edit world, leg)
    draw(edit world, Spiral {})
    expect leg.is_starred_by(finish_hunt(edit world)) == (leg.shape == :resting)
  }
}

// The most crowded of a hundred places where there are fish.
fn thickest(world: World) -> Vec2 {
  fish = places(world)
  guesses = List.filled_by(100, k => fish[k * 300])
  guesses.max_by(at => fish.count(other => (other - at).max_abs_component() < 5)) else space.middle
}

// How many of the great school are outside these rows of pixels, on a phone that's 844 high.
fn count_beyond(world: World, top: F32, bottom: F32) -> Int {
  fish = route.offsets(world.school, world.camera.size)
  fish.count(at => not (top < (at.x / world.camera.size.y + 0.5) * 844 < bottom))
}

// page_tests/layout.tests checks that the words keep outside the same rows.
test "on a phone each shape is clear of the words, and a bare click on its thickest part earns no star" {
  set_time_limit(40m)
  var world = World(space.camera(390.0 / 844.0)), total = 0
  world.choose(:new_trip)
  for leg in legs {
    open_hunt(edit world, leg)
    expect count_beyond(world, 125, 725) < 100
    world.obey(:press(thickest(world)))
    caught = finish_hunt(edit world)
    expect 1000 < caught < leg.goal
    total += caught
  }

  for _ in 0..6 * 60 { _ = play_step(edit world) }
  expect count_beyond(world, 125, 540) < 100

  // Nothing comes of a press on the sea once the trip is finished.
  click(edit world, space.middle)
  world.obey(:press(space.middle))
  hunt_for(edit world, 5000)
  expect world.hunt.phase == :cruising and world.trip?.breaths == 5
  expect stage(world) == :finished and world.trip?.total() == total
}

test "a trip that's begun on the whale's packed ball waits for it to loosen, so a click earns no star" {
  set_time_limit(10m)
  var world = World(space.camera(1.6))
  for _ in 0..16 * 60 { _ = world.step() }
  expect world.hunt.phase == :blowing and count_within(world, thickest(world), 6) > 12_000

  world.choose(:new_trip)
  _ = wait_for_hunt(edit world)
  world.obey(:press(thickest(world)))
  expect lunge(edit world).caught < 10_000
}

test "the school goes back to rest when a trip is left" {
  set_time_limit(10m)
  var world = World(space.camera(1.6))
  world.choose(:new_trip)
  for _ in 0..2 {
    _ = wait_for_hunt(edit world)
    world.obey(:press(space.middle))
    world.obey(:cancel)
  }

  open_hunt(edit world, legs[2])
  world.choose(:free_play)
  for _ in 0..10 * 60 { _ = play_step(edit world) }
  route.expect_shape(world.school, :resting, world.camera.size)
}

test "a trip that comes back to a fresh sea opens its hunt in time and in shape" {
  set_time_limit(10m)
  (played, aspect) = (each(1..5), each(1.6, 390.0 / 844.0))
  catches = List.filled(played, u32(17_000))
  var world = World(space.camera(F32(aspect)), trip.Trip.resume(catches))
  open_hunt(edit world, legs[played])

  hunt_for(edit world, 10_000)
  expect stage(world) == :open and world.hunt.phase == :cruising
  expect world.trip?.number() == played + 1 and world.trip?.catches == catches
}
