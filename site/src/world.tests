import math { tau }
import shading { Vec2, direction, mix, vec2 }

fn places(world: World) -> List<Vec2> {
  swimming = world.school.stock.fish.items().filter(herring => not herring.is_caught)
  swimming.map(herring => space.place_of(herring.spot))
}

fn count_within(world: World, center: Vec2, radius: F32) -> Int {
  places(world).count(at => (at - center).length() < radius)
}

test "a school that's left alone stays together, and is far wider than a mouth" {
  set_time_limit(10m)
  var world = World(space.camera(1.6))
  for _ in 0..180 { _ = world.step() }
  expect count_within(world, space.middle, 32) > 27_000
  expect 2000 < count_within(world, space.middle, 6) < 6000
}

// Lets go, and returns the catch. It has to be all that has left the sea.
fn lunge(edit world: World) -> Int {
  world.obey(:release)
  loop {
    mouthful = world.step() else continue
    expect mouthful.read() + places(world).size == 30_000
    expect count_within(world, world.hunt.mouth, 5.99) == 0
    return mouthful.read()
  }
}

// Draws three turns around the school, closing in from a radius of 20.
fn catch_with_spiral(last_radius: F32) -> Int {
  var world = World(space.camera(1.6)), angle: F32 = 0
  center = space.middle + vec2(3, 1)
  world.obey(:press(center + vec2(20, 0)))
  while angle < 3.4 * tau {
    radius = mix(20, last_radius, min(angle / (3 * tau), 1))
    angle += 0.7 / radius
    world.obey(:move(center + direction(angle) * radius))
    _ = world.step()
  }

  lunge(edit world)
}

test "a lunge with no net catches only a few" {
  set_time_limit(10m)
  var world = World(space.camera(1.6))
  world.obey(:press(space.middle))
  expect 2000 < lunge(edit world) < 6000
}

test "a well-judged spiral catches over half of the herring" {
  set_time_limit(10m)
  expect catch_with_spiral(9) > 15_000
}

test "a spiral that's too tight loses most of them" {
  set_time_limit(10m)
  expect catch_with_spiral(4) < 10_000
}

test "a whale that's left alone nets over half of the herring by itself" {
  set_time_limit(10m)
  var world = World(space.camera(1.6)), catches = List<Int>()
  for _ in 0..18 * 60 {
    if world.step() is some(mouthful) { catches.push(mouthful.read()) }
  }

  expect catches.size == 1 and catches[0] > 15_000 and world.is_on_its_own
}

// Moves the hunt on and leaves the fish, which is far quicker than a whole step.
fn hunt_for(edit world: World, steps: u16) {
  for _ in 0..steps { world.step_hunt() }
}

test "a press takes over from the whale with a full breath, and a mere move doesn't" {
  var world = World(space.camera(1.6))
  hunt_for(edit world, 600)
  world.obey(:move(vec2(30, 50)))
  hunt_for(edit world, 20)
  expect world.is_on_its_own and world.hunt.net.breath.air < 350

  // The whale never takes the net back, however long the press lasts.
  world.obey(:press(vec2(30, 50)))
  hunt_for(edit world, 5000)
  expect not world.is_on_its_own and world.hunt.phase == :blowing
  expect world.hunt.net.breath.air == 420 and world.hunt.mouth == vec2(30, 50)
}

test "a person's lunge is their own, even if it's over just as the whale comes free" {
  var world = World(space.camera(1.6))
  hunt_for(edit world, 600)
  world.obey(:press(vec2(80, 80)))
  hunt_for(edit world, 8)
  world.obey(:move(vec2(81, 80)))
  world.obey(:release)
  expect world.hunt.phase == :rising and not world.is_on_its_own
}
