import math { tau }
import shading { Vec2, direction, mix, vec2 }

fn places(world: World) -> List<Vec2> {
  swimming = world.school.stock.fish.items().filter(herring => not herring.is_caught)
  swimming.map(herring => space.place_of(herring.spot))
}

fn count_within(world: World, center: Vec2, radius: F32) -> Int {
  places(world).count(at => (at - center).length() < radius)
}

test "a school that's left alone stays together, and is far wider than a mouth" {
  set_time_limit(2m)
  var world = World(space.camera(1.6))
  for _ in 0..180 { _ = world.step() }
  expect count_within(world, space.middle, 32) > 27_000
  expect 2000 < count_within(world, space.middle, 6) < 6000
}

// Lets go, and returns the catch. It has to be all that has left the sea.
fn lunge(edit world: World) -> Int {
  world.obey(:release)
  loop {
    mouthful = world.step() else continue
    expect mouthful.read() + places(world).size == 30_000
    expect count_within(world, world.hunt.mouth, 5.99) == 0
    return mouthful.read()
  }
}

// Draws three turns around the school, closing in from a radius of 20.
fn catch_with_spiral(last_radius: F32) -> Int {
  var world = World(space.camera(1.6)), angle: F32 = 0
  center = space.middle + vec2(3, 1)
  world.obey(:press(center + vec2(20, 0)))
  while angle < 3.4 * tau {
    radius = mix(20, last_radius, min(angle / (3 * tau), 1))
    angle += 0.7 / radius
    world.obey(:move(center + direction(angle) * radius))
    _ = world.step()
  }

  lunge(edit world)
}

test "a lunge with no net catches only a few" {
  set_time_limit(2m)
  var world = World(space.camera(1.6))
  world.obey(:press(space.middle))
  expect 2000 < lunge(edit world) < 6000
}

test "a well-judged spiral catches over half of the herring" {
  set_time_limit(5m)
  expect catch_with_spiral(9) > 15_000
}

test "a spiral that's too tight loses most of them" {
  set_time_limit(5m)
  expect catch_with_spiral(4) < 10_000
}
