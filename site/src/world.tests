import shading { Vec2 }

fn places(world: World) -> List<Vec2> {
  swimming = world.school.stock.fish.items().filter(herring => not herring.is_caught)
  swimming.map(herring => space.place_of(herring.spot))
}

fn count_within(world: World, center: Vec2, radius: F32) -> Int {
  places(world).count(at => (at - center).length() < radius)
}

test "a school that's left alone stays together, and is far wider than a mouth" {
  set_time_limit(2m)
  var world = World(space.camera(1.6))
  for _ in 0..180 { world.step() }
  expect count_within(world, space.middle, 32) > 27_000
  expect 2000 < count_within(world, space.middle, 6) < 6000
}
