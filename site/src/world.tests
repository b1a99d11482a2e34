import math { tau }
import shading { Vec2, direction, mix, vec2 }
import ./report { Report }

fn places(world: World) -> List<Vec2> {
  swimming = world.school.stock.fish.items().filter(herring => not herring.is_caught)
  swimming.map(herring => space.place_of(herring.spot))
}

fn count_within(world: World, center: Vec2, radius: F32) -> Int {
  places(world).count(at => (at - center).length() < radius)
}

test "a school that's left alone stays together, and is far wider than a mouth" {
  set_time_limit(10m)
  var world = World(space.camera(1.6))
  for _ in 0..180 { _ = world.step() }
  expect count_within(world, space.middle, 32) > 27_000
  expect 2000 < count_within(world, space.middle, 6) < 6000
}

// Lets go, and returns the report. It has to count all that were in the sea, and its catch has to
// be all that has left.
fn lunge(edit world: World) -> Report {
  world.obey(:release)
  for _ in 1..hunt.rising_steps { expect world.step() is none }
  in_sea = places(world).size
  report = Report.of(world.step() else panic("the whale didn't gulp"))
  expect report.caught + report.broke_out + report.missed == in_sea
  expect report.caught + places(world).size == in_sea
  expect count_within(world, world.hunt.mouth, 5.99) == 0
  report
}

// Closes in from a radius of 20 in three turns, and goes on for `overrun` of a turn.
fn draw_spiral(edit world: World, last_radius: F32, overrun: F32 = 0.3) {
  var angle: F32 = 0
  center = space.middle + vec2(3, 1)
  world.obey(:press(center + vec2(20, 0)))
  while angle < (3 + overrun) * tau {
    radius = mix(20, last_radius, min(angle / (3 * tau), 1))
    angle += 0.7 / radius
    world.obey(:move(center + direction(angle) * radius))
    _ = world.step()
  }
}

fn catch_with_spiral(last_radius: F32) -> Int {
  var world = World(space.camera(1.6))
  draw_spiral(edit world, last_radius, overrun: 0.4)
  expect places(world).size == 30_000
  lunge(edit world).caught
}

test "a lunge with no net catches only a few" {
  set_time_limit(10m)
  var world = World(space.camera(1.6))
  world.obey(:press(space.middle))
  expect 2000 < lunge(edit world).caught < 6000
}

test "a well-judged spiral catches over half of the herring" {
  set_time_limit(10m)
  expect catch_with_spiral(9) > 15_000
}

test "a spiral that's too tight loses most of them" {
  set_time_limit(10m)
  expect catch_with_spiral(4) < 10_000
}

// Whether a report is of a full sea, and within a few hundred of these counts.
fn is_about(report: Report, caught: Int, broke_out: Int, missed: Int) -> Bool {
  errors = [report.caught - caught, report.broke_out - broke_out, report.missed - missed]
  report.caught + report.broke_out + report.missed == 30_000 and errors.all(it => it.abs() <= 400)
}

test "the report of a well-judged spiral is of a fine net" {
  set_time_limit(10m)
  var world = World(space.camera(1.6))
  draw_spiral(edit world, 9)
  report = lunge(edit world)
  expect is_about(report, 19_800, 700, 9500) and report.verdict() == "A fine net."
}

test "the report of a loose spiral says that most were outside the mouth" {
  set_time_limit(10m)
  var world = World(space.camera(1.6))
  draw_spiral(edit world, 14)
  report = lunge(edit world)
  expect is_about(report, 13_100, 0, 16_900) and report.broke_out < 100
  expect report.verdict() == "Most were outside the mouth."
}

test "the report of a tight spiral says that they burst through, and the next one starts afresh" {
  set_time_limit(10m)
  var world = World(space.camera(1.6))
  draw_spiral(edit world, 5)
  report = lunge(edit world)
  expect is_about(report, 13_400, 5900, 10_600)
  expect report.verdict() == "Too tight: they burst through."

  while world.hunt.phase != :cruising { _ = world.step() }
  world.obey(:press(world.hunt.net.tip))
  next = lunge(edit world)
  expect next.broke_out == 0 and next.caught + next.missed < 30_000
}

test "a whale that's left alone nets over half of the herring by itself" {
  set_time_limit(10m)
  var world = World(space.camera(1.6)), catches = List<Int>()
  for _ in 0..18 * 60 {
    if world.step() is some(haul) { catches.push(haul.caught.read()) }
  }

  expect catches.size == 1 and catches[0] > 15_000 and world.is_on_its_own
}

// Moves the hunt on and leaves the fish, which is far quicker than a whole step.
fn hunt_for(edit world: World, steps: u16) {
  for _ in 0..steps { world.step_hunt() }
}

test "a press takes over from the whale with a full breath, and a mere move doesn't" {
  var world = World(space.camera(1.6))
  hunt_for(edit world, 600)
  world.obey(:move(vec2(30, 50)))
  hunt_for(edit world, 20)
  expect world.is_on_its_own and world.hunt.net.breath.air < 350

  // The whale never takes the net back, however long the press lasts.
  world.obey(:press(vec2(30, 50)))
  hunt_for(edit world, 5000)
  expect not world.is_on_its_own and world.hunt.phase == :blowing
  expect world.hunt.net.breath.air == 420 and world.hunt.mouth == vec2(30, 50)
}

test "a person's lunge is their own, even if it's over just as the whale comes free" {
  var world = World(space.camera(1.6))
  hunt_for(edit world, 600)
  world.obey(:press(vec2(80, 80)))
  hunt_for(edit world, 8)
  world.obey(:move(vec2(81, 80)))
  world.obey(:release)
  expect world.hunt.phase == :rising and not world.is_on_its_own
}
