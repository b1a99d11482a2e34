import math { tau }
import shading { direction, vec2 }
import ./rules/breath { Breath }
import ./space { middle }

const view = vec2(120, 75)

// A tenth of the usual fish, in a ring of bubbles that has risen. Its gap is on the right.
fn penned(radius: F32, gap: F32) -> (School, Curtain) {
  var ring = Breath(), curtain = Curtain(), school = School(3000, view)
  for k in 0..(radius * tau - gap).to_int_clamped(0, 400) + 1 {
    outward = direction((F32(k) + gap / 2) / radius)
    ring.blow(middle + outward * radius, outward.perpendicular())
  }

  ring.age(60)
  curtain.hang(ring)
  school.stock = Stock(List.filled_by(3000, k => {
    space.spot_at(middle + direction(F32(k) * 2.4) * ((F32(k) / 3000).sqrt() * (radius - 2)))
  }))

  (school, curtain)
}

fn offsets(school: School) -> List<Vec2> {
  school.stock.fish.items().map(herring => space.place_of(herring.spot) - middle)
}

fn after_steps(steps: u16, radius: F32, gap: F32 = 0) -> School {
  (start, curtain) = penned(radius, gap)
  var school = start
  for k in 0..steps { school.step(curtain, Whale(view), F32(k) / 60, view) }
  school
}

test "fish in a roomy ring turn away from it, draw together and circle" {
  set_time_limit(3m)
  school = after_steps(180, radius: 12)
  places = offsets(school)
  expect places.all(offset => offset.length() < 8)

  // They circle their own middle, which needn't be the ring's.
  center = vec2(places.sum(at => at.x), places.sum(at => at.y)) / 3000
  turns = List.filled_by(3000, k => (places[k] - center).cross(school.motions.items()[k].velocity))
  expect turns.count(turn => turn > 0) > 2700
}

test "fish in a ring that's far too tight burst out" {
  set_time_limit(3m)
  expect offsets(after_steps(60, radius: 3)).count(offset => offset.length() > 5) > 300
}

test "a crowd that a whole ring would hold streams out through a gap" {
  set_time_limit(3m)
  expect offsets(after_steps(90, radius: 5)).all(offset => offset.length() < 5)

  school = after_steps(90, radius: 5, gap: 6)
  outside = offsets(school).filter(offset => offset.length() > 7)
  expect outside.size > 300 and outside.all(offset => offset.x > 0)
  expect school.stock.fish.items().count(herring => herring.is_escaping()) > 300
}
