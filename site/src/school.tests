import math { tau }
import shading { direction, vec2 }
import ./rules/breath { Breath }
import ./space { middle }

const view = vec2(120, 75)

// Some fish, in a ring of bubbles that has risen. Its gap is on the right.
fn penned(radius: F32, gap: F32, size: u16 = 3000) -> (School, Curtain) {
  var ring = Breath(), curtain = Curtain(), school = School(size, view)
  for k in 0..(radius * tau - gap).to_int_clamped(0, 400) + 1 {
    outward = direction((F32(k) + gap / 2) / radius)
    ring.blow(middle + outward * radius, outward.perpendicular())
  }

  ring.age(60)
  curtain.hang(ring)
  school.stock = Stock(List.filled_by(size, k => {
    space.spot_at(middle + direction(F32(k) * 2.4) * ((F32(k) / F32(size)).sqrt() * (radius - 2)))
  }))

  (school, curtain)
}

fn offsets(school: School) -> List<Vec2> {
  school.stock.fish.items().map(herring => space.place_of(herring.spot) - middle)
}

fn after_steps(steps: u16, radius: F32, gap: F32 = 0) -> School {
  (start, curtain) = penned(radius, gap)
  var school = start
  for k in 0..steps { school.step(curtain, Whale(view), F32(k) / 60, view) }
  school
}

test "fish in a roomy ring turn away from it, draw together and circle" {
  set_time_limit(3m)
  school = after_steps(180, radius: 12)
  places = offsets(school)
  expect places.all(offset => offset.length() < 8)

  // They circle their own middle, which needn't be the ring's.
  center = vec2(places.sum(at => at.x), places.sum(at => at.y)) / 3000
  turns = List.filled_by(3000, k => (places[k] - center).cross(school.motions.items()[k].velocity))
  expect turns.count(turn => turn > 0) > 2700
}

test "fish in a ring that's far too tight burst out" {
  set_time_limit(3m)
  expect offsets(after_steps(60, radius: 3)).count(offset => offset.length() > 5) > 300
}

test "a crowd that a whole ring would hold streams out through a gap" {
  set_time_limit(3m)
  expect offsets(after_steps(90, radius: 5)).all(offset => offset.length() < 5)

  school = after_steps(90, radius: 5, gap: 6)
  outside = offsets(school).filter(offset => offset.length() > 7)
  expect outside.size > 300 and outside.all(offset => offset.x > 0)
  expect school.stock.fish.items().count(herring => herring.is_escaping()) > 300
}

test "each fish has a timidity of its own, and only a few are bold" {
  timidities = School(full_size, view).timidities.items().map(timidity => Int(timidity))

  // One in 121 is the boldest, three in 121 are the next, and so on up to 21 of the most timid.
  for rank in 0..=10 {
    expect (timidities.count(it => it == 10 + rank) - 30_000 * (2 * rank + 1) / 121).abs() < 200
  }

  expect timidities.count(it => it == 10) > 150
}

// ## A plain model of a step

// Why a fish did or didn't get into thicker bubbles.
type Verdict = held | crushed_through | led_through

// Compares every pair of fish, and doesn't use the rules' code. It's for fish far from any edge.
fn plain_swim(
  all: [Herring],
  k: Int,
  stride: (i32, i32),
  curtain: Curtain,
  edit verdicts: Set<Verdict>,
) -> Herring {
  one = all[k]
  if one.is_caught { return one }
  near = (all[..k] + all[k + 1..]).filter(other => {
    not other.is_caught
      and (other.spot.x / 1024 - one.spot.x / 1024).abs() <= 1
      and (other.spot.y / 1024 - one.spot.y / 1024).abs() <= 1
  })

  urge = near.size + 30 * min(near.count(other => other.escape_left > 0), 12)
  var moved = Herring { ..one, escape_left: max(one.escape_left, 1) - 1 }
  for (across, down) in [(stride.0, i32(0)), (i32(0), stride.1)] {
    ahead = sea.Spot { x: moved.spot.x + across, y: moved.spot.y + down }
    if thickness_at(curtain, ahead) > thickness_at(curtain, moved.spot) {
      fear = thickness_at(curtain, ahead) * fish.timidity(i32(k))
      _ = verdicts.add(
        if urge <= fear {
          :held
        } else if near.size > fear {
          :crushed_through
        } else {
          :led_through
        }
      )
      if urge <= fear { continue }
      (moved.escape_left, moved.has_crossed) = (110, true)
    }

    moved.spot = ahead
  }

  moved
}

fn thickness_at(curtain: Curtain, spot: sea.Spot) -> Int {
  curtain.thickness.items()[spot.y / 1024 * 160 + spot.x / 1024]
}

test "in a step, each fish weighs its own neighbors and timidity against the curtain" {
  set_time_limit(3m)
  (start, curtain) = penned(3, 5, size: 1000)
  var school = start, verdicts = Set<Verdict>()

  // Some have been caught, and mustn't count as anyone's neighbors.
  expect school.lunge(middle - vec2(6.4, 0)).caught.read() > 200
  for step in 0..40 {
    before = copy school.stock.fish.items()
    school.step(curtain, Whale(view), F32(step) / 60, view)
    for k, after in school.stock.fish.items() {
      velocity = school.motions.items()[k].velocity
      stride = (ticks_in_step(velocity.x), ticks_in_step(velocity.y))
      expect after == plain_swim(before, k, stride, curtain, edit verdicts)
    }
  }

  expect Verdict.all.all(verdict => verdicts.has(verdict))
}

fn ticks_in_step(speed: F32) -> i32 {
  i32((speed * (1024.0 / 60.0)).round().to_int_clamped(-999, 999))
}
