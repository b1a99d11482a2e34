import ./curtain { Curtain }
import ./school { School }
import ./trip
import ./whale { Whale }

// Where each fish of the great school is, from the middle of the window: along it, and then across.
pub fn offsets(herring: School, view: Vec2) -> List<Vec2> {
  var found = List<Vec2>()
  for k, one in herring.stock.fish.items() {
    if one.is_caught or luck(i32(k), 0) < share_in_shoals { continue }
    offset = space.place_of(one.spot) - space.middle
    found.push(if view.x > view.y { offset } else { vec2(offset.y, offset.x) })
  }

  found
}

pub fn middle_of(fish: [Vec2]) -> Vec2 {
  vec2(fish.sum(at => at.x), fish.sum(at => at.y)) / F32(fish.size)
}

// How far the fish reach along the window and across it, leaving out a few strays at each side.
fn extent(fish: [Vec2]) -> Vec2 { vec2(span(fish.map(at => at.x)), span(fish.map(at => at.y))) }

fn span(values: [F32]) -> F32 {
  ordered = values.map(value => (value * 100).to_int_clamped(-9999, 9999)).sorted()
  F32(ordered[values.size * 98 / 100] - ordered[values.size * 2 / 100]) / 100
}

// The width of a disc that has its fish as far from the middle, on average, as these are.
fn width(fish: [Vec2]) -> F32 {
  middle = middle_of(fish)
  fish.sum(at => (at - middle).length()) / F32(fish.size) * 3
}

// A school at rest is about this wide.
const resting_width: F32 = 33

// Judges a shape by how README.md describes it, and not by the places that the fish were sent to.
pub fn expect_shape(herring: School, shape: Shape, view: Vec2) {
  fish = offsets(herring, view)
  half = vec2(max(view.x, view.y), min(view.x, view.y)) / 2
  expect fish.count(at => at.x.abs() > half.x or at.y.abs() > half.y) < 300
  match shape {
    :resting | :aside => expect 0.8 < width(fish) / resting_width < 1.2
    :running => {
      velocities = herring.motions.items().map(motion => motion.velocity)
      expect width(fish) < resting_width * 1.2 and middle_of(velocities).length() > 3
    }
    :split => {
      expect (fish.count(at => at.x < 0) - fish.size / 2).abs() < 500

      // A lunge between the two would find next to nothing.
      expect fish.count(at => at.x.abs() < space.mouth_radius) < 100
    }
    :scattered => expect 1.4 < width(fish) / resting_width < 1.7
    :strung_out => expect extent(fish).x >= extent(fish).y * 4
  }
}

test "the herring swim into each hunt's shape, and keep to it" {
  set_time_limit(10m)
  (shape, view) = (each(trip.legs).shape, vec2(120, 75))
  var herring = School(school.full_size, view), formed_at: Int? = none
  for step in 0..10 * 60 {
    time = F32(step) / 60
    herring.step(Curtain(), Whale(view), time, view, Plan { shape })
    if formed_at is none and step % 15 == 0 and herring.has_formed(shape, time, view) {
      formed_at = step
      expect_shape(herring, shape, view)
    }

    if formed_at == step - 2 * 60 { break }
  }

  expect formed_at is not none
  expect_shape(herring, shape, view)
}
