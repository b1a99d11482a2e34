import shading { vec2 }

// Returns how many times the whale gulped.
fn run(edit hunt: Hunt, steps: u16) -> Int {
  var gulps = 0
  for _ in 0..steps {
    hunt.step()
    gulps += Int(hunt.has_just_begun(:gulping))
  }

  gulps
}

test "a tap that's over before the next step still makes one lunge, where it was" {
  var hunt = Hunt()
  hunt.obey(:press(vec2(30, 40)))
  hunt.obey(:release)
  hunt.obey(:move(vec2(90, 90)))
  expect run(edit hunt, 600) == 1 and hunt.mouth == vec2(30, 40)
}

test "an empty breath doesn't refill, or make the whale lunge, however long it's held" {
  var hunt = Hunt()
  hunt.obey(:press(vec2(30, 40)))
  for k in 0..2000 {
    hunt.obey(:move(space.middle + shading.direction(F32(k) / 30) * 20))
    expect run(edit hunt, 1) == 0
  }

  expect hunt.net.breath.air == 0 and hunt.net.breath.bubbles.is_empty()
}

test "a press that's canceled catches nothing" {
  var hunt = Hunt()
  hunt.obey(:press(vec2(30, 40)))
  hunt.obey(:cancel)
  expect run(edit hunt, 600) == 0 and hunt.phase == :cruising
}

test "a press during a lunge waits for it to end" {
  var hunt = Hunt()
  for gesture in [Gesture.press(vec2(30, 40)), :release, :press(vec2(50, 50))] {
    hunt.obey(gesture)
  }

  expect run(edit hunt, 179) == 1 and hunt.mouth == vec2(30, 40)
  expect run(edit hunt, 2) == 0 and hunt.phase == :blowing
}

test "a press that waited for a lunge to end can be let go of at any step after it" {
  var hunt = Hunt()
  for gesture in [Gesture.press(vec2(30, 40)), :release, :press(vec2(50, 50))] {
    hunt.obey(gesture)
  }

  _ = run(edit hunt, each(180, 181, 182))
  hunt.obey(:release)
  expect run(edit hunt, 50) == 1 and hunt.mouth == vec2(50, 50)
}

test "whatever the pointer does, a net is gone before the whale can breathe again" (
  moves: List<(u8, u8, u8)>,
) {
  var hunt = Hunt()
  for (kind, x, steps) in moves {
    at = vec2(F32(x) / 2, 80)
    hunt.obey([Gesture.press(at), :move(at), :release, :cancel][kind % 4])
    for _ in 0..steps {
      hunt.step()
      expect hunt.phase != :cruising or hunt.net.breath.bubbles.is_empty()
      expect hunt.mouth.is_finite()
    }
  }
}
