import shading { direction, mix }

// Draws one turn in two seconds. A negative `way` is counterclockwise.
fn draw_turn(edit net: Net, center: Vec2, from: F32, to: F32, way: F32) {
  for k in 0..120 {
    progress = F32(k) / 120
    net.draw_toward(center + direction(progress * tau * way) * mix(from, to, progress))
  }
}

fn line_in(steps: u8) -> Net {
  var net = Net(vec2(20, 80))
  for k in 1..=steps { net.draw_toward(vec2(20 + 100 * F32(k) / F32(steps), 80)) }
  net
}

test "the eye is in the middle of the last turn, whichever way it goes" {
  way: F32 = each(1.0, -1.0)
  var net = Net(vec2(100, 80))
  draw_turn(edit net, vec2(80, 80), 20, 20, way)
  draw_turn(edit net, vec2(88, 80), 12, 9, way)
  draw_turn(edit net, vec2(88, 80), 9, 8, way)
  expect (net.eye() - vec2(88, 80)).length() < 0.5
}

test "a pointer that's still uses no air, and the eye is under it" {
  var net = Net(vec2(30, 40))
  for _ in 0..60 { net.draw_toward(vec2(30, 40)) }
  expect net.breath.air == 420 and net.eye() == vec2(30, 40)
}

test "a steady line has a bubble for each unit, and a hasty one has far fewer" {
  expect line_in(200).breath.bubbles.size == 98
  expect line_in(40).breath.bubbles.size == 33
}
