import shading { vec2 }

test "gulls gather over a net" {
  var birds = flock(vec2(120, 75)), pressed = Hunt()
  pressed.obey(:press(vec2(40, 60)))
  for step in 0..900 {
    for edit gull in birds { gull.fly(pressed, F32(step) / 60) }
  }

  expect birds.all(gull => (gull.at - vec2(40, 60)).length() < 45)
}
