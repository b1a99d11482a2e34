test "plankton glow at night and not by day, and the days repeat" {
  expect Light.at(10, 1).glow == black and Light.at(250, 1).glow == black
  expect Light.at(150, 1).glow.b > 0.5 and Light.at(390, 1).glow.b > 0.5
  expect 0 < Light.at(150, 1).total().g < Light.at(10, 1).total().g / 3
}

test "the light never jumps" {
  for tenth in 0..2500 {
    (now, next) = (Light.at(F32(tenth) / 10, 1), Light.at(F32(tenth + 1) / 10, 1))
    expect abs(next.total().r - now.total().r) < 0.02
  }
}
