const view = vec2(120, 75)

test "the whale is wide open at the place of the catch, however far it had to come" {
  var whale = Whale(view), tapped = Hunt()
  tapped.obey(:press(vec2(135, 115)))
  tapped.obey(:release)
  for _ in 1..rising_steps {
    tapped.step()
    whale.step(tapped, view)
  }

  expect (whale.at - vec2(135, 115)).length() < 0.5 and whale.gape > 0.99
}

test "a whale that's left alone stays in the window" {
  size = each(view, vec2(66, 136))
  var whale = Whale(size)
  for _ in 0..6000 {
    whale.step(Hunt(), size)
    expect ((whale.at - space.middle) / size).max_abs_component() < 0.5
  }
}
