import shading { vec2 }

const east = vec2(1, 0)

test "a breath gives 420 bubbles, and then no more" {
  var breath = Breath()
  for k in 0..500 { breath.blow(vec2(F32(k), 0), east) }
  expect breath.air == 0 and breath.bubbles.size == 420
  expect breath.bubbles.last() == Bubble { at: vec2(419, 0), heading: east, number: 419 }
}

test "a bubble pops after twelve seconds, and its air is gone" {
  var breath = Breath()
  breath.blow(vec2(1, 1), east)
  breath.age(1)
  breath.blow(vec2(2, 2), east)
  for _ in 0..718 { breath.age(1) }
  expect breath.bubbles.size == 2

  breath.age(1)
  expect breath.bubbles.map(bubble => bubble.at) == [vec2(2, 2)]
  expect breath.air == 418 and breath.popped == 1
}
