import ./space

fn herring_at(x: F32, y: F32) -> Herring { Herring { spot: space.spot_at(vec2(x, y)) } }

fn crowd_of(herring: [Herring]) -> Crowd {
  var crowd = Crowd()
  crowd.count(
    gpu.Buffer.of(herring),
    gpu.Buffer.filled(herring.size, Motion { velocity: vec2(2, -1) }),
  )
  crowd
}

test "a fish beside a clump senses where it is, and which way it's going" {
  crowd = crowd_of(List.filled(100, herring_at(50.5, 50.5)))
  beside = crowd.patch(vec2(51.4, 50.5))
  expect (beside.flow - vec2(2, -1)).length() < 0.01
  expect beside.thinning.x > 10 and beside.thinning.y.abs() < 0.01
  expect crowd.sight(vec2(58, 50)).pull.x < -7
}
