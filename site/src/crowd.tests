import ./space

fn herring_at(x: F32, y: F32) -> Herring { Herring { spot: space.spot_at(vec2(x, y)) } }

fn crowd_of(herring: [Herring]) -> Crowd {
  var crowd = Crowd()
  crowd.count(
    gpu.Buffer.of(herring),
    gpu.Buffer.filled(herring.size, Motion { velocity: vec2(2, -1) }),
  )
  crowd
}

// The fish are in a corner of the sea, where some of the cells around them are missing.
test "a fish's neighbors are those that a search of every pair finds" (
  seeds: List<(u8, u8, Bool, Bool)>,
) {
  all = seeds.map(((x, y, is_caught, is_escaping)) => Herring {
    ..herring_at(F32(x) / 64, F32(y) / 64),
    is_caught,
    escape_left: u32(is_escaping),
  })

  crowd = crowd_of(all)
  for k, one in all {
    if one.is_caught { continue }
    near = (all[..k] + all[k + 1..]).filter(other => {
      not other.is_caught
        and (other.spot.column() - one.spot.column()).abs() <= 1
        and (other.spot.row() - one.spot.row()).abs() <= 1
    })

    expect crowd.neighbors(one).crowding == near.size
    expect crowd.neighbors(one).escaping == near.count(other => other.escape_left > 0)
  }
}

test "a fish beside a clump senses where it is, and which way it's going" {
  crowd = crowd_of(List.filled(100, herring_at(50.5, 50.5)))
  beside = crowd.patch(vec2(51.4, 50.5))
  expect (beside.flow - vec2(2, -1)).length() < 0.01
  expect beside.thinning.x > 10 and beside.thinning.y.abs() < 0.01
  expect crowd.sight(vec2(58, 50)).pull.x < -7
}
