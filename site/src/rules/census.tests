import ./sea { Spot }

// The fish are in a corner of the sea, where some of the cells around them are missing.
test "a fish's neighbors are those that a search of every pair finds" (
  seeds: List<(u8, u8, Bool, Bool)>,
) {
  all = seeds.map(((x, y, is_caught, is_escaping)) => Herring {
    spot: Spot { x: i32(x) * 16, y: i32(y) * 16 },
    is_caught,
    escape_left: u32(is_escaping),
  })

  var counted = Census()
  counted.count(gpu.Buffer.of(all))
  for k, one in all {
    if one.is_caught { continue }
    near = (all[..k] + all[k + 1..]).filter(other => {
      not other.is_caught
        and (other.spot.column() - one.spot.column()).abs() <= 1
        and (other.spot.row() - one.spot.row()).abs() <= 1
    })

    expect counted.neighbors(one).crowding == near.size
    expect counted.neighbors(one).escaping == near.count(other => other.escape_left > 0)
  }
}
