import ./crossing { Neighbors }

const mouth = Spot { x: 50_000, y: 60_000 }

fn beside_mouth(across: i32, down: i32) -> Spot { Spot { x: mouth.x + across, y: mouth.y + down } }
fn caught(stock: Stock) -> List<Bool> { stock.fish.items().map(herring => herring.is_caught) }

test "the mouth is round, and takes a fish on its rim but not one a tick beyond" {
  var stock = Stock([
    mouth,
    beside_mouth(-6144, 0),
    beside_mouth(0, 6145),
    beside_mouth(4344, -4344),
    beside_mouth(4345, -4345),
    Spot { x: sea.last_tick, y: sea.last_tick },
  ])

  expect stock.lunge(mouth).caught.read() == 3
  expect caught(stock) == [true, true, false, true, false, false]
}

test "no fish is counted in two catches" {
  var stock = Stock([mouth, beside_mouth(7000, 0)])
  expect stock.lunge(mouth).caught.read() == 1
  expect stock.lunge(beside_mouth(3500, 0)).caught.read() == 1
  expect stock.lunge(mouth).caught.read() == 0
}

test "the catch and the fish that are left add up" (offsets: List<(i8, i8)>) {
  var stock = Stock(offsets.map(((x, y)) => beside_mouth(i32(x) * 70, i32(y) * 70)))
  mouthful = stock.lunge(mouth).caught.read()
  expect mouthful + caught(stock).count(is_caught => not is_caught) == offsets.size
}

test "every fish is counted, however full the last batch is" {
  size = each(0, 255, 256, 257, 30_000, 65_536)
  var stock = Stock(List.filled(size, mouth))
  expect stock.lunge(mouth).caught.read() == size
}

test "newcomers replace only caught fish, and only those whose turn it is" {
  (bystander, entrance) = (beside_mouth(9000, 0), Spot { x: 5, y: 5 })
  var stock = Stock([mouth, bystander, mouth])
  _ = stock.lunge(mouth)
  stock.welcome(0, 2, entrance)
  expect stock.fish.items().map(herring => herring.spot) == [entrance, bystander, mouth]
  expect caught(stock) == [false, false, true]
}

test "a fish that pushes into the curtain is escaping for 110 steps, and one that's held isn't" {
  var stock = Stock(List.filled(2, Spot { x: 1023, y: 0 }))
  curtain: gpu.Buffer<Thickness> =
    gpu.Buffer.filled_by(sea.cell_count, cell => if cell == 1 { 5 } else { 0 })
  wishes = gpu.Buffer.of([
    Wish { x: 1, y: 0, neighbors: Neighbors { crowding: 51, escaping: 0 }, timidity: 10 },
    Wish { x: 1, y: 0, neighbors: Neighbors { crowding: 50, escaping: 0 }, timidity: 10 },
  ])
  for _ in 0..110 {
    stock.swim(wishes, curtain)
    expect stock.fish.items().map(herring => herring.is_escaping()) == [true, false]
  }

  stock.swim(wishes, curtain)
  expect stock.fish.items().all(herring => not herring.is_escaping())
}

fn counts(haul: Haul) -> List<u32> {
  [haul.caught.read(), haul.broke_out.read(), haul.missed.read()]
}

test "a haul counts each fish in the sea once, as caught, broken out or missed" (
  seeds: List<(i8, Bool, Bool)>,
) {
  all = seeds.map(((x, is_caught, has_crossed)) => Herring {
    spot: beside_mouth(i32(x) * 128, 0),
    is_caught,
    has_crossed,
  })

  var stock = Stock { fish: gpu.Buffer.of(all) }, expected: List<u32> = [0, 0, 0]
  for (x, is_caught, has_crossed) in seeds {
    if is_caught { continue }
    expected[if -48 <= x <= 48 { 0 } else if has_crossed { 1 } else { 2 }] += 1
  }

  expect counts(stock.lunge(mouth)) == expected
}

test "a fish has broken out long after it has calmed down, until its crossing is forgotten" {
  var stock = Stock(List.filled(3, Spot { x: 1023, y: 0 }))
  curtain: gpu.Buffer<Thickness> =
    gpu.Buffer.filled_by(sea.cell_count, cell => if cell == 1 { 5 } else { 0 })
  crowdings: List<u16> = [51, 50, 0]
  wishes = gpu.Buffer.of(crowdings.map(crowding => {
    Wish { x: 1, y: 0, neighbors: Neighbors { crowding, escaping: 0 }, timidity: 10 }
  }))

  for _ in 0..300 { stock.swim(wishes, curtain) }
  expect counts(stock.lunge(mouth)) == [0, 1, 2]
  stock.forget_crossings()
  expect counts(stock.lunge(mouth)) == [0, 0, 3]
}
