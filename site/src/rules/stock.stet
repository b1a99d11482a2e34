// Where every herring is, and whether it has been caught. The fish live on the GPU, and other
// modules can only change them through the four methods of a Stock. `lunge` is the third rule: it
// catches exactly the fish within the mouth, and all others stay in the sea.
import gpu
import ./crossing { Thickness, Wish }
import ./sea { Spot }

pub const mouth_radius = 6 * sea.ticks_per_unit

// A fish counts as escaping for this many steps after it pushes into the curtain.
pub const escape_steps = 110

// `has_crossed` says that the fish has pushed into thicker bubbles since this net was begun.
pub data Herring {
  spot: Spot,
  is_caught: Bool = false,
  escape_left: u32 = 0,
  has_crossed: Bool = false,
}

pub fn Herring.is_escaping(self) -> Bool {
  claim result == (not @is_caught and @escape_left != 0)

  @escape_left > 0 and not @is_caught
}

// A catch is counted in this many batches at once, each of up to this many fish.
const batch_count = 256
const batch_size = 256

pub type Stock { pub readonly fish: gpu.Buffer<Herring> }
  claim @fish.size <= batch_count * batch_size

pub fn Stock.new(spots: [Spot]) -> Stock {
  require spots.size <= batch_count * batch_size
  claim result.fish.size == spots.size
  claim every k, spot in spots {
    result.fish.items()[k] == Herring { spot, is_caught: false, escape_left: 0, has_crossed: false }
  }

  Stock { fish: gpu.Buffer.of(spots.map(spot => Herring { spot })) }
}

// ## Swimming

// Where one step takes a fish. Pushing into thicker bubbles starts its escape afresh, and any other
// step uses one up.
pub spec fn Herring.after_swimming(self, wish: Wish, curtain: [Thickness]) -> Herring {
  require curtain.size == sea.cell_count

  if @is_caught { return self }
  move = crossing.swim(@spot, wish, curtain)
  if move.is_crossing {
    return Herring { spot: move.to, escape_left: 110, has_crossed: true }
  }

  Herring {
    ..self,
    spot: move.to,
    escape_left: if @escape_left == 0 { 0 } else { @escape_left - 1 },
  }
}

pub fn Stock.swim(edit self, wishes: gpu.Buffer<Wish>, curtain: gpu.Buffer<Thickness>) {
  require wishes.size == @fish.size and curtain.size == sea.cell_count
  claim @fish.size == old @fish.size
  claim every k, before in old @fish.items() {
    @fish.items()[k] == before.after_swimming(wishes.items()[k], curtain.items())
  }

  // A panic dies down unless there are bubbles, and fish that dare them.
  claim every k, before in old @fish.items() {
    after = @fish.items()[k]
    if after.is_escaping() and after.escape_left >= before.escape_left {
      wishes.items()[k].dares(1) and any thickness in curtain.items() { thickness > 0 }
    }
  }

  @fish.each((k, edit herring) => {
    if herring.is_caught { return }
    move = crossing.swim(herring.spot, wishes.items()[k], curtain.items())
    herring.spot = move.to
    if move.is_crossing { herring.has_crossed = true }
    herring.escape_left = if move.is_crossing {
      escape_steps
    } else {
      max(herring.escape_left, 1) - 1
    }
  })
}

// Call this between nets, so that each one's report is about that net alone.
pub fn Stock.forget_crossings(edit self) {
  claim @fish.size == old @fish.size
  claim every k, before in old @fish.items() {
    @fish.items()[k] == Herring { ..before, has_crossed: false }
  }

  @fish.each((_, edit herring) => { herring.has_crossed = false })
}

// ## Lunging

pub spec fn is_within(spot: Spot, mouth: Spot) -> Bool {
  (spot.x - mouth.x) * (spot.x - mouth.x) + (spot.y - mouth.y) * (spot.y - mouth.y)
    <= mouth_radius * mouth_radius
}

// Far spots are ruled out first, so that the squares fit in a GPU's 32 bits.
fn is_in_mouth(spot: Spot, mouth: Spot) -> Bool {
  claim result == is_within(spot, mouth)

  (across, down) = ((spot.x - mouth.x).abs(), (spot.y - mouth.y).abs())
  if across > mouth_radius or down > mouth_radius { return false }
  across * across + down * down <= mouth_radius * mouth_radius
}

pub spec fn count_in_sea(fish: [Herring]) -> Int { fish.count(herring => not herring.is_caught) }

// What a lunge would make of a fish. One that's `gone` was caught by an earlier lunge.
pub type Fate = caught | broke_out | missed | gone

fn Herring.fate(self, mouth: Spot) -> Fate {
  spec gets_away = not @is_caught and not is_within(@spot, mouth)
  claim (result == :caught) == (not @is_caught and is_within(@spot, mouth))
  claim (result == :broke_out) == (gets_away and @has_crossed)
  claim (result == :missed) == (gets_away and not @has_crossed)
  claim (result == :gone) == @is_caught

  if @is_caught { return :gone }
  if is_in_mouth(@spot, mouth) { return :caught }
  if @has_crossed { :broke_out } else { :missed }
}

spec fn count_of(fish: [Herring], fate: Fate, mouth: Spot) -> Int {
  fish.count(herring => herring.fate(mouth) == fate)
}

// How many fish met each fate in a lunge. The counts are still on the GPU.
pub data Haul { caught: gpu.Value<u32>, broke_out: gpu.Value<u32>, missed: gpu.Value<u32> }

// Whether a haul has counted the fish that a lunge left in the sea, by whether they had crossed.
pub spec fn Haul.has_left(self, fish: [Herring]) -> Bool {
  @broke_out.get() == fish.count(herring => not herring.is_caught and herring.has_crossed)
    and @missed.get() == fish.count(herring => not herring.is_caught and not herring.has_crossed)
}

pub spec fn Haul.total(self) -> Int { @caught.get() + @broke_out.get() + @missed.get() }

pub fn Stock.lunge(edit self, mouth: Spot) -> Haul {
  claim @fish.size == old @fish.size
  claim every k, before in old @fish.items() {
    @fish.items()[k]
      == if is_within(before.spot, mouth) { Herring { ..before, is_caught: true } } else { before }
  }

  claim result.caught.get()
    == (old @fish.items()).count(one => not one.is_caught and is_within(one.spot, mouth))
  claim result.has_left(@fish.items())

  // The catch is just what has left the sea, so no fish is counted twice or goes missing.
  claim result.caught.get() + count_in_sea(@fish.items()) == count_in_sea(old @fish.items())
  claim result.total() == count_in_sea(old @fish.items())

  haul = Haul {
    caught: @count(:caught, mouth),
    broke_out: @count(:broke_out, mouth),
    missed: @count(:missed, mouth),
  }

  @fish.each((_, edit herring) => {
    if is_in_mouth(herring.spot, mouth) { herring.is_caught = true }
  })

  haul
}

// ## Counting a catch

// How many fish would meet this fate in a lunge here. A Buffer has a `count` of its own, but a
// proof knows nothing about its answer.
pub fn Stock.count(self, fate: Fate, mouth: Spot) -> gpu.Value<u32> {
  claim result.get() == count_of(@fish.items(), fate, mouth)

  counts =
    gpu.Buffer.filled_by(batch_count, batch => count_batch(@fish.items(), batch, fate, mouth))
  proof batches_add_up(@fish.items(), counts.items(), fate, mouth)
  gpu.Value.made_by(() => total(counts.items()))
}

// How many fish have been caught, and not yet replaced. Any mouth gives the same answer.
pub fn Stock.count_gone(self) -> gpu.Value<u32> {
  claim result.get() == @fish.size - count_in_sea(@fish.items())

  @count(:gone, Spot { x: 0, y: 0 })
}

// There are too few fish for this to wrap, so `+%` only spares the shader a guard.
fn total(counts: [u32]) -> u32 {
  claim result == counts.sum() % (1 << 32)

  var sum: u32 = 0
  for count in counts { sum +%= count }
  sum
}

fn batch_start(fish: [Herring], batch: Size) -> Size { min(batch * batch_size, fish.size) }

fn count_batch(fish: [Herring], batch: Size, fate: Fate, mouth: Spot) -> u32 {
  require batch < batch_count
  claim result
    == count_of(fish[batch_start(fish, batch)..batch_start(fish, batch + 1)], fate, mouth)

  part = fish[batch_start(fish, batch)..batch_start(fish, batch + 1)]
  u32(part.count(herring => herring.fate(mouth) == fate))
}

proof fn batches_add_up(fish: [Herring], counts: [u32], fate: Fate, mouth: Spot) {
  require counts.size <= batch_count
  require every batch, count in counts {
    count == count_of(fish[batch_start(fish, batch)..batch_start(fish, batch + 1)], fate, mouth)
  }

  claim counts.sum() == count_of(fish[..batch_start(fish, counts.size)], fate, mouth)

  if counts.size > 0 { batches_add_up(fish, counts[..counts.size - 1], fate, mouth) }
}

// ## Newcomers

// New herring arrive at `entrance`, in the places of any caught ones among those numbered from
// `first` up to `end`.
pub fn Stock.welcome(edit self, first: u32, end: u32, entrance: Spot) {
  claim @fish.size == old @fish.size
  claim every k, before in old @fish.items() {
    @fish.items()[k]
      == if before.is_caught and first <= k < end { Herring { spot: entrance } } else { before }
  }

  @fish.each((k, edit herring) => {
    if herring.is_caught and first <= k < end { herring = Herring { spot: entrance } }
  })
}
