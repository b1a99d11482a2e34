// Where every herring is, and whether it has been caught. The fish live on the GPU, and other
// modules can only change them through the three methods of a Stock. `lunge` is the third rule: it
// catches exactly the fish within the mouth, and all others stay in the sea.
import gpu
import ./crossing { Thickness, Wish }
import ./sea { Spot }

pub const mouth_radius = 6 * sea.ticks_per_unit

// A fish counts as escaping for this many steps after it pushes into the curtain.
pub const escape_steps = 110

pub data Herring { spot: Spot, is_caught: Bool = false, escape_left: u32 = 0 }

pub fn Herring.is_escaping(self) -> Bool { @escape_left > 0 and not @is_caught }

pub type Stock { pub readonly fish: gpu.Buffer<Herring> }

pub fn Stock.new(spots: [Spot]) -> Stock {
  Stock { fish: gpu.Buffer.of(spots.map(spot => Herring { spot })) }
}

// ## Swimming

pub fn Stock.swim(edit self, wishes: gpu.Buffer<Wish>, curtain: gpu.Buffer<Thickness>) {
  require wishes.size == @fish.size and curtain.size == sea.cell_count
  claim @fish.size == old @fish.size
  claim every k, before in old @fish.items() { @fish.items()[k].is_caught == before.is_caught }
  claim every k, before in old @fish.items() {
    before.is_caught
      or @fish.items()[k].spot == crossing.swim(before.spot, wishes.items()[k], curtain.items()).to
  }

  @fish.each((k, edit herring) => {
    if herring.is_caught { return }
    move = crossing.swim(herring.spot, wishes.items()[k], curtain.items())
    herring.spot = move.to
    herring.escape_left = if move.is_crossing {
      escape_steps
    } else {
      max(herring.escape_left, 1) - 1
    }
  })
}

// ## Lunging

spec fn is_within(spot: Spot, mouth: Spot) -> Bool {
  (spot.x - mouth.x) * (spot.x - mouth.x) + (spot.y - mouth.y) * (spot.y - mouth.y)
    <= mouth_radius * mouth_radius
}

// Far spots are ruled out first, so that the squares fit in a GPU's 32 bits.
fn is_in_mouth(spot: Spot, mouth: Spot) -> Bool {
  claim result == is_within(spot, mouth)

  (across, down) = ((spot.x - mouth.x).abs(), (spot.y - mouth.y).abs())
  if across > mouth_radius or down > mouth_radius { return false }
  across * across + down * down <= mouth_radius * mouth_radius
}

// How many fish a lunge here would catch.
pub fn Stock.count_within(self, mouth: Spot) -> gpu.Value<u32> {
  @fish.count(herring => not herring.is_caught and is_in_mouth(herring.spot, mouth))
}

// Returns how many fish were caught.
pub fn Stock.lunge(edit self, mouth: Spot) -> gpu.Value<u32> {
  claim @fish.size == old @fish.size
  claim every k, before in old @fish.items() {
    @fish.items()[k]
      == if is_within(before.spot, mouth) { Herring { ..before, is_caught: true } } else { before }
  }

  mouthful = @count_within(mouth)
  @fish.each((_, edit herring) => {
    if is_in_mouth(herring.spot, mouth) { herring.is_caught = true }
  })

  mouthful
}

// ## Newcomers

// New herring arrive at `entrance`, in the places of any caught ones among those numbered from
// `first` up to `end`.
pub fn Stock.welcome(edit self, first: u32, end: u32, entrance: Spot) {
  claim @fish.size == old @fish.size
  claim every k, before in old @fish.items() {
    @fish.items()[k]
      == if before.is_caught and first <= k < end { Herring { spot: entrance } } else { before }
  }

  @fish.each((k, edit herring) => {
    if herring.is_caught and first <= k < end { herring = Herring { spot: entrance } }
  })
}
