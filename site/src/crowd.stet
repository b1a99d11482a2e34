// What each fish steers by. There are too many to compare in pairs, so they're added up in the
// cells of the sea, and each fish reads the cells that are around it. These totals have floats in
// them, so the count that the crossing rule weighs is kept apart, in rules/census.stet.
import gpu
import graphics { Grid }
import shading { Vec2, exp, vec2 }
import ./fish { Motion }
import ./rules/sea
import ./rules/stock { Herring }

// A GPU can only add up whole numbers, so speeds and dread are counted in parts this fine.
const fineness = 256

// Fish see the shape of the whole school in blocks, which are this many cells across.
const block_side = 4
const blocks_across = sea.side / block_side

// The totals for the fish in one cell. The last two are the velocity of those that are escaping.
data Tally {
  fish: i32 = 0,
  dread: i32 = 0,
  flow_x: i32 = 0,
  flow_y: i32 = 0,
  escape_x: i32 = 0,
  escape_y: i32 = 0,
}

// The fish around one cell. `density` is how many there are to a cell, and `thinning` points to
// where there are fewer. `flow` is their average velocity. `escape` is the way that escaping fish
// are going, and is longer the more of them there are.
pub data Patch {
  density: F32 = 0,
  thinning: Vec2 = Vec2.zero(),
  flow: Vec2 = Vec2.zero(),
  escape: Vec2 = Vec2.zero(),
}

pub Patch is vector

// All of the fish that are in sight. `pull` leads to their middle, and `dread` is their average.
pub data Sight { pull: Vec2 = Vec2.zero(), dread: F32 = 0 }
pub Sight is vector

data Block { fish: F32 = 0, dread: F32 = 0 }

pub type Crowd {
  tallies: gpu.Buffer<Tally>,
  patches: Grid<Patch>,
  blocks: Grid<Block>,
  sights: Grid<Sight>,
}

pub fn Crowd.new() -> Crowd {
  Crowd {
    tallies: gpu.Buffer.filled(sea.cell_count, Tally {}),
    patches: Grid.filled(sea.side, sea.side, Patch {}),
    blocks: Grid.filled(blocks_across, blocks_across, Block {}),
    sights: Grid.filled(blocks_across, blocks_across, Sight {}),
  }
}

// ## What a fish senses

pub fn Crowd.patch(self, at: Vec2) -> Patch {
  @patches.sample(at / sea.side, (a, b, t) => a + (b - a) * t)
}

pub fn Crowd.sight(self, at: Vec2) -> Sight {
  @sights.sample(at / sea.side, (a, b, t) => a + (b - a) * t)
}

// ## Counting

pub fn Crowd.count(edit self, herring: gpu.Buffer<Herring>, motions: gpu.Buffer<Motion>) {
  @tallies.each((_, edit tally) => { tally = Tally {} })
  @tallies.scatter(
    herring.size,
    (a, b) => a.plus(b),
    k => {
      one = herring.items()[k]
      if one.is_caught { none } else { (one.spot.cell(), tally_of(one, motions.items()[k])) }
    },
  )

  @patches.update((x, y, edit patch) => { patch = patch_around(i32(x), i32(y), @tallies.items()) })
  @blocks.update((x, y, edit block) => { block = block_at(i32(x), i32(y), @tallies.items()) })
  @sights.update((x, y, edit sight) => { sight = sight_from(i32(x), i32(y), @blocks) })
}

fn parts(amount: F32) -> i32 { i32((amount * fineness).to_int_clamped(-30_000, 30_000)) }

fn tally_of(herring: Herring, motion: Motion) -> Tally {
  (flow_x, flow_y) = (parts(motion.velocity.x), parts(motion.velocity.y))
  tally = Tally { fish: 1, dread: parts(motion.dread), flow_x, flow_y }
  if herring.is_escaping() { Tally { ..tally, escape_x: flow_x, escape_y: flow_y } } else { tally }
}

fn Tally.plus(self, other: Tally) -> Tally {
  Tally {
    fish: @fish +% other.fish,
    dread: @dread +% other.dread,
    flow_x: @flow_x +% other.flow_x,
    flow_y: @flow_y +% other.flow_y,
    escape_x: @escape_x +% other.escape_x,
    escape_y: @escape_y +% other.escape_y,
  }
}

// There are no fish past the edge of the sea.
fn tally_at(column: i32, row: i32, tallies: [Tally]) -> Tally {
  if sea.cell_at(column, row) is some(cell) { tallies[cell] } else { Tally {} }
}

// Blurs the nine cells around one, with more weight on the nearer.
fn patch_around(column: i32, row: i32, tallies: [Tally]) -> Patch {
  var sum = Patch {}
  for k in i32(0)..9 {
    (x, y) = (k % 3 - 1, k / 3 - 1)
    tally = tally_at(column + x, row + y, tallies)
    weight = F32((2 - x.abs()) * (2 - y.abs())) / 16
    sum += Patch {
      density: F32(tally.fish),
      thinning: vec2(F32(x), F32(y)) * (F32(tally.fish) * -2),
      flow: vec2(F32(tally.flow_x), F32(tally.flow_y)) / fineness,
      escape: vec2(F32(tally.escape_x), F32(tally.escape_y)) / fineness,
    } * weight
  }

  Patch { ..sum, flow: sum.flow / max(sum.density, 0.001) }
}

fn block_at(x: i32, y: i32, tallies: [Tally]) -> Block {
  var sum = Tally {}
  for k in i32(0)..block_side * block_side {
    sum = sum.plus(
      tally_at(x * block_side + k % block_side, y * block_side + k / block_side, tallies)
    )
  }

  Block { fish: F32(sum.fish), dread: F32(sum.dread) / fineness }
}

// A fish sees three blocks each way, and the nearer ones more clearly.
fn sight_from(x: i32, y: i32, blocks: Grid<Block>) -> Sight {
  var sum = Sight {}, seen: F32 = 1
  for k in i32(0)..49 {
    (across, down) = (k % 7 - 3, k / 7 - 3)
    offset = vec2(F32(across), F32(down)) * block_side
    block = blocks.at(x + across, y + down)
    clarity = exp(offset.length_squared() / -96)
    sum += Sight { pull: offset * block.fish, dread: block.dread } * clarity
    seen += block.fish * clarity
  }

  sum / seen
}
