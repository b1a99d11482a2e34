// Counts each fish's neighbors, which are the crowding and the escapes that the second rule weighs.
// There are too many fish to compare in pairs, so they're added up in the cells of the sea.
import gpu
import ./crossing { Neighbors }
import ./sea
import ./stock { Herring }

part proofs/census

// The fish in one cell or several, and how many of those are escaping.
data Heads { fish: i32 = 0, escaping: i32 = 0 }

pub type Census { cells: gpu.Buffer<Heads> } where cells.size == sea.cell_count

pub fn Census.new() -> Census {
  Census { cells: gpu.Buffer.filled(sea.cell_count, Heads {}) }
}

// ## What's counted

spec fn is_near(one: Herring, other: Herring) -> Bool {
  not other.is_caught
    and (other.spot.column() - one.spot.column()).abs() <= 1
    and (other.spot.row() - one.spot.row()).abs() <= 1
}

// A fish's neighbors are the others in its cell, and in the eight around it.
pub spec fn are_neighbors_of(neighbors: Neighbors, fish: [Herring], k: Int) -> Bool {
  require 0 <= k < fish.size

  others = fish[..k] + fish[k + 1..]
  neighbors.crowding == others.count(other => is_near(fish[k], other))
    and neighbors.escaping == others.count(other => is_near(fish[k], other) and other.is_escaping())
}

spec fn are_counted(fish: [Herring], cells: [Heads]) -> Bool {
  every cell, heads in cells {
    heads.fish == fish.count(one => not one.is_caught and one.spot.cell() == cell)
      and heads.escaping == fish.count(one => one.is_escaping() and one.spot.cell() == cell)
  }
}

pub spec fn Census.is_of(self, fish: [Herring]) -> Bool {
  fish.size <= 65_536 and are_counted(fish, @cells.items())
}

// ## Counting

pub fn Census.count(edit self, fish: gpu.Buffer<Herring>) {
  require fish.size <= 65_536
  claim @is_of(fish.items())

  @cells.each((_, edit heads) => { heads = Heads {} })
  @cells.edit_items((edit cells) => add_up(edit cells, fish.items()))
}

fn add_up(edit cells: [Heads], fish: [Herring]) {
  require cells.size == sea.cell_count and fish.size <= 65_536
  spec was_empty = every heads in old cells { heads == Heads {} }
  claim if was_empty { are_counted(fish, cells) }

  gpu.each_index(fish.size, k => {
    // The fish are added all at once, but that comes to the same as adding them in order.
    invariant if was_empty { are_counted(fish[..k], cells) }

    if fish[k].is_caught { return }
    heads = Heads { fish: 1, escaping: i32(fish[k].is_escaping()) }
    gpu.combine_at(edit cells, fish[k].spot.cell(), heads, (a, b) => a.plus(b))
  })
}

fn Heads.plus(self, other: Heads) -> Heads {
  Heads { fish: @fish +% other.fish, escaping: @escaping +% other.escaping }
}

// ## Reading the count

// The answer is only right for a fish that was counted. Nothing wraps then, as the lemma below
// shows, so wrapping only spares the shader its guards.
pub fn Census.neighbors(self, herring: Herring) -> Neighbors {
  claim never panics

  around = nine_cells(herring.spot.column(), herring.spot.row(), @cells.items())
  Neighbors {
    crowding: u16.wrap(around.fish -% 1),
    escaping: u16.wrap(around.escaping -% i32(herring.is_escaping())),
  }
}

fn nine_cells(column: i32, row: i32, cells: [Heads]) -> Heads {
  three_cells(column, row -% 1, cells)
    .plus(three_cells(column, row, cells))
    .plus(three_cells(column, row +% 1, cells))
}

fn three_cells(column: i32, row: i32, cells: [Heads]) -> Heads {
  one_cell(column -% 1, row, cells)
    .plus(one_cell(column, row, cells))
    .plus(one_cell(column +% 1, row, cells))
}

// There are no fish past the edge of the sea.
fn one_cell(column: i32, row: i32, cells: [Heads]) -> Heads {
  if sea.cell_at(column, row) is some(cell) { cells[cell] } else { Heads {} }
}

// Adding up cells finds just the neighbors that comparing every pair of fish would.
pub proof fn neighbors_are_exact(census: Census, fish: [Herring], k: Int) {
  require census.is_of(fish) and 0 <= k < fish.size and not fish[k].is_caught
  claim are_neighbors_of(census.neighbors(fish[k]), fish, k)

  nine_are_counted(fish, census.cells.items(), fish[k])
}
