// The second rule: a fish crosses the curtain only when crowding and escaping neighbors outweigh
// its fear. To cross it, a fish has to go from thinner bubbles into thicker ones, so that's the
// move which is weighed.
import ./sea { Coordinate, Spot }

// How thick the bubbles in a cell are. Clear water is 0.
pub type Thickness = i32 where 0 <= it <= 100

// How many neighbors it takes to push this fish into bubbles of thickness 1.
pub type Timidity = i32 where 10 <= it <= 20

// A stride is shorter than a cell, so it can't jump over one.
pub type Stride = i32 where -sea.ticks_per_unit < it < sea.ticks_per_unit

// A neighbor that's escaping counts for this many more. A fish can only watch a few at once.
const escape_weight = 30
const most_watched = 12

// The other fish that are close to one fish.
pub data Neighbors { crowding: u16, escaping: u16 }

// Where a fish wants to go in this step, and what it has to weigh if there are bubbles that way.
pub data Wish { x: Stride, y: Stride, neighbors: Neighbors, timidity: Timidity }

pub data Move { to: Spot, is_crossing: Bool = false }

pub fn Neighbors.urge(self) -> i32 {
  i32(@crowding) + i32(min(@escaping, most_watched)) * escape_weight
}

pub fn Wish.dares(self, thickness: Thickness) -> Bool {
  claim result == (@neighbors.crowding + 30 * min(@neighbors.escaping, 12) > thickness * @timidity)

  // A fish that's alone is held by even the thinnest curtain.
  claim if @neighbors.crowding == 0 and @neighbors.escaping == 0 { not result }

  @neighbors.urge() > thickness * @timidity
}

// Moves a fish across and then down. That lets it slide along a curtain that has stopped it, and
// keeps it from slipping between two cells that meet at a corner.
pub fn swim(from: Spot, wish: Wish, curtain: [Thickness]) -> Move {
  require curtain.size == sea.cell_count
  spec before = curtain[from.cell()]
  spec midway = curtain[Spot { x: result.to.x, y: from.y }.cell()]
  spec after = curtain[result.to.cell()]
  spec wanted = Spot { x: along(from.x, wish.x), y: along(from.y, wish.y) }
  spec corner = Spot { x: wanted.x, y: from.y }

  claim if midway > before { wish.dares(midway) }
  claim if after > midway { wish.dares(after) }
  claim result.is_crossing == (midway > before or after > midway)

  // A fish that has nothing in its way, or dares all that is, gets to where it wanted.
  claim if is_passable(wanted, wish, curtain) and is_passable(corner, wish, curtain) {
    result.to == wanted
  }

  across = try_step(Move { to: from }, Spot { ..from, x: along(from.x, wish.x) }, wish, curtain)
  try_step(across, Spot { ..across.to, y: along(from.y, wish.y) }, wish, curtain)
}

spec fn is_passable(spot: Spot, wish: Wish, curtain: [Thickness]) -> Bool {
  curtain[spot.cell()] == 0 or wish.dares(curtain[spot.cell()])
}

fn along(from: Coordinate, stride: Stride) -> Coordinate { (from + stride).clamp(0, sea.last_tick) }

fn try_step(so_far: Move, to: Spot, wish: Wish, curtain: [Thickness]) -> Move {
  require curtain.size == sea.cell_count

  ahead = curtain[to.cell()]
  if ahead <= curtain[so_far.to.cell()] { return Move { ..so_far, to } }
  if wish.dares(ahead) { Move { to, is_crossing: true } } else { so_far }
}

// A net doesn't leak. Take a pen of any shape, with a fish in clear water inside it. If each cell
// that borders the pen has bubbles that the fish doesn't dare, then no stride takes it out.
pub proof fn closed_net_holds(from: Spot, wish: Wish, curtain: [Thickness], pen: [Bool]) {
  require curtain.size == sea.cell_count and pen.size == sea.cell_count
  require pen[from.cell()] and curtain[from.cell()] == 0
  require every inside: Spot {
    every outside: Spot {
      if pen[inside.cell()] and not pen[outside.cell()] and share_a_side(inside, outside) {
        curtain[outside.cell()] > 0 and not wish.dares(curtain[outside.cell()])
      }
    }
  }

  claim pen[swim(from, wish, curtain).to.cell()]
}

spec fn share_a_side(a: Spot, b: Spot) -> Bool {
  (a.column() - b.column()).abs() + (a.row() - b.row()).abs() == 1
}
