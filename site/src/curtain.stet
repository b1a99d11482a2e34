// What the bubbles are to a fish: a wall that it may not dare to enter, and a dread that it feels
// from farther off. Both are worked out afresh at each step, from the breath's bubbles alone.
import gpu
import graphics { Grid }
import shading { Vec2, abs, noise, saturate, smoothstep, vec2 }
import ./rules/breath { Breath, Bubble }
import ./rules/crossing { Thickness }
import ./rules/sea
import ./space

// A bubble takes this many steps to rise to the fish, which gives them time to get out of its way.
pub const rise_steps = 36

// The wall reaches this far on each side of the whale's track.
pub const half_width: F32 = 1.1

const dread_reach = 6

// Each bubble marks a square of cells that's this many across.
const stamp = 2 * dread_reach + 1

// `level` runs from 0 to 1, and `away` points to where it's lower.
pub data Dread { level: F32 = 0, away: Vec2 = Vec2.zero() }
pub Dread is vector

// What a bubble does to a cell. The dread is in thousandths, since a GPU gathers whole numbers.
data Effect { thickness: i32 = 0, dread: i32 = 0 }

pub type Curtain {
  pub readonly thickness: gpu.Buffer<Thickness>,
  strongest: Grid<Effect>,
  dread: Grid<Dread>,
}

pub fn Curtain.new() -> Curtain {
  Curtain {
    thickness: gpu.Buffer.filled(sea.cell_count, 0),
    strongest: Grid.filled(sea.side, sea.side, Effect {}),
    dread: Grid.filled(sea.side, sea.side, Dread {}),
  }
}

pub fn Curtain.dread_at(self, at: Vec2) -> Dread {
  @dread.sample(at / sea.side, (a, b, t) => a + (b - a) * t)
}

pub fn Curtain.hang(edit self, from: Breath) {
  bubbles = gpu.Buffer.of(from.bubbles)
  @strongest.update((_, _, edit effect) => { effect = Effect {} })
  @strongest.cells.scatter(
    bubbles.size * stamp * stamp,
    (a, b) => a.stronger(b),
    k => {
      mark = try find_mark(bubbles.items(), i32(k))
      (mark.cell, Effect { thickness: mark.thickness(), dread: mark.dread() })
    },
  )

  @thickness.each((cell, edit thickness) => {
    thickness = @strongest.cells.items()[cell].thickness
  })

  @dread.update((x, y, edit dread) => {
    across = F32(@strongest.at(x -% 1, y).dread) - F32(@strongest.at(x +% 1, y).dread)
    down = F32(@strongest.at(x, y -% 1).dread) - F32(@strongest.at(x, y +% 1).dread)
    dread = Dread { level: F32(@strongest.at(x, y).dread), away: vec2(across, down) / 2 } / 1000
  })
}

fn Effect.stronger(self, other: Effect) -> Effect {
  Effect { thickness: max(@thickness, other.thickness), dread: max(@dread, other.dread) }
}

// How much air is still rising, from 0 to 1. No curtain is even, so each has its weak places.
pub fn vigor(bubble: Bubble) -> F32 {
  (0.65 + noise(bubble.at * 0.2) * 0.35) * smoothstep(breath.lifetime, 200, F32(bubble.age))
}

// One of the cells around a bubble. `offset` leads from the bubble to the cell's middle.
data Mark { bubble: Bubble, cell: sea.Cell, offset: Vec2 }

fn find_mark(bubbles: [Bubble], number: i32) -> Mark? {
  bubble = bubbles[number / (stamp * stamp)]
  spot = space.spot_at(bubble.at)
  column = spot.column() + number % stamp - dread_reach
  row = spot.row() + number / stamp % stamp - dread_reach
  offset = vec2(F32(column), F32(row)) + 0.5 - bubble.at
  Mark { bubble, cell: try sea.cell_at(column, row), offset }
}

// The fizz thins out along the whale's track. So a small gap still has a wisp across it, and the
// fish that get through count as escaping.
fn Mark.thickness(self) -> Thickness {
  if @bubble.age < rise_steps or abs(@offset.cross(@bubble.heading)) > half_width { return 0 }
  share = saturate((5 - abs(@offset.dot(@bubble.heading))) / 4).powi(4)
  i32((share * vigor(@bubble) * 100).to_int_clamped(0, 100))
}

fn Mark.dread(self) -> i32 {
  nearness = saturate(1 - @offset.length() / dread_reach)
  level = nearness * (0.5 + nearness * 0.5) * vigor(@bubble) * smoothstep(-4, 10, F32(@bubble.age))
  i32((level * 1000).to_int_clamped(0, 1000))
}
