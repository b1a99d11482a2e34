// The sea is a square of cells, each one unit across. The rules measure it in whole ticks, so that
// they come out the same on every GPU, and can be proved.

pub const side = 160
pub const cell_count = side * side
pub const ticks_per_unit = 1024
pub const last_tick = side * ticks_per_unit - 1

pub type Coordinate = i32 where 0 <= it <= last_tick

// Cells are numbered in rows from the top left.
pub type Cell = Int where 0 <= it < cell_count

// A place in the sea. There's no Spot outside it, so no fish can swim off the edge.
pub data Spot { x: Coordinate, y: Coordinate }

pub fn Spot.column(self) -> i32 { @x / ticks_per_unit }
pub fn Spot.row(self) -> i32 { @y / ticks_per_unit }

pub fn Spot.cell(self) -> Cell {
  // The other rules' claims speak of cells, so this pins down which cell a spot is in.
  claim result % side == @column() and 0 <= @x - @column() * 1024 < 1024
  claim result / side == @row() and 0 <= @y - @row() * 1024 < 1024

  @row() * side + @column()
}

// This is none past an edge.
pub fn cell_at(column: i32, row: i32) -> Cell? {
  if 0 <= column < side and 0 <= row < side { row * side + column } else { none }
}

expect Spot { x: 3 * 1024 - 1, y: 1024 }.cell() == 162
expect cell_at(2, 1) == 162 and cell_at(-1, 1) is none and cell_at(1, 160) is none
