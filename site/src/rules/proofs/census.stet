// Why nine cells' totals are the number of fish that are near one: a cell's total is the count of
// the fish in that square, three squares make a strip, and three strips make the neighborhood.
part of census

// The first and the last of some columns, and of some rows.
spec data Area { left: Int, right: Int, top: Int, bottom: Int }

spec fn around(column: Int, row: Int, across: Int, down: Int) -> Area {
  Area { left: column - across, right: column + across, top: row - down, bottom: row + down }
}

spec fn Area.has(self, one: Herring) -> Bool {
  not one.is_caught and @left <= one.spot.column() <= @right and @top <= one.spot.row() <= @bottom
}

spec fn Area.fish(self, fish: [Herring]) -> Int { fish.count(one => @has(one)) }

spec fn Area.escaping(self, fish: [Herring]) -> Int {
  fish.count(one => @has(one) and one.is_escaping())
}

spec fn Area.holds(self, heads: Heads, fish: [Herring]) -> Bool {
  heads.fish == @fish(fish) and heads.escaping == @escaping(fish)
}

proof fn parts_add_up(fish: [Herring], whole: Area, a: Area, b: Area, c: Area) {
  require every one: Herring {
    Int(whole.has(one)) == Int(a.has(one)) + Int(b.has(one)) + Int(c.has(one))
  }

  claim whole.fish(fish) == a.fish(fish) + b.fish(fish) + c.fish(fish)
  claim whole.escaping(fish) == a.escaping(fish) + b.escaping(fish) + c.escaping(fish)

  if fish.size > 0 { parts_add_up(fish[..fish.size - 1], whole, a, b, c) }
}

proof fn one_is_counted(fish: [Herring], cells: [Heads], column: i32, row: i32) {
  require cells.size == sea.cell_count and are_counted(fish, cells)
  claim around(column, row, 0, 0).holds(one_cell(column, row, cells), fish)
}

proof fn three_are_counted(fish: [Herring], cells: [Heads], column: i32, row: i32) {
  require cells.size == sea.cell_count and are_counted(fish, cells) and fish.size <= 65_536
  require 0 <= column < sea.side
  claim around(column, row, 1, 0).holds(three_cells(column, row, cells), fish)

  one_is_counted(fish, cells, column - 1, row)
  one_is_counted(fish, cells, column, row)
  one_is_counted(fish, cells, column + 1, row)
  parts_add_up(
    fish,
    around(column, row, 1, 0),
    around(column - 1, row, 0, 0),
    around(column, row, 0, 0),
    around(column + 1, row, 0, 0),
  )
}

proof fn nine_are_counted(fish: [Herring], cells: [Heads], one: Herring) {
  require cells.size == sea.cell_count and are_counted(fish, cells) and fish.size <= 65_536

  spec column = one.spot.column()
  spec row = one.spot.row()
  spec heads = nine_cells(column, row, cells)
  claim heads.fish == fish.count(other => is_near(one, other))
  claim heads.escaping == fish.count(other => is_near(one, other) and other.is_escaping())

  three_are_counted(fish, cells, column, row - 1)
  three_are_counted(fish, cells, column, row)
  three_are_counted(fish, cells, column, row + 1)
  parts_add_up(
    fish,
    around(column, row, 1, 1),
    around(column, row - 1, 1, 0),
    around(column, row, 1, 0),
    around(column, row + 1, 1, 0),
  )
  prove around(column, row, 1, 1).holds(heads, fish)
}
