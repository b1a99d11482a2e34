// The fish is at the bottom right corner of the cell in column 4 and row 4.
const start = Spot { x: 5 * 1024 - 1, y: 5 * 1024 - 1 }

fn curtain_in(cells: [(i32, i32)], thickness: Thickness) -> List<Thickness> {
  var curtain: List<Thickness> = List.filled(sea.cell_count, 0)
  for (column, row) in cells { curtain[row * sea.side + column] = thickness }
  curtain
}

fn southeast(crowding: u16, escaping: u16 = 0, timidity: Timidity = 10) -> Wish {
  Wish { x: 100, y: 100, neighbors: Neighbors { crowding, escaping }, timidity }
}

test "a tie goes to fear, and the fish slides along the curtain" {
  curtain = curtain_in([(5, 4), (5, 5)], 50)
  expect swim(start, southeast(500), curtain) == Move { to: Spot { ..start, y: start.y + 100 } }
  expect swim(start, southeast(501), curtain)
    == Move { to: Spot { x: start.x + 100, y: start.y + 100 }, is_crossing: true }
}

test "one escaping neighbor can tip the balance, unless the fish is timid" {
  curtain = curtain_in([(5, 4), (5, 5)], 50)
  expect not swim(start, southeast(480), curtain).is_crossing
  expect swim(start, southeast(480, escaping: 1), curtain).is_crossing
  expect not swim(start, southeast(480, escaping: 1, timidity: 11), curtain).is_crossing
}

test "a fish can't slip between two cells of bubbles that meet at a corner" {
  expect swim(start, southeast(0), curtain_in([(5, 4), (4, 5)], 1)) == Move { to: start }
}

test "a fish that the bubbles rose around is free to leave them" {
  expect swim(start, southeast(0), curtain_in([(4, 4)], 100))
    == Move { to: Spot { x: start.x + 100, y: start.y + 100 } }
}

test "a fish stops at the edge of the sea" {
  corner = Spot { x: sea.last_tick, y: sea.last_tick }
  expect swim(corner, southeast(9000), curtain_in([], 0)) == Move { to: corner }
}
