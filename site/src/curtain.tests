// A line of bubbles along row 50, from column 40 to column 60, with a gap from 48 to 52.
fn curtain_after(steps: u16) -> Curtain {
  var line = Breath(), curtain = Curtain()
  for column in 40..=60 {
    if column < 48 or column > 52 { line.blow(vec2(F32(column) + 0.5, 50.5), vec2(1, 0)) }
  }

  for _ in 0..steps { line.age(1) }
  curtain.hang(line)
  curtain
}

fn thickness(curtain: Curtain, column: Int, row: Int) -> Thickness {
  curtain.thickness.items()[row * sea.side + column]
}

test "fish dread new bubbles before those have risen into a wall" {
  curtain = curtain_after(rise_steps - 1)
  expect curtain.thickness.items().all(cell => cell == 0)
  expect curtain.dread_at(vec2(44, 48)).away.y < 0 < curtain.dread_at(vec2(44, 53)).away.y
  expect curtain.dread_at(vec2(44, 59)) == Dread {}
}

test "the wall is three cells wide, with only a wisp across a gap" {
  curtain = curtain_after(rise_steps)
  expect [49, 50, 51].all(row => thickness(curtain, 44, row) >= 65)
  expect thickness(curtain, 44, 48) == 0 and thickness(curtain, 44, 52) == 0
  expect 0 < thickness(curtain, 50, 50) < 10
}

test "the wall thins as it ages" { expect 0 < thickness(curtain_after(600), 44, 50) < 20 }

test "nothing is left of a curtain once its bubbles have gone" {
  var curtain = curtain_after(rise_steps)
  curtain.hang(Breath())
  expect curtain.thickness.items().all(cell => cell == 0)
  expect curtain.dread_at(vec2(44, 50)) == Dread {}
}

// ## Bubbles that point any way

// These crowd the top right corner of the sea, where they overlap and some cells are missing.
data Puff { x: u8, y: u8, turn: u8 }
type Puffs = List<Puff> where it.size <= 4

fn Puff.at(self) -> Vec2 { vec2(sea.side - F32(@x) / 25, F32(@y) / 25) }
fn Puff.heading(self) -> Vec2 { shading.direction(F32(@turn) / 40) }

fn risen(puffs: [Puff]) -> List<Thickness> {
  var blown = Breath(), curtain = Curtain()
  for puff in puffs { blown.blow(puff.at(), puff.heading()) }
  blown.age(rise_steps)
  curtain.hang(blown)
  copy curtain.thickness.items()
}

test "a bubble's wall is thick at its middle, fades along its heading, and is nowhere else" (
  puff: Puff,
) {
  set_time_limit(2m)
  for cell, thick in risen([puff]) {
    offset = vec2(F32(cell % sea.side), F32(cell / sea.side)) + 0.5 - puff.at()
    (along, across) = (abs(offset.dot(puff.heading())), abs(offset.cross(puff.heading())))
    if across > 1.11 or along > 4 { expect thick == 0 }
    if across < 1.09 and along < 3.55 { expect thick > 0 }
    if across < 1.09 and along < 0.99 { expect thick >= 65 }
    if along > 3 { expect thick <= 6 }
  }
}

test "where bubbles overlap, the wall is as thick as the thickest" (puffs: Puffs) {
  set_time_limit(2m)
  apart = puffs.map(puff => risen([puff]))
  for cell, thick in risen(puffs) {
    expect thick == (apart.map(alone => alone[cell]).max() else 0)
  }
}
