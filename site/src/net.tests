import shading { direction, mix }
import ./curtain { Curtain }
import ./hunt { Hunt }
import ./rules/sea

// Draws one turn in two seconds. A negative `way` is counterclockwise.
fn draw_turn(edit net: Net, center: Vec2, from: F32, to: F32, way: F32) {
  for k in 0..120 {
    progress = F32(k) / 120
    net.draw_toward(center + direction(progress * tau * way) * mix(from, to, progress))
  }
}

fn line_in(steps: u8) -> Net {
  var net = Net(vec2(20, 80))
  for k in 1..=steps { net.draw_toward(vec2(20 + 100 * F32(k) / F32(steps), 80)) }
  net
}

test "the eye is in the middle of the last turn, whichever way it goes" {
  way: F32 = each(1.0, -1.0)
  var net = Net(vec2(100, 80))
  draw_turn(edit net, vec2(80, 80), 20, 20, way)
  draw_turn(edit net, vec2(88, 80), 12, 9, way)
  draw_turn(edit net, vec2(88, 80), 9, 8, way)
  expect (net.eye() - vec2(88, 80)).length() < 0.5
}

test "a hand that slips a little as it lets go doesn't throw the eye off" {
  var net = Net(vec2(89, 80))
  for _ in 0..2 { draw_turn(edit net, vec2(80, 80), 9, 9, 1) }
  for _ in 0..10 { net.draw_toward(vec2(89, 80)) }

  // That's twelve pixels, back along the ring and just inside it.
  for _ in 0..10 { net.draw_toward(vec2(88.4, 78.6)) }
  expect (net.eye() - vec2(80, 80)).length() < 0.5
}

test "a pointer that's still uses no air, and the eye is under it" {
  var net = Net(vec2(30, 40))
  for _ in 0..60 { net.draw_toward(vec2(30, 40)) }
  expect net.breath.air == 420 and net.eye() == vec2(30, 40)
}

test "a steady line has a bubble for each unit, and a hasty one has far fewer" {
  expect line_in(200).breath.bubbles.size == 98
  expect line_in(40).breath.bubbles.size == 33
}

// ## The pen that a ring makes

// A circle is a shape with many corners.
table Shape | corners: F32 {
  triangle  | 3
  square    | 4
  circle    | 360
}

// The largest ring just fits in the window. The quickest takes a third of a second, and the slowest
// eight seconds. A slow page hears from the pointer at only every fourth step.
type Radius = u8 where 3 <= it <= 36
type Steps = u16 where 20 <= it <= 480
type StepsPerReport = u8 where 1 <= it <= 4

// `seed` chooses where the ring is among the cells, how it's tilted, and where it starts.
data Ring {
  shape: Shape,
  radius: Radius,
  steps: Steps,
  steps_per_report: StepsPerReport,
  is_clockwise: Bool,
  seed: u8,
}

fn Ring.center(self) -> Vec2 {
  space.middle + vec2(space.luck(@seed, 0), space.luck(@seed, 1))
}

fn Ring.point(self, turns: F32) -> Vec2 {
  sides = (space.luck(@seed, 2) + if @is_clockwise { turns } else { -turns }) * @shape.corners
  (side, tilt) = (tau / @shape.corners, space.luck(@seed, 3) * tau)
  (from, to) =
    (direction(sides.floor() * side + tilt), direction(sides.floor() * side + side + tilt))
  @center() + from.mix(to, sides - sides.floor()) * F32(@radius)
}

// Drags the pointer round just once, and holds it there for a second while the last bubbles rise.
fn Ring.draw(self) -> Curtain {
  var drawing = Hunt(), drawn = Curtain()
  drawing.obey(:press(@point(0)))
  for step in 1..=@steps + 60 {
    if step % @steps_per_report == 0 {
      drawing.obey(:move(@point(F32(min(step, @steps)) / F32(@steps))))
    }

    drawing.step()
  }

  drawn.hang(drawing.net.breath)
  drawn
}

// The cells that can be reached from `inside` through bubbles no thicker than `dared`, or none if
// those reach the edge of the sea. It's the pen that crossing.closed_net_holds asks for.
fn pen_around(inside: Vec2, drawn: Curtain, dared: Int) -> Set<Int>? {
  var pen = Set<Int>(), unvisited: List<Int> = [space.spot_at(inside).cell()]
  while unvisited.pop() is some(cell) {
    if drawn.thickness.items()[cell] > dared or pen.has(cell) { continue }
    if [cell % sea.side, cell / sea.side].any(it => it == 0 or it == sea.side - 1) { return none }
    _ = pen.add(cell)
    unvisited.extend([cell - 1, cell + 1, cell - sea.side, cell + sea.side])
  }

  pen
}

test "any ring that the pointer draws is a closed pen" (ring: Ring) {
  set_time_limit(2m)
  pen = pen_around(ring.center(), ring.draw(), 0)
  expect pen is not none

  // A tiny ring is all bubbles, but a larger one has room for fish.
  if ring.radius >= 16 {
    expect (pen?.size else 0) > Int(ring.radius) * ring.radius / 4
  }
}

test "a hasty ring has no hole where the whale swerved" {
  set_time_limit(2m)
  (shape, seed) = (each(Shape.all), u8(each(0..12)))
  ring = Ring {
    shape,
    radius: 30,
    steps: 24,
    steps_per_report: 4,
    is_clockwise: seed % 2 == 0,
    seed,
  }

  expect pen_around(ring.center(), ring.draw(), 0) is not none
}

test "a ring that's drawn at a steady pace is thick all the way round" {
  set_time_limit(2m)
  (radius, seed) = (u8(each(5, 9, 14)), u8(each(0..8)))
  steps = u16(radius) * 10
  ring = Ring {
    shape: :circle,
    radius,
    steps,
    steps_per_report: 1,
    is_clockwise: seed % 2 == 0,
    seed,
  }

  expect pen_around(ring.center(), ring.draw(), 64) is some(cells) and cells.size > 0
}

test "an arc isn't a pen" {
  var net = Net(vec2(100, 80)), drawn = Curtain()
  for k in 0..180 {
    net.draw_toward(space.middle + direction(F32(k) / 200 * tau) * 20)
  }

  net.age(60)
  drawn.hang(net.breath)
  expect pen_around(space.middle, drawn, 0) is none
}

// ## Where a lunge comes up

// A place that's up to two units, or sixteen pixels, from where the pointer meant to stop.
type Slip = (i8, i8)
type Slips = List<Slip> where it.size <= 5

// The pointer comes from anywhere, goes round a ring at least once, and slips about. It may then go
// on for part of another turn.
fn expect_eye_in_middle(
  from: (u8, u8),
  size: u8,
  more_turns: u8,
  is_clockwise: Bool,
  slips: [Slip],
  goes_on: u8?,
) {
  (radius, turns) = (5 + F32(size) / 16, 1.2 + F32(more_turns) / 256)
  way: F32 = if is_clockwise { 1 } else { -1 }
  var net = Net(vec2(20, 42) + vec2(F32(from.0), F32(from.1)) * vec2(120, 75) / 256)
  stop = go_round(edit net, radius, 0, turns * way)
  var slipped: F32 = 0
  for slip in slips {
    to = stop + space.limited(vec2(F32(slip.0), F32(slip.1)) / 64, 2)
    slipped += (to - net.tip).length()
    hold(edit net, to)
  }

  if goes_on is some(more) {
    slipped += (stop - net.tip).length()
    _ = go_round(edit net, radius, turns * way, (turns + F32(more) / 512) * way)
  }

  // A slip blows bubbles too, so it may count for its length and no more.
  expect (net.eye() - space.middle).length() < 0.4 + slipped / 5
}

test "the eye is in the middle of the last turn, however the hand has slipped" (
  from: (u8, u8),
  size: u8,
  more_turns: u8,
  is_clockwise: Bool,
  slips: Slips,
  goes_on: u8?,
) {
  set_time_limit(2m)
  expect_eye_in_middle(from, size, more_turns, is_clockwise, slips, goes_on)
}

test "a slip may pass inside a guess at the eye, loop round it, or crowd a small ring" {
  expect_eye_in_middle((39, 232), 47, 42, true, [(-112, 54), (96, -93), (-79, 5), (0, -12)], 109)
  expect_eye_in_middle((136, 83), 196, 225, false, [(114, -23), (-15, 125), (122, 0), (0, -95)], 41)
  expect_eye_in_middle((0, 0), 1, 33, true, [(-78, 0), (68, -102)], 117)
}

fn hold(edit net: Net, at: Vec2) {
  for _ in 0..20 { net.draw_toward(at) }
}

// Draws an arc round the middle of the sea, and returns its end. `from` and `to` are in turns.
fn go_round(edit net: Net, radius: F32, from: F32, to: F32) -> Vec2 {
  hold(edit net, space.middle + direction(from * tau) * radius)
  steps = ((to - from).abs() * tau * radius * 2).to_int_clamped(1, 9999)
  for k in 0..steps {
    net.draw_toward(space.middle + direction(mix(from, to, F32(k) / F32(steps)) * tau) * radius)
  }

  end = space.middle + direction(to * tau) * radius
  hold(edit net, end)
  end
}
