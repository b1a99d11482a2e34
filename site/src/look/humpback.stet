// Draws the whale, as layers that are cut out of one quad. Each layer is shaped in the whale's own
// units, where the middle of the mouth is (0, 0), the snout is at x = 5 and the tail at x = -26.
import graphics { RenderPass }
import shading {
  Rgb, Rgba, Vec2, abs, cos, direction, floor, mix, noise, rgb, saturate, sin, smoothstep, sqrt,
  transparent, vec2,
}
import ../space { mouth_radius }
import ../whale { Whale }
import ./light { Light }
import ./sprites

const slate = rgb(0.014, 0.024, 0.036)
const ivory = rgb(0.72, 0.76, 0.72)
const pink = rgb(0.62, 0.17, 0.17)
const baleen = rgb(0.3, 0.22, 0.13)

// The whale is drawn whole beneath the fish, and then again over them where it's out of the water.
pub type Part = whole | emerged

// A point on the whale, and what's needed to paint it. `sun` is in the whale's own directions.
data Brush { at: Vec2, blur: F32, sun: Vec2, gape: F32, stroke: F32 }

pub fn draw(edit pass: RenderPass, whale: Whale, part: Part, light: Light) {
  is_whole = part == :whole
  if not is_whole and whale.depth > 0.6 { return }
  quad = sprites.facing(whale.at - whale.heading * 9, whale.heading, vec2(19, 19))
  sprites.draw(
    edit pass,
    1,
    :alpha,
    _ => (quad, whale.depth),
    (point, _) => color_at(point * 19 - vec2(9, 0), whale, is_whole, light),
  )
}

fn color_at(point: Vec2, whale: Whale, is_whole: Bool, light: Light) -> Rgba {
  // The body looks shorter as it tips down behind the head.
  level = straightened(point, whale.bend)
  at = vec2(level.x + min(level.x + 7, 0) * whale.pitch * 0.35, level.y)
  depth = whale.depth + max(-6 - at.x, 0) * (0.07 + whale.pitch * 0.3) + at.y * at.y * 0.018
  sun = vec2(light.toward_sun.dot(whale.heading), whale.heading.cross(light.toward_sun))
  blur = light.pixel_size + max(depth, 0) * 0.028
  brush = Brush { at, blur, sun, gape: whale.gape, stroke: whale.stroke }

  var paint = transparent
  brush.flukes(edit paint)
  brush.flippers(edit paint)
  brush.body(edit paint)
  brush.lower_jaw(edit paint, is_whole)
  brush.upper_jaw(edit paint)

  dapple = light.caustics(whale.at + point.rotate(whale.heading)) * saturate(depth)
  lit = paint.rgb() / max(paint.a, 0.001)
    * (light.total() + light.glow * 0.3 + light.sun * dapple * 1.2)
  shown = if is_whole { 1 } else { smoothstep(0.6, -0.2, depth) }
  light.through_water(lit, max(depth, 0)).with_alpha(paint.a * shown)
}

// Where a point on the curved whale would be if its spine were straight.
fn straightened(point: Vec2, bend: F32) -> Vec2 {
  if abs(bend) < 0.0002 { return point }
  from_center = vec2(1 - point.y * bend, point.x * bend)
  vec2(space.angle_between(vec2(1, 0), from_center), 1 - from_center.length()) / bend
}

// `inside` is how far the point is within a shape's edge.
fn Brush.cover(self, inside: F32) -> F32 { smoothstep(-@blur, @blur, inside) }

// Shades a rounded back. `across` runs from -1 to 1 between its sides.
fn Brush.rounded(self, color: Rgb, across: F32) -> Rgb {
  facing = saturate(across * @sun.y * 0.55 + sqrt(saturate(1 - across * across)) * 0.83)
  color * (0.35 + facing * 1.1) + rgb(0.6, 0.8, 1) * (facing.powi(14) * 0.06)
}

fn Brush.hide(self) -> Rgb {
  scars = smoothstep(0.8, 0.95, noise(@at * vec2(0.7, 4) + 30))
  slate * (0.7 + noise(@at * vec2(0.5, 1.1)) * 0.6 + scars * 1.3)
}

fn Brush.flukes(self, edit paint: Rgba) {
  span = abs(@at.y) / 5
  along = (@at.x + 21.2) / (0.88 + cos(@stroke) * 0.12)
  front = -span * 1.3 - span.powi(3) * 2.7
  back = -2.7 - smoothstep(0, 0.2, span) * 0.6 - span.powi(4) * 0.7 + sin(span * 44) * 0.06
  inside = min(min(front - along, along - back), 5 - abs(@at.y))
  pale = smoothstep(0.9, 0, along - back + noise(@at * 1.5) * 0.5) * (0.15 + span * 0.5)
  paint =
    paint.mix((@hide() * (1.2 + sin(@stroke) * 0.4)).mix(ivory, pale).opaque(), @cover(inside))
}

// A humpback's flippers are white, a third of its length, and knobbly along the front.
fn Brush.flippers(self, edit paint: Rgba) {
  sweep = 2.1 + sin(@stroke * 0.5 + saturate(@at.y)) * 0.14 - @gape * 0.3
  from_root = (vec2(@at.x, abs(@at.y)) - vec2(-5.6 - @gape * 1.5, 2.2)).rotate(direction(-sweep))
  out = saturate(from_root.x / 10.5)
  across = from_root.y - out * out * 2.2
  knobs = abs(sin(out * 26)) * 0.2 * saturate(-across * 2)
  half_width = sqrt(1 - out) * (0.85 + sin(out * 3.1) * 0.6) + knobs
  inside = min(half_width - abs(across), min(from_root.x, 10.5 - from_root.x))
  pale = smoothstep(0.3, 0.62, out + noise(from_root * 1.3) * 0.3 + across * 0.12)
  paint = paint.mix(slate.mix(ivory * (0.75 - across * 0.12), pale).opaque(), @cover(inside))
}

fn Brush.body(self, edit paint: Rgba) {
  taper = mix(0.5, 3.4 + @gape * 1.2, smoothstep(-23.5, -6.5, @at.x))
  half_width = taper * sqrt(saturate(1 - saturate((@at.x + 6) / 11.2).powi(3)))
  inside = min(half_width - abs(@at.y), min(@at.x + 23.3, 5.2 - @at.x))
  dorsal_fin = smoothstep(1, 0.4, ((@at + vec2(14, 0)) / vec2(1.5, 0.3)).length())
  color = @rounded(@hide() * (1 + dorsal_fin * 2.5), @at.y / max(half_width, 0.1))
  paint = paint.mix(color.opaque(), @cover(inside))
}

// The throat's pleats balloon out around the lip. When the mouth is wide open, the inside of the
// lip is the very circle that catches fish. Only the whole whale has a floor there, so that the
// catch can be seen.
fn Brush.lower_jaw(self, edit paint: Rgba, has_floor: Bool) {
  open = smoothstep(0, 0.8, @gape)
  size = vec2(4.3, 1.8).mix(vec2(mouth_radius, mouth_radius), open)
  outside = ((@at / size).length() - 1) * size.y
  bulge = 0.6 + open * smoothstep(9, 0, abs(@at.x + 3)) * 2.1
  around = outside / bulge
  pleats =
    slate.mix(ivory * 0.3, smoothstep(0, 0.9, sin(around * 24)) * smoothstep(0.25, 0.6, around))
  sides = smoothstep(3, 4.6, abs(@at.y) + max(@at.x + 3, 0))
  paint = paint.mix(pleats.opaque(), @cover(bulge - outside) * open * sides)

  chin = 0.7 + open * smoothstep(4.5, -1, abs(@at.y)) * saturate(@at.x) * 1.5
  barnacles = smoothstep(0.6, 0.8, noise(@at * 4)) * smoothstep(0.6, 1.6, outside)
  lip = @rounded(@hide().mix(ivory * 0.6, barnacles), outside / chin * 1.6 - 0.8)
  paint = paint.mix(lip.opaque(), @cover(chin - outside) * saturate(@gape * 8) * sides)

  from_gullet = (@at + vec2(1.5, 0)).length()
  tongue = pink * (0.02 + smoothstep(1, 8, from_gullet) * (0.25 + noise(@at * vec2(0.4, 2)) * 0.2))
  floor_color = if has_floor { tongue.opaque() } else { transparent }
  paint = paint.mix(floor_color, @cover(-outside) * saturate(@gape * 8))
}

// The narrow upper jaw tips back as it opens, and shows a pink palate between racks of baleen.
fn Brush.upper_jaw(self, edit paint: Rgba) {
  tip = mix(4.9, 0.2, @gape)
  along = saturate((@at.x + 7) / (tip + 7))
  half_width = (2.7 + @gape * (1.3 - along * 2)) * sqrt(1 - along.powi(3))
  inside = min(half_width - abs(@at.y), tip - @at.x)
  joined = smoothstep(-7.5, -5.5, @at.x)

  combed = baleen * (0.65 + sin(@at.x * 15 - abs(@at.y) * 9) * 0.35)
  fringe = 0.1 + smoothstep(0, 0.4, @gape) * 0.5
  paint = paint.mix(
    (combed * saturate(@gape * 4)).opaque(),
    @cover(inside + fringe) * smoothstep(-6, -4, @at.x),
  )

  top = @rounded(@hide() * @knobs(), @at.y / max(half_width + 0.6, 0.1))
  palate = (combed * 0.5).mix(pink, smoothstep(0.75, 0.5, abs(@at.y) + along * 0.3))
  underside = smoothstep(0, 0.12, along - 1.1 + @gape * 0.7)
  paint = paint.mix(top.mix(palate, underside).opaque(), @cover(inside) * joined)
}

// The head has rows of pale knobs, and two dark blowholes behind them.
fn Brush.knobs(self) -> F32 {
  row = vec2(@at.x * 0.8, @at.y / (1.3 - saturate(@at.x / 5) * 0.6) + 0.5)
  knob =
    smoothstep(0.22, 0.08, (row - row.map(floor) - 0.5).length()) * smoothstep(-2.6, -2.4, @at.x)
  blowhole = smoothstep(1.2, 0.7, (vec2(@at.x + 3.8, abs(@at.y) - 0.3) / vec2(0.6, 0.17)).length())
  (1 + knob * 4) * (1 - blowhole)
}
