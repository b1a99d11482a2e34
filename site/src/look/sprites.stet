// Draws many small things at once. Unlike `draw_quads`, this needs no Buffer of them, and lets each
// one work out its colors once for all of its pixels.
import graphics { Blend, RenderPass }
import shading { Quad, Rgba, Vec2, vec2 }

// `place` gives a thing's quad and a record of floats, or none to leave it out. `color` gets that
// record, and a point that runs from (-1, -1) to (1, 1) across the quad.
pub inline fn draw<V: Plain>(
  edit pass: RenderPass,
  count: u16,
  blend: Blend,
  place: pure fn(i32) -> (Quad, V)?,
  color: pure fn(Vec2, V) -> Rgba,
) {
  camera = pass.camera
  pass.draw(
    :triangles,
    6 * Int(count),
    1,
    blend,
    (vertex, _) => {
      number = i32.wrap(vertex)
      (quad, value) = try place(number / 6)

      // The two triangles have the corners 0, 1, 2 and 1, 2, 3.
      corner = number % 3 + number % 6 / 3
      point = vec2(F32(corner % 2), F32(corner / 2)) * 2 - 1
      (camera.project(quad.center + quad.across * point.x + quad.down * point.y), (point, value))
    },
    (_, passed, _) => color(passed.0, passed.1),
  )
}

// A quad that's turned to face `heading`. `reach` is half of its length and half of its width.
pub fn facing(center: Vec2, heading: Vec2, reach: Vec2) -> Quad {
  Quad { center, across: heading * reach.x, down: heading.perpendicular() * reach.y }
}
