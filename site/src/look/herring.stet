// Draws the school. A herring's back is dark, and its flanks flash silver when it leans.
import graphics { RenderPass }
import shading {
  Quad, Rgb, Rgba, Vec2, abs, direction, mix, noise, rgb, saturate, sin, smoothstep, vec2,
}
import ../fish { Motion }
import ../rules/stock { Herring }
import ../school { School }
import ../space { luck }
import ./light { Light }
import ./sprites

// Half of a fish's quad is this wide, for each unit of its length.
const girth: F32 = 0.42

// What a pixel needs to know of its fish. `blur` is a pixel's width, where the fish is 2 long.
data Skin { back: Rgb, flank: Rgb, beat: F32, blur: F32 }

// Drawing the fish in steps of this prime mixes newcomers, whose numbers are close, into all
// depths.
const shuffle = 7919

// `mouth` is where any that have just been caught are going.
pub fn draw(edit pass: RenderPass, school: School, mouth: Vec2, light: Light) {
  count = u16(school.motions.size)
  sprites.draw(
    edit pass,
    count,
    :alpha,
    k => {
      fish = k * shuffle % count
      (herring, motion) = (school.stock.fish.items()[fish], school.motions.items()[fish])

      // The first to be drawn are the deepest. A packed ball is far deeper than a school, so fewer
      // of its fish are in the light, and those stand out against the rest.
      packing = smoothstep(50, 110, school.crowd.patch(space.place_of(herring.spot)).density)
      rank = F32(k) / F32(count)
      height = mix(rank.powi(7), rank.powi(70), packing)
      reach = mix(0.4, 0.66 + packing * 0.2, height) * (0.85 + luck(fish, 7) * 0.3)
      quad = try place(herring, motion, reach, mouth)
      (back, flank) = colors(fish, herring, motion, height, packing, light)
      beat = light.time * (11 + luck(fish, 8) * 6)
      (quad, Skin { back, flank, beat, blur: light.pixel_size / reach })
    },
    (point, skin) => skin.color_at(point),
  )
}

// A fish that's caught swirls down the throat, and shrinks to nothing.
fn place(herring: Herring, motion: Motion, reach: F32, mouth: Vec2) -> Quad? {
  sunk = (motion.swallowed / 1.9).powi(2)
  if sunk >= 1 { return none }
  swirl = direction(sunk * reach * 9)
  at = mouth + (space.place_of(herring.spot) - mouth).rotate(swirl) * (1 - sunk)
  sprites.facing(at, motion.heading.rotate(swirl), vec2(1, girth) * (reach * (1 - sunk * sunk)))
}

// How much of its silver a fish shows. Neighbors turn together, so their flanks catch the sun
// together, and flashes cross the school. In a packed ball they jostle, and each flashes by itself.
fn glint(fish: i32, at: Vec2, motion: Motion, packing: F32, light: Light) -> F32 {
  lean = motion.roll * 2.5 + motion.heading.cross(light.toward_sun) * 0.5
  shimmer = smoothstep(0.5, 0.9, noise(at * 0.13 + vec2(light.time * 0.5, 0)))
  twinkle = saturate(sin(light.time * (0.4 + luck(fish, 9)) + luck(fish, 10) * 99)).powi(400)
  together = smoothstep(0.2, 1.4, max(lean, -0.6 * lean)) + shimmer * 0.35
  jostle = saturate(sin(light.time * (2 + luck(fish, 9) * 4) + luck(fish, 10) * 99)).powi(3)
  mix(together, together * 0.4 + jostle * 0.9, packing) + twinkle
}

// The colors of the back and the flanks. Deep fish are in the others' shade, and one that's fleeing
// or caught is all silver.
fn colors(
  fish: i32,
  herring: Herring,
  motion: Motion,
  height: F32,
  packing: F32,
  light: Light,
) -> (Rgb, Rgb) {
  at = space.place_of(herring.spot)
  terror =
    smoothstep(0, 40, F32(herring.escape_left)) + min(motion.swallowed * 3, luck(fish, 12) * 0.6)
  flash = min(glint(fish, at, motion, packing, light) + terror, 1)
  shine = (light.sky + light.sun * (0.45 + light.caustics(at) * 0.7))
    * (0.07 + height + terror * luck(fish, 12) * 0.13)
  back = rgb(0.01, 0.06, 0.16).mix(rgb(1, 1.2, 1.3), flash * flash)
  flank = rgb(0.3, 0.56, 0.74).mix(rgb(1.9, 2.1, 2.1), flash)
  depth = mix(4, 0.4, height)

  // At night, a fast fish lights up the plankton around it.
  glow = light.glow
    * (smoothstep(3, 14, motion.velocity.length()) * luck(fish, 13).powi(3) + flash * height * 0.4)
  (
    light.through_water(back * shine, depth) + glow * 0.3,
    light.through_water(flank * shine, depth) + glow,
  )
}

fn Skin.color_at(self, point: Vec2) -> Rgba {
  along = point.x
  across = abs(point.y * girth + sin(@beat + along * 2.6) * (1 - along).powi(2) * 0.04)
  body = 0.18 * (1 - ((along - 0.14) / 0.84).powi(2))
  tail = (-0.6 - along) * 0.5
  cover = saturate((max(body, tail) - across) / @blur + 0.5)
  @back.mix(@flank, smoothstep(0.1 - @blur, 0.12 + @blur, across)).with_alpha(cover)
}
