// The light that everything is colored by, which makes the parts look like one place.
import shading { Rgb, Vec2, abs, exp, noise, rgb, vec2 }

// `sun` is the direct light and `sky` the light from all around. `water` is the color of the deep.
// `pixel_size` is in units, and is the width over which a sharp edge should fade.
pub data Light { time: F32, sun: Rgb, sky: Rgb, water: Rgb, toward_sun: Vec2, pixel_size: F32 }

pub fn Light.at(time: F32, pixel_size: F32) -> Light {
  Light {
    time,
    pixel_size,
    sun: rgb(1.0, 0.97, 0.86),
    sky: rgb(0.26, 0.52, 0.68),
    water: rgb(0.006, 0.088, 0.115),
    toward_sun: vec2(-0.8, -0.6),
  }
}

pub fn Light.total(self) -> Rgb { @sun + @sky }

// How a color looks from above when it's `depth` units down. Water takes away red first.
pub fn Light.through_water(self, color: Rgb, depth: F32) -> Rgb {
  kept = (rgb(-0.26, -0.125, -0.115) * depth).map(exp)
  color * kept + @water * (0.55 * (1 - kept.g))
}

// The web of bright lines that waves focus on whatever is just below them, from 0 to 1.
pub fn Light.caustics(self, at: Vec2) -> F32 {
  drift = vec2(@time * 0.33, @time * 0.21)
  (1 - abs(noise(at * 0.55 + drift) - noise(at.rotate(vec2(0.4, 0.5)) - drift))).powi(12)
}

// Deepens the shadows, and lets bright colors fade gently to white. Whatever goes on the screen
// passes through this.
pub fn film(color: Rgb) -> Rgb {
  color.map(amount => (1 - exp(-1.7 * max(amount, 0.0001))).pow(1.25))
}
