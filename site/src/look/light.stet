// The light that everything is colored by, which makes the parts look like one place.
import shading { Rgb, Vec2, abs, black, exp, fract, noise, rgb, smoothstep, vec2 }

const day_seconds = 240

// `sun` is the direct light and `sky` the light from all around. `water` is the color of the deep,
// and `glow` is what plankton give off when they're stirred.
data Colors { sun: Rgb, sky: Rgb, water: Rgb, glow: Rgb = black }
Colors is vector

const day = Colors {
  sun: rgb(1.0, 0.97, 0.86),
  sky: rgb(0.26, 0.52, 0.68),
  water: rgb(0.006, 0.088, 0.115),
}

const sunset = Colors {
  sun: rgb(1.5, 0.62, 0.22),
  sky: rgb(0.1, 0.36, 0.82),
  water: rgb(0.008, 0.04, 0.085),
}

const night = Colors {
  sun: rgb(0.16, 0.22, 0.36),
  sky: rgb(0.05, 0.1, 0.24),
  water: rgb(0.003, 0.015, 0.046),
  glow: rgb(0.02, 0.75, 0.95),
}

const dawn = Colors {
  sun: rgb(1.0, 0.66, 0.66),
  sky: rgb(0.34, 0.38, 0.7),
  water: rgb(0.014, 0.052, 0.125),
}

// A day is split evenly among these, and each fades into the next.
const hours = [day, day, day, sunset, night, night, night, dawn, day]

// `pixel_size` is in units, and is the width over which a sharp edge should fade.
pub data Light {
  time: F32,
  sun: Rgb,
  sky: Rgb,
  water: Rgb,
  glow: Rgb,
  toward_sun: Vec2,
  pixel_size: F32,
}

pub fn Light.at(time: F32, pixel_size: F32) -> Light {
  clock = fract(time / day_seconds) * F32(hours.size - 1)
  hour = clock.to_int_clamped(0, hours.size - 2)
  Colors { sun, sky, water, glow } =
    hours[hour] + (hours[hour + 1] - hours[hour]) * smoothstep(0, 1, clock - F32(hour))
  Light { time, sun, sky, water, glow, toward_sun: vec2(-0.8, -0.6), pixel_size }
}

pub fn Light.total(self) -> Rgb { @sun + @sky }

// The light on water that's being churned.
pub fn Light.stirred(self) -> Rgb { @total() + @glow }

// How a color looks from above when it's `depth` units down. Water takes away red first.
pub fn Light.through_water(self, color: Rgb, depth: F32) -> Rgb {
  kept = (rgb(-0.26, -0.125, -0.115) * depth).map(exp)
  color * kept + @water * (0.55 * (1 - kept.g))
}

// The web of bright lines that waves focus on whatever is just below them, from 0 to 1.
pub fn Light.caustics(self, at: Vec2) -> F32 {
  drift = vec2(@time * 0.33, @time * 0.21)
  (1 - abs(noise(at * 0.55 + drift) - noise(at.rotate(vec2(0.4, 0.5)) - drift))).powi(12)
}

// Deepens the shadows, and lets bright colors fade gently to white. Whatever goes on the screen
// passes through this.
pub fn film(color: Rgb) -> Rgb {
  color.map(amount => (1 - exp(-1.7 * max(amount, 0.0001))).pow(1.25))
}
