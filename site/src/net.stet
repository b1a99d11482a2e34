// Turns the pointer's path into bubbles, and finds the middle of the net that they make.
import math { tau }
import shading { Vec2, clamp, mix, vec2 }
import ./curtain
import ./rules/breath { Breath, Bubble }
import ./space { step_seconds }

// Up to this speed, in units a second, bubbles are one unit apart. Any faster and they're spread
// more thinly, which saves air but makes a weaker curtain.
const steady_speed = 40

// A fish can't step over a line that has bubbles for half a cell on each side. So this is how far
// the line between two bubbles can stray from the middle of their fizz.
const most_swerve: F32 = curtain.half_width - 0.5

// A hand that trembles, or slips as it lets go, stays this close to its track.
const slip_reach = 2

// Guesses at the length of the last turn. The first is about once round the tightest useful net.
const guessing_lengths: [F32] = [30, 60, 120]

// `tip` trails the pointer, which smooths out the corners between its reports. `travelled` is how
// far the tip has come since the last bubble. `speed` is an average, so that a pointer which
// reports in jerks doesn't seem hasty.
pub type Net {
  pub readonly breath: Breath,
  pub readonly tip: Vec2,
  travelled: F32 = 0,
  speed: F32 = 0,
}

pub fn Net.new(start: Vec2) -> Net { Net { breath: Breath(), tip: start } }

pub fn Net.draw_toward(edit self, pointer: Vec2) {
  claim @breath.air <= old @breath.air

  // Drawing only adds bubbles.
  claim @breath.popped == old @breath.popped
  claim every k, was in old @breath.bubbles { identical(@breath.bubbles[k], was) }

  stride = (pointer - @tip) * 0.3
  heading = stride.normalize() else return
  @speed = mix(@speed, stride.length() / step_seconds, 0.15)
  spacing = clamp(@speed / steady_speed, 1, 6)
  @tip += stride
  @travelled = min(@travelled, spacing) + stride.length()
  while @travelled >= spacing and @breath.air > 0 {
    @travelled -= spacing
    @blow(@tip - heading * @travelled, heading)
  }
}

// A bubble's fizz trails along its heading. So if the whale has turned sharply since the last one,
// their fizz won't meet, and it takes another between them to keep the curtain whole.
fn Net.blow(edit self, at: Vec2, heading: Vec2) {
  if @breath.bubbles.last() is some(last) {
    half = (at - last.at) / 2
    if max(half.cross(last.heading).abs(), half.cross(heading).abs()) > most_swerve {
      @breath.blow(at - half, half.normalize_or_zero())
    }
  }

  @breath.blow(at, heading)
}

pub fn Net.age(edit self, steps: u8) { @breath.age(steps) }

// The middle of the spiral's last full turn, or of all of it if it hasn't made one.
pub fn Net.eye(self) -> Vec2 {
  track = @breath.bubbles
  var first_found: Vec2? = none
  for length in guessing_lengths {
    turn = last_turn(track, length)
    eye = middle_of(turn) else continue

    // A poor guess finds no turn, or only a slip's loop. Any real net has room in the middle.
    is_hollow = turn.all(bubble => (bubble.at - eye).length() > slip_reach)
    if turn.size < track.size and is_hollow { return eye }
    first_found = first_found else eye
  }

  first_found else @tip
}

// A turn is measured by its angle as it's seen from inside, where a slip of the hand hardly shows.
// It begins as a guess that's this long, and is improved by looking from its own middle.
fn last_turn(track: [Bubble], guessed_length: F32) -> [Bubble] {
  var turn = last_part(track, guessed_length, (from, to) => (to - from).length())
  for _ in 0..3 {
    inside = middle_of(turn) else break
    turn = last_part(track, tau, (from, to) => space.angle_between(from - inside, to - inside))
  }

  turn
}

// The fewest of the newest bubbles whose gaps' measures add up to `amount`, or else all.
fn last_part(track: [Bubble], amount: F32, measure: fn(Vec2, Vec2) -> F32) -> [Bubble] {
  var measured: F32 = 0
  for k in reverse 1..track.size {
    measured += measure(track[k - 1].at, track[k].at)
    if measured.abs() >= amount { return track[k - 1..] }
  }

  track
}

fn middle_of(track: [Bubble]) -> Vec2? {
  var sum = vec2(0, 0), length: F32 = 0
  for k in 1..track.size {
    gap = (track[k].at - track[k - 1].at).length()
    sum += track[k - 1].at.mix(track[k].at, 0.5) * gap
    length += gap
  }

  if length > 0 { sum / length } else { none }
}
