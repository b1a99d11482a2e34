// All of the herring. At each step the GPU counts them, has each one choose a way to go, and then
// moves it as far as the rules allow.
import gpu
import shading { Vec2 }
import ./crowd { Crowd }
import ./curtain { Curtain }
import ./fish { Motion, Senses }
import ./route
import ./rules/crossing { Neighbors, Wish }
import ./rules/stock { Stock }
import ./space
import ./whale { Whale }

pub const full_size = 30_000

// The sea is full again about fifteen seconds after a catch.
const newcomers_per_step = 40

// A fish has the same number in `stock`, `motions` and `wishes`. The numbers take turns to be given
// to newcomers, and `next_turn` is the first of those that are next.
pub type School {
  pub readonly stock: Stock,
  pub readonly motions: gpu.Buffer<Motion>,
  pub readonly crowd: Crowd,
  wishes: gpu.Buffer<Wish>,
  next_turn: u32 = 0,
}

pub fn School.new(size: u16, view: Vec2) -> School {
  places = List.filled_by(size, k => route.start(i32(k), view))
  motions = List.filled_by(size, k => {
    velocity = route.course(i32(k), places[k], 0, view)
    Motion { velocity, heading: velocity.normalize_or_zero() }
  })

  still = Wish { x: 0, y: 0, neighbors: Neighbors { crowding: 0, escaping: 0 }, timidity: 10 }
  School {
    stock: Stock(places.map(space.spot_at)),
    motions: gpu.Buffer.of(motions),
    crowd: Crowd(),
    wishes: gpu.Buffer.filled(size, still),
  }
}

pub fn School.step(edit self, curtain: Curtain, whale: Whale, time: F32, view: Vec2) {
  @crowd.count(@stock.fish, @motions)
  @motions.each((k, edit motion) => {
    herring = @stock.fish.items()[k]
    at = space.place_of(herring.spot)
    senses = Senses {
      course: route.course(i32(k), at, time, view),
      patch: @crowd.patch(at),
      sight: @crowd.sight(at),
      dread: curtain.dread_at(at),
      shove: whale.shove(at),
      time,
    }

    motion.steer(i32(k), herring, senses)
  })

  @wishes.each((k, edit wish) => {
    herring = @stock.fish.items()[k]
    if not herring.is_caught {
      wish = @motions.items()[k].wish(i32(k), @crowd.neighbors(herring))
    }
  })

  @stock.swim(@wishes, curtain.thickness)
}

pub fn School.lunge(edit self, mouth: Vec2) -> gpu.Value<u32> { @stock.lunge(space.spot_at(mouth)) }

pub fn School.welcome(edit self, entrance: Vec2) {
  end = @next_turn + newcomers_per_step
  @stock.welcome(@next_turn, end, space.spot_at(entrance))
  @next_turn = if end < @motions.size { end } else { 0 }
}
