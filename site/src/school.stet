// All of the herring. At each step the GPU counts them, has each one choose a way to go, and then
// moves it as far as the rules allow.
import gpu
import shading { Vec2 }
import ./crowd { Crowd }
import ./fish { Motion, Senses }
import ./route
import ./rules/crossing { Neighbors, Thickness, Wish }
import ./rules/stock { Stock }
import ./space

pub const full_size = 30_000

// A fish has the same number in `stock`, `motions` and `wishes`.
pub type School {
  pub readonly stock: Stock,
  pub readonly motions: gpu.Buffer<Motion>,
  pub readonly crowd: Crowd,
  wishes: gpu.Buffer<Wish>,
}

pub fn School.new(size: u16, view: Vec2) -> School {
  places = List.filled_by(size, k => route.start(i32(k), view))
  motions = List.filled_by(size, k => {
    velocity = route.course(i32(k), places[k], 0, view)
    Motion { velocity, heading: velocity.normalize_or_zero() }
  })

  still = Wish { x: 0, y: 0, neighbors: Neighbors { crowding: 0, escaping: 0 }, timidity: 10 }
  School {
    stock: Stock(places.map(space.spot_at)),
    motions: gpu.Buffer.of(motions),
    crowd: Crowd(),
    wishes: gpu.Buffer.filled(size, still),
  }
}

pub fn School.step(edit self, curtain: gpu.Buffer<Thickness>, time: F32, view: Vec2) {
  @crowd.count(@stock.fish, @motions)
  @motions.each((k, edit motion) => {
    at = space.place_of(@stock.fish.items()[k].spot)
    course = route.course(i32(k), at, time, view)
    motion.steer(i32(k), Senses { course, patch: @crowd.patch(at), pull: @crowd.pull(at), time })
  })

  @wishes.each((k, edit wish) => {
    herring = @stock.fish.items()[k]
    if not herring.is_caught {
      wish = @motions.items()[k].wish(i32(k), @crowd.neighbors(herring))
    }
  })

  @stock.swim(@wishes, curtain)
}
