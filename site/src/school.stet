// All of the herring. At each step the GPU counts them, has each one choose a way to go, and then
// moves it as far as the rules allow.
import gpu
import shading { Vec2 }
import ./crowd { Crowd }
import ./curtain { Curtain }
import ./fish { Motion, Senses }
import ./route { Plan, Shape }
import ./rules/census { Census }
import ./rules/crossing { Neighbors, Thickness, Timidity, Wish }
import ./rules/sea
import ./rules/stock { Haul, Herring, Stock }
import ./space
import ./whale { Whale }

pub const full_size = 30_000

// The sea is full again about fifteen seconds after a catch.
const newcomers_per_step = 40

// While the herring are gathering for a hunt, it takes two.
const hurried_newcomers_per_step = 240

// A fish has the same number in `stock`, `motions`, `timidities` and `wishes`. The numbers take
// turns to be given to newcomers, and `next_turn` is the first of those that are next.
pub type School {
  pub readonly stock: Stock,
  pub readonly motions: gpu.Buffer<Motion>,
  pub readonly crowd: Crowd,
  pub readonly timidities: gpu.Buffer<Timidity>,
  pub readonly wishes: gpu.Buffer<Wish>,
  census: Census,
  next_turn: u32 = 0,
}
  claim @motions.size == @timidities.size == @wishes.size == @stock.fish.size
  // A fish is always as timid as it began.
  claim every method { @timidities.items() == old @timidities.items() }

pub fn School.new(size: u16, view: Vec2) -> School {
  places = List.filled_by(size, k => route.start(i32(k), view))
  motions = List.filled_by(size, k => {
    velocity = route.course(i32(k), places[k], Plan {}, 0, view)
    Motion { velocity, heading: velocity.normalize_or_zero() }
  })

  still = Wish { x: 0, y: 0, neighbors: Neighbors { crowding: 0, escaping: 0 }, timidity: 10 }
  School {
    stock: Stock(places.map(space.spot_at)),
    motions: gpu.Buffer.of(motions),
    crowd: Crowd(),
    timidities: gpu.Buffer.of(List.filled_by(size, k => fish.timidity(i32(k)))),
    wishes: gpu.Buffer.filled(size, still),
    census: Census(),
  }
}

// Whichever way a fish wishes to go, it weighs its own neighbors and its own timidity against this
// curtain, and the rule decides where it gets to.
pub spec fn School.has_swum(self, from: [Herring], curtain: [Thickness]) -> Bool {
  curtain.size == sea.cell_count
    and @stock.fish.size == from.size
    and are_informed(@wishes.items(), from, @timidities.items())
    and every k, before in from {
      @stock.fish.items()[k] == before.after_swimming(@wishes.items()[k], curtain)
    }
}

pub spec fn are_informed(wishes: [Wish], fish: [Herring], timidities: [Timidity]) -> Bool {
  wishes.size == fish.size == timidities.size and every k, wish in wishes {
    fish[k].is_caught
      or (wish.timidity == timidities[k] and census.are_neighbors_of(wish.neighbors, fish, k))
  }
}

pub fn School.step(
  edit self,
  curtain: Curtain,
  whale: Whale,
  time: F32,
  view: Vec2,
  plan: Plan = Plan {},
) {
  claim @has_swum(old @stock.fish.items(), curtain.thickness.items())
  claim stock.count_in_sea(@stock.fish.items()) == stock.count_in_sea(old @stock.fish.items())

  @crowd.count(@stock.fish, @motions)
  @motions.each_with(edit @wishes, (k, edit motion, edit wish) => {
    herring = @stock.fish.items()[k]
    at = space.place_of(herring.spot)
    senses = Senses {
      course: route.course(i32(k), at, plan, time, view),
      patch: @crowd.patch(at),
      sight: @crowd.sight(at),
      dread: curtain.dread_at(at),
      shove: whale.shove(at),
      time,
    }

    motion.steer(i32(k), herring, senses)
    (wish.x, wish.y) = motion.strides()
  })

  @census.count(@stock.fish)
  inform(edit @wishes, @stock.fish, @census, @timidities)
  @stock.swim(@wishes, curtain.thickness)
}

// Tells each fish what it has to weigh. This is apart from steering, since a proof can't rely on a
// shader that has floats.
fn inform(
  edit wishes: gpu.Buffer<Wish>,
  herring: gpu.Buffer<Herring>,
  counted: Census,
  timidities: gpu.Buffer<Timidity>,
) {
  require wishes.size == herring.size == timidities.size
  claim wishes.size == old wishes.size
  claim if counted.is_of(herring.items()) {
    are_informed(wishes.items(), herring.items(), timidities.items())
  }

  wishes.each((k, edit wish) => {
    wish.neighbors = counted.neighbors(herring.items()[k])
    wish.timidity = timidities.items()[k]
  })

  prove every k, one in herring.items() {
    if counted.is_of(herring.items()) and not one.is_caught {
      census.are_neighbors_of(wishes.items()[k].neighbors, herring.items(), k)
    }
  } by {
    if counted.is_of(herring.items()) and not one.is_caught {
      census.neighbors_are_exact(counted, herring.items(), k)
    }
  }
}

// Whether the fish of a full sea have swum into a shape. This waits for the GPU.
pub fn School.has_formed(self, shape: Shape, time: F32, view: Vec2) -> Bool {
  standings = gpu.Buffer.filled_by(@stock.fish.size, k => {
    at = space.place_of(@stock.fish.items()[k].spot)
    route.standing(i32(k), at, @crowd.patch(at).density, shape, time, view)
  })

  astray = standings.count(standing => standing == :astray)
  crushed = standings.count(standing => standing == :crushed)
  outlying = standings.count(standing => standing == :outlying)
  route.is_formed(shape, await astray.read(), await crushed.read(), await outlying.read())
}

pub fn School.forget_crossings(edit self) { @stock.forget_crossings() }

pub fn School.lunge(edit self, mouth: Vec2) -> Haul { @stock.lunge(space.spot_at(mouth)) }

pub fn School.welcome(edit self, entrance: Vec2, plan: Plan) {
  end = @next_turn + if plan.is_gathering { hurried_newcomers_per_step } else { newcomers_per_step }
  @stock.welcome(@next_turn, end, space.spot_at(entrance))
  @next_turn = if end < @motions.size { end } else { 0 }
}
