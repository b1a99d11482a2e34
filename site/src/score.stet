// The figures that the page shows. Those about fish are counted on the GPU, so they come a moment
// late.
import gpu
import ./bests
import ./hunt { Phase }
import ./report { Report }
import ./rules/breath
import ./rules/stock { Haul }
import ./school
import ./space
import ./trip { Leg, Trip }
import ./world { World }

pub var phase = Phase.cruising
pub var is_on_its_own = false
pub var may_choose = false
pub var current_trip: Trip? = none
pub var air: Int = breath.capacity
pub var in_sea: Int = school.full_size
pub var in_reach = 0
pub var escaping = 0
pub var last_catch: Int? = none
pub var is_whales_catch = false
pub var last_report: Report? = none

// Reads the figures off the world, once on each frame.
pub fn update(world: World) {
  @phase = world.hunt.phase
  @is_on_its_own = world.is_on_its_own
  @air = if @phase == :cruising { breath.capacity } else { world.hunt.net.breath.air }
  @may_choose = world.may_choose()
  record_trip(world.trip)

  // A report lasts until the next net or trip begins.
  if @phase is :blowing | :rising | :giving_up or world.trip?.breaths == 0 { @last_report = none }
  if show_counts.running { return }

  herring = world.school.stock
  show_counts(
    herring.fish.count(one => not one.is_caught),
    herring.count(:caught, space.spot_at(world.hunt.mouth)),
    herring.fish.count(one => one.is_escaping()),
  )
}

// While there's no GPU, the page shows the trip that will come back, and no other can begin.
pub fn update_without_world(to_come_back: Trip?) {
  @may_choose = false
  record_trip(to_come_back)
}

action show_counts(swimming: gpu.Value<u32>, within: gpu.Value<u32>, fleeing: gpu.Value<u32>) {
  skip if running

  @in_sea = await swimming.read()
  @in_reach = await within.read()
  @escaping = await fleeing.read()

  // Numbers that changed on every frame couldn't be read.
  await sleep(200ms)
}

// ## Recording
// What's recorded is both shown and counted toward the bests.

fn record_trip(latest: Trip?) {
  if latest is some(shown) { bests.count_trip(shown, @current_trip) }
  @current_trip = latest
}

// The whale's own lunge makes no report.
pub action record_lunge(haul: Haul, is_by_person: Bool, leg: Leg?) {
  queue if running

  counted = await Report.of(haul, leg)
  (@last_catch, @is_whales_catch) = (counted.caught, not is_by_person)
  if is_by_person { @last_report = counted }
  bests.count_lunge(counted.caught, is_by_person)
}
