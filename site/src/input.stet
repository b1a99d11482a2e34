// Keeps what the pointer and the buttons have done until the world is ready for it, so that no
// quick tap is missed.
import shading { Vec2, clamp, vec2 }
import ./hunt { Gesture }
import ./logbook
import ./space
import ./trip { Trip }
import ./world { Mode }

pub type Order = gesture(Gesture) | choice(Mode)

var orders: List<Order> = []

// The pointer that's drawing. A second finger is ignored until this one lifts.
var holder: Int? = none

// Where the pointer was last seen.
var place = space.middle

// A new world is told only whether the pointer is down, and nothing of what it did before.
pub fn start_afresh() {
  @orders = if @holder is none { [] } else { [:gesture(:press(@place))] }
}

pub fn take_order() -> Order? {
  if @orders.is_empty() { none } else { @orders.remove(0) }
}

// A choice is saved at once, since the page or its GPU may be gone before the next frame.
pub fn choose(mode: Mode) {
  logbook.save(if mode == :new_trip { Trip() } else { none })
  @orders.push(:choice(mode))
}

// Whether there's a choice that the world has yet to hear of.
pub fn is_choosing() -> Bool { @orders.any(order => order is :choice(_)) }

pub fn press(event: PointerEvent) {
  if event.button != 0 or is_another(event) { return }
  (@holder, @place) = (event.id, place_of(event))
  @orders.push(:gesture(:press(@place)))
}

pub fn move(event: PointerEvent) {
  if is_another(event) { return }
  if @orders.last() is some(:gesture(:move(_))) { _ = @orders.pop() }
  @place = place_of(event)
  @orders.push(:gesture(:move(@place)))
}

pub fn end(event: PointerEvent, gesture: Gesture) {
  if @holder != event.id { return }
  @holder = none
  @orders.push(:gesture(gesture))
}

fn is_another(event: PointerEvent) -> Bool { @holder is some(id) and id != event.id }

// A drag can leave the window, but the whale stays inside it.
fn place_of(event: PointerEvent) -> Vec2 {
  size = vec2(F32(event.width), F32(event.height)).max(vec2(1, 1))
  camera = space.camera(size.x / size.y)
  share = (vec2(F32(event.x), F32(event.y)) / size).map(part => clamp(part, 0, 1))
  camera.top_left + share * camera.size
}
