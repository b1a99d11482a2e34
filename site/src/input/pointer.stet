// Knows which pointer is down on the sea, and turns what it does into gestures.
import browser
import shading { Vec2, clamp, vec2 }
import ../hunt { Gesture }
import ../space
import ./orders

// `kind` is the browser's word for a mouse, a pen or a finger.
data Pointer { id: Int, kind: Text }

// The pointer that's drawing. A second finger is ignored until this one lifts.
var holder: Pointer? = none

// Where the pointer was last seen.
var place = space.middle

pub fn may_press(event: PointerEvent) -> Bool { event.button == 0 and not is_another(event) }

pub fn press(event: PointerEvent) {
  await_release.stop()
  kind = if event.touch { "touch" } else if event.pen { "pen" } else { "mouse" }
  (@holder, @place) = (Pointer { id: event.id, kind }, place_of(event))
  orders.add(:gesture(:press(@place)))
}

pub fn move(event: PointerEvent) {
  if is_another(event) or await_release.running { return }
  @place = place_of(event)
  orders.add(:gesture(:move(@place)))
}

pub fn end(event: PointerEvent, gesture: Gesture) {
  if @holder?.id == event.id { let_go(gesture) }
}

pub fn press_again_if_held() {
  if @holder is not none { orders.add(:gesture(:press(@place))) }
}

// Ends a press without telling the world.
pub fn forget_press() { @holder = none }

fn let_go(gesture: Gesture) {
  if @holder is none { return }
  @holder = none
  orders.add(:gesture(gesture))
}

fn is_another(event: PointerEvent) -> Bool { @holder is some(held) and held.id != event.id }

// A drag can leave the window, but the whale stays inside it.
fn place_of(event: PointerEvent) -> Vec2 {
  size = vec2(F32(event.width), F32(event.height)).max(vec2(1, 1))
  camera = space.camera(size.x / size.y)
  share = (vec2(F32(event.x), F32(event.y)) / size).map(part => clamp(part, 0, 1))
  camera.top_left + share * camera.size
}

// ## Lost releases
// A release may never reach the page. Each of these looks for a sign of that, and then ends the
// press as an interrupted touch does.

// The page has been left and come back to.
pub fn check_page_show(event: PageTransitionEvent) {
  if event.persisted { let_go(:cancel) }
}

// A primary pointer only comes down when no other of its kind is.
pub fn check_press(event: browser.PointerEvent) {
  if @holder?.kind == event.pointer_type and event.is_primary { let_go(:cancel) }
}

// The pointer is moving with no buttons down.
pub fn check_move(event: browser.PointerEvent) {
  if @holder?.kind == event.pointer_type and event.buttons == 0 { await_release() }
}

// A stroke's last move can have no buttons down, with its release just behind it.
action await_release() {
  skip if running

  await sleep(100ms)
  let_go(:cancel)
}
