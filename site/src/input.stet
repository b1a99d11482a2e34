// Keeps what the pointer and the buttons have done until the world is ready for it, so that no
// quick tap is missed.
import browser
import shading { Vec2, clamp, vec2 }
import ./hunt { Gesture }
import ./space
import ./tab_logbook
import ./trip { Trip }
import ./world { Mode }

pub type Order = gesture(Gesture) | choice(Mode)

// For this long after a button has been clicked or tapped, a press is the rest of a double click.
const double_click_ms = 500.0

// `kind` is the browser's word for a mouse, a pen or a finger.
data Pointer { id: Int, kind: Text }

var orders: List<Order> = []

// The pointer that's drawing. A second finger is ignored until this one lifts.
var holder: Pointer? = none

// Where the pointer was last seen.
var place = space.middle

// When a click or a tap last chose a button, and whether the latest press came too soon after.
var clicked_at: F64? = none
var was_too_soon = false

// A new world is told only whether the pointer is down, and nothing of what it did before.
pub fn start_afresh() {
  // A press is over once another tab has been opened or played.
  if not tab_logbook.has_turn() { @holder = none }
  @orders = if @holder is none { [] } else { [:gesture(:press(@place))] }
}

pub fn take_order() -> Order? {
  if @orders.is_empty() { none } else { @orders.remove(0) }
}

// A choice is saved at once, since the page or its GPU may be gone before the next frame.
pub fn choose(mode: Mode, click: PointerEvent) {
  // A key's click has a count of 0.
  if click.click_count > 0 {
    if @was_too_soon { return }
    @clicked_at = click.time_stamp
  }

  tab_logbook.choose(if mode == :new_trip { Trip() } else { none })
  @orders.push(:choice(mode))
}

// Whether there's a choice that the world has yet to hear of.
pub fn is_choosing() -> Bool { @orders.any(order => order is :choice(_)) }

// Hears of every press, since a button's click doesn't say when it began.
pub fn note_press(event: PointerEvent) { @was_too_soon = is_too_soon(event) }

pub fn press(event: PointerEvent) {
  if event.button != 0 or is_too_soon(event) or is_another(event) { return }
  tab_logbook.take_turn()
  await_release.stop()
  kind = if event.touch { "touch" } else if event.pen { "pen" } else { "mouse" }
  (@holder, @place) = (Pointer { id: event.id, kind }, place_of(event))
  @orders.push(:gesture(:press(@place)))
}

pub fn move(event: PointerEvent) {
  if is_another(event) or await_release.running { return }
  if @orders.last() is some(:gesture(:move(_))) { _ = @orders.pop() }
  @place = place_of(event)
  @orders.push(:gesture(:move(@place)))
}

pub fn end(event: PointerEvent, gesture: Gesture) {
  if @holder?.id == event.id { let_go(gesture) }
}

fn let_go(gesture: Gesture) {
  if @holder is none { return }
  @holder = none
  @orders.push(:gesture(gesture))
}

// A release may never reach the page. These are the signs of that, heard before any other handler.
pub fn watch_for_lost_release() {
  window.on_pageshow(event => if event.persisted { let_go(:cancel) })
  window.on_pointermove(
    event => if @holder?.kind == event.pointer_type and event.buttons == 0 { await_release() },
    capture: true,
  )

  // A primary pointer only comes down when no other of its kind is.
  window.on_pointerdown(
    event => if @holder?.kind == event.pointer_type and event.is_primary { let_go(:cancel) },
    capture: true,
  )
}

// A stroke's last move can have no buttons down, with its release just behind it.
action await_release() {
  skip if running

  await sleep(100ms)
  let_go(:cancel)
}

fn is_too_soon(event: PointerEvent) -> Bool {
  @clicked_at is some(time) and event.time_stamp < time + double_click_ms
}

fn is_another(event: PointerEvent) -> Bool { @holder is some(held) and held.id != event.id }

// A drag can leave the window, but the whale stays inside it.
fn place_of(event: PointerEvent) -> Vec2 {
  size = vec2(F32(event.width), F32(event.height)).max(vec2(1, 1))
  camera = space.camera(size.x / size.y)
  share = (vec2(F32(event.x), F32(event.y)) / size).map(part => clamp(part, 0, 1))
  camera.top_left + share * camera.size
}
