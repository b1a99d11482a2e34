// Where the player's events come in. This says who hears of each, and the modules in input/ keep
// track of them.
import browser
import ./input/double_click
import ./input/orders
import ./input/pointer
import ./tab_logbook
import ./world { Mode }

// The canvas that the player draws on, and whatever lies over it. All of the pointer's events are
// wired here.
pub view Sea(children: view(), on.ready: HTMLCanvasElement) {
  // The window hears of presses and moves wherever they land, and before any element does.
  fn listen_to_window() {
    window.on_pageshow(event => pointer.check_page_show(event))
    window.on_pointermove(event => pointer.check_move(event), capture: true)
    window.on_pointerdown(event => pointer.check_press(event), capture: true)
  }

  <canvas
    role="img"
    aria-label="A school of herring and a humpback whale, seen from above."
    on.mount={
      listen_to_window()
      on.ready(element)
    }
    on.pointerdown={press(event)}
    on.pointermove={pointer.move(event)}
    on.pointerup={pointer.end(event, :release)}
    on.pointercancel={pointer.end(event, :cancel)}
  ></canvas>
  <div on.pointerdown={double_click.judge_press(event)}>children()</div>
}

fn press(event: PointerEvent) {
  double_click.judge_press(event)
  if double_click.is_second_press or not pointer.may_press(event) { return }
  tab_logbook.take_turn()
  pointer.press(event)
}

// A button's choice is saved at once, since the page or its GPU may be gone before the next frame.
pub fn choose(mode: Mode, click: PointerEvent) {
  if not double_click.accept(click) { return }
  tab_logbook.choose(mode.trip())
  orders.add(:choice(mode))
}

// A new world is told only whether the pointer is down, and nothing of what it did before.
pub fn start_afresh() {
  orders.clear()

  // A press is over once another tab has been opened or played.
  if tab_logbook.has_turn() { pointer.press_again_if_held() } else { pointer.forget_press() }
}
