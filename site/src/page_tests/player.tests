// Helpers that open the game and play it. The window shows 120 by 75 units of sea, at 8 pixels to
// the unit, and a place is given in units to the right of the middle and below it.
import math { tau }
import test_tabs { BrowserTab, becomes_true, css, open_blank_tab, wait }
import ./shown { advice, figures, gathering, invitation }

// ## Opening the page

pub fn open_sea(is_drawn: Bool = false) -> BrowserTab {
  tab = open_blank_tab()
  tab.add_gpu()
  tab.resize(960, 600)
  tab.set_frame_rate(15)
  tab.visit("/")
  if is_drawn { look(tab) } else { skip_ahead(tab, 200ms) }
  tab
}

// Opens the page in a browser that has this saved as its trip.
pub fn open_saved(saved: Str) -> BrowserTab {
  tab = open_sea()
  tab.store(:unsent, "trip", saved)
  reload(tab)
  tab
}

pub fn reload(tab: BrowserTab) {
  tab.reload()
  skip_ahead(tab, 200ms)
}

// Saves a trip as another tab would, and waits only until this one shows it.
pub fn save_from_elsewhere(tab: BrowserTab, saved: Str) {
  tab.store(:unsent, "trip", saved)
  skip_ahead(tab, 100ms)
}

// ## Waiting

// Drawing in software is slow, so it's only turned on for long enough to get a picture.
pub fn look(tab: BrowserTab) {
  tab.set_gpu_drawing(true)
  wait(140ms)
}

pub fn skip_ahead(tab: BrowserTab, time: Duration) {
  tab.set_gpu_drawing(false)
  wait(time)
}

pub fn wait_for_advice(tab: BrowserTab, words: Str, within: Duration = 12s) {
  tab.set_gpu_drawing(false)
  expect becomes_true(within, () => advice(tab) == words)
}

// Waits for the herring to gather, and then for the hunt to open on a full sea.
pub fn wait_for_hunt(tab: BrowserTab) {
  wait_for_advice(tab, gathering, within: 4s)
  wait_for_advice(tab, invitation)
  expect figures(tab).in_sea == 30_000
}

// ## Playing

pub fn pixel_of(x: F64, y: F64) -> (F64, F64) { (480.0 + x * 8.0, 300.0 + y * 8.0) }

pub fn point_at(tab: BrowserTab, x: F64, y: F64) {
  (left, top) = pixel_of(x, y)
  tab.point_at(css("canvas"), left, top)
}

pub fn click_at(tab: BrowserTab, x: F64, y: F64) {
  point_at(tab, x, y)
  tab.pointer_down()
  tab.pointer_up()
}

// By keyboard, since hunt 1 opens sooner after a click than the sea would take a press.
pub fn start_trip(tab: BrowserTab) { tab.press_in("Start a trip", "enter") }

// Presses, and draws from one radius to another without letting go. A turn takes 1.8 seconds.
pub fn draw_spiral(tab: BrowserTab, x: F64, y: F64, from: F64, to: F64, turns: F64 = 1.0) {
  point_at(tab, x + from, y)
  tab.pointer_down()
  moves = (turns * 20.0).round().to_int_clamped(1, 999)
  for k in 1..=moves {
    angle = F64(k) / 20.0 * tau
    radius = from + (to - from) * F64(k) / F64(moves)
    point_at(tab, x + angle.cos() * radius, y + angle.sin() * radius)
    skip_ahead(tab, 90ms)
  }
}

// A net that catches over 16,000 of a resting school, once it's let go of.
pub fn draw_good_net(tab: BrowserTab) { draw_spiral(tab, 3.0, 1.0, 20.0, 9.0, turns: 3.0) }

// A place in each of the five hunts where a bare click catches some fish, but earns no star.
pub const bare_clicks = [(0.0, 0.0), (-12.0, 8.0), (25.0, 0.0), (0.0, 0.0), (0.0, 0.0)]
