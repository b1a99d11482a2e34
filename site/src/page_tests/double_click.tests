// A double click on a button counts once.
import random
import test_tabs { BrowserTab, css }
import ./player { click_at, open_saved, open_sea, reload, save_from_elsewhere, skip_ahead }
import ./shown { advice, air, at_hunt, has_report, invitation, is_free_play, progress, report }

with test_tabs

type Hand = mouse | finger

fn middle_of(tab: BrowserTab, target: Str) -> (F64, F64) {
  box = tab.bounding_box(target)
  (box.x + box.width / 2.0, box.y + box.height / 2.0)
}

// Presses on whatever is at this place in the window, be it a button or the sea.
fn press_at(tab: BrowserTab, hand: Hand, place: (F64, F64), held_for: Duration = 0ms) {
  main = tab.bounding_box(css("main"))
  (x, y) = (place.0 - main.x, place.1 - main.y)
  if hand == :mouse {
    tab.point_at(css("main"), x, y)
    tab.pointer_down()
  } else {
    tab.finger_down(css("main"), x, y)
  }

  skip_ahead(tab, held_for)
  if hand == :mouse { tab.pointer_up() } else { tab.finger_up() }
}

// `tab.double_click` leaves the page no time to change between the two.
fn choose_twice(tab: BrowserTab, hand: Hand, button: Str, gap: Duration, held_for: Duration = 0ms) {
  place = middle_of(tab, button)
  press_at(tab, hand, place)
  skip_ahead(tab, gap)
  press_at(tab, hand, place, held_for: held_for)
}

fn is_waiting_in_first_hunt(tab: BrowserTab) -> Bool {
  progress(tab) == at_hunt(1)
    and advice(tab) == invitation
    and air(tab) == 420
    and not has_report(tab)
}

test "a double click on Another trip leaves hunt 1 waiting, with its breath" {
  set_time_limit(40m)
  (gap, held_for) = each((200ms, 0ms), (400ms, 0ms), (400ms, 1s))
  tab = open_saved("[1,2,3,4,5]")
  tab.set_frame_rate(60)
  choose_twice(tab, :mouse, "Another trip", gap, held_for: held_for)
  skip_ahead(tab, 2s)
  expect is_waiting_in_first_hunt(tab)
  reload(tab)
  expect progress(tab) == at_hunt(1)
}

test "a click that begins 0.6 seconds after a button was chosen lunges and scores as usual" {
  set_time_limit(40m)
  tab = open_saved("[1,2,3,4,5]")
  tab.set_frame_rate(60)
  choose_twice(tab, :mouse, "Another trip", 400ms)
  skip_ahead(tab, 200ms)
  expect is_waiting_in_first_hunt(tab)
  click_at(tab, 0.0, 0.0)
  skip_ahead(tab, 1200ms)
  expect report(tab).caught > 2000 and progress(tab)?.total == report(tab).caught
}

// Each button, with a saved trip that shows it.
const buttons = [
  ("Start a trip", "null"),
  ("Leave trip", "[17000,2]"),
  ("Another trip", "[1,2,3,4,5]"),
  ("Free play", "[1,2,3,4,5]"),
]

test "whichever button was chosen, a press in the next half second does nothing, wherever it lands" {
  set_time_limit(40m)
  hand = each(Hand.all)
  tab = open_sea()
  tab.set_frame_rate(60)
  var rng = random.new(u64(Int(hand)))
  for (button, saved) in buttons {
    for target in ["the same place", "the school", "the next button"] {
      save_from_elsewhere(tab, saved)
      first = middle_of(tab, button)
      press_at(tab, hand, first)
      gap = if target == "the same place" { 200 } else { 100 + rng.below(390) }
      skip_ahead(tab, Duration.from_ms(gap))
      second = match target {
        "the same place" => first
        "the school" => (480.0, 300.0)
        else => middle_of(tab, css("button"))
      }

      // The last two are held till the half second is over.
      press_at(tab, hand, second, held_for: if target == "the same place" { 0ms } else { 450ms })

      // Any sooner, and Stet would take the next round's tap for part of this one.
      skip_ahead(tab, 450ms)
      starts_trip = button is "Start a trip" | "Another trip"
      expect if starts_trip { is_waiting_in_first_hunt(tab) } else { is_free_play(tab) }
      expect not has_report(tab)
    }
  }
}

test "the keyboard neither waits for a click's half second, nor starts one" {
  set_time_limit(40m)
  tab = open_sea()
  tab.click("Start a trip")
  skip_ahead(tab, 200ms)
  tab.press_in("Leave trip", "enter")
  skip_ahead(tab, 400ms)
  expect is_free_play(tab)

  tab.press_in("Start a trip", "enter")
  skip_ahead(tab, 200ms)
  expect progress(tab) == at_hunt(1)
  tab.click("Leave trip")
  skip_ahead(tab, 200ms)
  expect is_free_play(tab)
}
