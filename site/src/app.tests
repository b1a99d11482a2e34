import math { tau }
import test_tabs { BrowserTab, TestColor, css, becomes_true, open_blank_tab, open_tab, wait }

with test_tabs

// Drawing in software is slow, so it's only turned on for long enough to get a picture.
fn look(tab: BrowserTab) {
  tab.set_gpu_drawing(true)
  wait(140ms)
}

fn skip_ahead(tab: BrowserTab, time: Duration) {
  tab.set_gpu_drawing(false)
  wait(time)
}

// The color that's this many units to the right of the middle of the sea, and below it.
fn color_at(tab: BrowserTab, x: F64, y: F64) -> TestColor {
  tab.color_at(css("canvas"), 480.0 + x * 8.0, 300.0 + y * 8.0)
}

// How many of 100 pixels pass a test. They're spread over a square around a place.
fn percent_near(tab: BrowserTab, x: F64, y: F64, reach: F64, passes: fn(TestColor) -> Bool) -> Int {
  offsets = List.filled_by(10, k => (F64(k) / 4.5 - 1.0) * reach)
  offsets.sum(down => offsets.count(across => passes(color_at(tab, x + across, y + down))))
}

fn point_at(tab: BrowserTab, x: F64, y: F64) {
  tab.point_at(css("canvas"), 480.0 + x * 8.0, 300.0 + y * 8.0)
}

// Presses, and draws from one radius to another without letting go. A turn takes 1.8 seconds.
fn draw_spiral(tab: BrowserTab, x: F64, y: F64, from: F64, to: F64, turns: F64 = 1.0) {
  point_at(tab, x + from, y)
  tab.pointer_down()
  moves = (turns * 20.0).round().to_int_clamped(1, 999)
  for k in 1..=moves {
    angle = F64(k) / 20.0 * tau
    radius = from + (to - from) * F64(k) / F64(moves)
    point_at(tab, x + angle.cos() * radius, y + angle.sin() * radius)
    skip_ahead(tab, 90ms)
  }
}

fn advice(tab: BrowserTab) -> Text { tab.texts(css("footer p[role=status]")).join("") }
fn air(tab: BrowserTab) -> Int { number(tab.attribute(css("progress"), "value") else "") }

fn number(text: Str) -> Int {
  text.replace(",", "").to_int() else panic("{text} isn't a number")
}

// The herring in the sea, the last catch and the best.
fn figures(tab: BrowserTab) -> List<Int> {
  tab.texts(css(".figures dd"))[..3].map(text => number(text))
}

fn best_trip(tab: BrowserTab) -> Int { number(tab.texts(css(".figures dd"))[3]) }

// The fish that were caught, broke out and were missed, or nothing if there's no report.
fn report_counts(tab: BrowserTab) -> List<Int> {
  tab.texts(css(".report dd")).map(text => number(text))
}

// A trip's hunt, its goal, the total and the stars, or nothing in free play.
fn progress(tab: BrowserTab) -> List<Text> { tab.texts(css(".trip h2, .trip dd")) }

const gathering = "The herring are gathering…"
const invitation = "Hold and draw a spiral around the herring. Let go to lunge."

// Waits for the herring to gather, and then for the hunt to open on a full sea.
fn wait_for_hunt(tab: BrowserTab) {
  tab.set_gpu_drawing(false)
  expect becomes_true(4s, () => advice(tab) == gathering)
  expect becomes_true(12s, () => advice(tab) == invitation)
  expect figures(tab)[0] == 30_000
}

// By keyboard, since hunt 1 opens sooner after a click than the sea would take a press.
fn start_trip(tab: BrowserTab) { tab.press_in("Start a trip", "enter") }

fn click_at(tab: BrowserTab, x: F64, y: F64) {
  point_at(tab, x, y)
  tab.pointer_down()
  tab.pointer_up()
}

// ## What things look like by day

fn is_silver(color: TestColor) -> Bool { color.r > 70 and color.b > color.r }

// ## Tests

const hunts = [
  "Resting 16,000", "Running 15,000", "Split 11,000", "Scattered 14,000", "Strung out 13,000",
]

// The final table's rows, where no catch has earned a star.
fn starless_rows(catches: [Int]) -> List<Text> {
  List.filled_by(5, k => "{k + 1}. {hunts[k]} {catches[k].with_commas()}")
}

// ## Coming back

// Opens the page in a browser that has this saved as its trip.
fn open_saved(saved: Str) -> BrowserTab {
  tab = open_undrawn()
  tab.store(:unsent, "trip", saved)
  reload(tab)
  tab
}

fn open_undrawn() -> BrowserTab {
  tab = open_blank_tab()
  tab.add_gpu()
  tab.resize(960, 600)
  tab.set_frame_rate(15)
  tab.visit("/")
  skip_ahead(tab, 200ms)
  tab
}

fn reload(tab: BrowserTab) {
  tab.reload()
  skip_ahead(tab, 200ms)
}

// Waits until the new sea has had a few frames.
fn lose_gpu(tab: BrowserTab) {
  tab.lose_gpu(missing_for: 1s)
  skip_ahead(tab, 2300ms)
}

fn is_free_play(tab: BrowserTab) -> Bool {
  tab.count(css(".trip, table")) == 0
    and tab.is_enabled("Start a trip")
    and advice(tab) == invitation
}

const first_hunt: List<Text> = ["Hunt 1 of 5: Resting", "16,000", "0", "0"]

test "a trip comes back after a reload, a lost GPU or a closed page, until it's left" {
  set_time_limit(40m)
  var tab = open_undrawn()
  start_trip(tab)
  wait_for_hunt(tab)
  draw_spiral(tab, 3.0, 1.0, 20.0, 9.0, turns: 3.0)
  tab.pointer_up()
  expect becomes_true(4s, () => advice(tab) == gathering)
  caught = report_counts(tab)[0]
  expect caught > 16_000

  for way in ["reload", "lose the GPU", "close"] {
    match way {
      "reload" => reload(tab)
      "lose the GPU" => lose_gpu(tab)
      else => {
        tab.close()
        tab = open_undrawn()
      }
    }

    expect progress(tab) == ["Hunt 2 of 5: Running", "15,000", caught.with_commas(), "1"]
    wait_for_hunt(tab)
    expect air(tab) == 420 and best_trip(tab) == 0
  }

  // The page has no frame between the click and the reload.
  tab.click("Leave trip")
  reload(tab)
  expect is_free_play(tab) and figures(tab)[2] == caught
  tab.click("Start a trip")
  skip_ahead(tab, 200ms)
  expect progress(tab) == first_hunt
}

test "a trip that came back is finished like any other, and then comes back as its table" {
  set_time_limit(40m)
  tab = open_undrawn()
  tab.click("Start a trip")
  wait_for_hunt(tab)
  reload(tab)
  expect progress(tab) == first_hunt
  wait_for_hunt(tab)
  click_at(tab, 0.0, 0.0)
  wait_for_hunt(tab)
  var catches: List<Int> = [report_counts(tab)[0], 0]
  tab.finger_down(css("canvas"), 480.0, 300.0)
  skip_ahead(tab, 100ms)
  tab.cancel_touch()
  wait_for_hunt(tab)

  tab.reload()
  reload(tab)
  expect progress(tab) == ["Hunt 3 of 5: Split", "11,000", catches[0].with_commas(), "0"]
  for k, x in [25.0, 0.0, 0.0] {
    wait_for_hunt(tab)
    if k == 0 {
      look(tab)
      expect [-25.0, 25.0].all(side => percent_near(tab, side, 0.0, 6.0, is_silver) > 10)
      expect percent_near(tab, 0.0, 0.0, 4.0, is_silver) < 3
    }

    click_at(tab, x, 0.0)
    skip_ahead(tab, 1200ms)
    catches.push(report_counts(tab)[0])
  }

  skip_ahead(tab, 2s)
  expect catches.count(caught => caught > 500) == 4
  expect tab.texts(css("tbody tr")) == starless_rows(catches) and best_trip(tab) == catches.sum()

  reload(tab)
  click_at(tab, 20.0, 0.0)
  skip_ahead(tab, 1200ms)
  expect tab.texts(css("tbody tr")) == starless_rows(catches) and figures(tab)[..2] == [30_000, 0]

  tab.click("Another trip")
  reload(tab)
  expect progress(tab) == first_hunt and best_trip(tab) == catches.sum()
}

test "a net that's cut short scores 0, so a trip has no sixth breath" {
  set_time_limit(40m)
  tab = open_saved("[17000,2,3]")
  wait_for_hunt(tab)
  click_at(tab, 0.0, 0.0)
  skip_ahead(tab, 300ms)
  expect advice(tab) == "The whale is rising…"
  lose_gpu(tab)
  expect progress(tab) == ["Hunt 5 of 5: Strung out", "13,000", "17,005", "1"]

  wait_for_hunt(tab)
  tab.finger_down(css("canvas"), 480.0, 300.0)
  skip_ahead(tab, 100ms)
  reload(tab)
  expect tab.texts(css("tbody tr"))[1..] == starless_rows([17_000, 2, 3, 0, 0])[1..]
  expect best_trip(tab) == 17_005 and figures(tab)[2] == 17_000
}

test "a trip that's left stays left, even if the GPU goes before the next frame" {
  set_time_limit(40m)
  (saved, button) = each(("[5]", "Leave trip"), ("[1,2,3,4,5]", "Free play"))
  tab = open_saved(saved)
  tab.click(button)
  lose_gpu(tab)
  expect is_free_play(tab)
  reload(tab)
  expect is_free_play(tab)
}

test "a browser that can't save still plays, and brings back no older trip" {
  set_time_limit(40m)
  tab = open_saved("[17000,2]")
  tab.set_storage_full(true)
  wait_for_hunt(tab)
  draw_spiral(tab, 25.0, 0.0, 16.0, 7.5, turns: 3.3)
  tab.pointer_up()
  expect becomes_true(4s, () => advice(tab) == gathering)

  // This earns Split's star, though the trip has moved on to a goal that it wouldn't meet.
  caught = report_counts(tab)[0]
  expect 11_000 <= caught < 14_000 and tab.texts(css(".report p")) == ["A fine net."]

  lose_gpu(tab)
  expect progress(tab) == ["Hunt 4 of 5: Scattered", "14,000", (17_002 + caught).with_commas(), "2"]
  reload(tab)
  expect is_free_play(tab)
}

test "a trip that's left while the browser can't save doesn't come back" {
  set_time_limit(40m)
  tab = open_saved("[5]")
  tab.set_storage_full(true)
  tab.click("Leave trip")
  reload(tab)
  expect is_free_play(tab)
}

test "a tab that has fallen behind neither undoes another's catch nor brings back a trip that it left" {
  set_time_limit(40m)
  behind = open_saved("[17000,0]")
  behind.hide()
  ahead = open_undrawn()
  wait_for_hunt(ahead)
  click_at(ahead, 25.0, 0.0)
  skip_ahead(ahead, 1200ms)
  total = (17_000 + report_counts(ahead)[0]).with_commas()

  // Now both are running.
  behind.show()
  skip_ahead(behind, 2s)
  for tab in [ahead, behind] {
    expect progress(tab) == ["Hunt 4 of 5: Scattered", "14,000", total, "1"]
  }

  expect report_counts(ahead)[0] > 0

  behind.hide()
  ahead.click("Leave trip")
  behind.show()
  skip_ahead(behind, 300ms)
  expect is_free_play(ahead) and is_free_play(behind)
  reload(ahead)
  expect is_free_play(ahead)
}

test "a lunge doesn't bring back a trip that was left while its tab was frozen" {
  set_time_limit(40m)
  tab = open_saved("[]")
  expect becomes_true(1s, () => advice(tab) == invitation) and progress(tab) == first_hunt
  click_at(tab, 0.0, 0.0)
  skip_ahead(tab, 300ms)
  expect advice(tab) == "The whale is rising…"
  tab.store(:unsent, "trip", "null", is_heard: false)
  skip_ahead(tab, 1s)
  expect is_free_play(tab) and tab.stored(:unsent, "trip") == "null"
}

// ## The bests

// The best catch and the best trip.
fn bests(tab: BrowserTab) -> (Int, Int) { (figures(tab)[2], best_trip(tab)) }

// ## A net in another tab

const second_hunt: List<Text> = ["Hunt 2 of 5: Running", "15,000", "0", "0"]

fn wait_till_open(tab: BrowserTab) { expect becomes_true(12s, () => advice(tab) == invitation) }

// A tab that was hidden while its whale was rising, in the hunt that follows these catches.
fn hide_in_mid_lunge(saved: Str) -> BrowserTab {
  tab = open_saved(saved)
  wait_till_open(tab)
  click_at(tab, 0.0, 0.0)
  skip_ahead(tab, 300ms)
  expect advice(tab) == "The whale is rising…"
  tab.hide()
  tab
}

// Shows the first tab alone for three seconds, and then the second too.
fn show_in_turn(first: BrowserTab, second: BrowserTab) {
  second.hide()
  first.show()
  skip_ahead(first, 3s)
  second.show()
  skip_ahead(second, 200ms)
}

test "a hidden tab's lunge, from a trip that was left, isn't scored in the next" {
  set_time_limit(40m)
  a = hide_in_mid_lunge("[]")
  b = open_undrawn()
  b.click("Leave trip")
  skip_ahead(b, 1s)
  b.click("Start a trip")
  skip_ahead(b, 600ms)
  b.finger_down(css("canvas"), 480.0, 300.0)
  skip_ahead(b, 100ms)
  b.cancel_touch()
  skip_ahead(b, 300ms)
  expect progress(b) == second_hunt

  show_in_turn(a, b)
  for tab in [a, b] { expect progress(tab) == second_hunt and bests(tab) == (0, 0) }
}

test "opening the page cuts another tab's net short, and that 0 stands" {
  set_time_limit(40m)
  a = hide_in_mid_lunge("[17000,16000,12000,15000]")
  b = open_undrawn()
  rows = b.texts(css("tbody tr"))
  expect rows[4] == "5. Strung out 13,000 0" and b.is_visible("Total 60,000, with 4 stars")

  show_in_turn(a, b)
  for tab in [a, b] {
    expect tab.texts(css("tbody tr")) == rows and bests(tab) == (17_000, 60_000)
    reload(tab)
    expect tab.texts(css("tbody tr")) == rows and bests(tab) == (17_000, 60_000)
  }
}

test "a window that stands open shows no score for another's net until there is one" {
  set_time_limit(40m)
  a = open_saved("[]")
  b = open_undrawn()
  wait_till_open(a)
  always(
    () => progress(b) != second_hunt,
    () => {
      draw_spiral(a, 3.0, 1.0, 20.0, 9.0, turns: 3.0)
      expect progress(b) == first_hunt
      a.pointer_up()
      skip_ahead(a, 3300ms)
    },
  )

  caught = report_counts(a)[0]
  expect caught > 16_000
  for tab in [a, b] {
    expect progress(tab) == ["Hunt 2 of 5: Running", "15,000", caught.with_commas(), "1"]
  }
}

test "a click on the sea cuts another window's net short, and uses up no hunt of its own" {
  set_time_limit(40m)
  is_closed = each(true, false)
  a = open_saved("[]")
  b = open_undrawn()
  wait_till_open(a)
  draw_spiral(a, 3.0, 1.0, 20.0, 20.0, turns: 0.2)
  if is_closed { a.close() }
  skip_ahead(b, 500ms)
  expect progress(b) == first_hunt

  click_at(b, 0.0, 0.0)
  wait_for_hunt(b)
  expect progress(b) == second_hunt and air(b) == 420 and report_counts(b).is_empty()

  // The press that was drawing is over too, though it's still held.
  if not is_closed {
    wait_till_open(a)
    skip_ahead(a, 200ms)
    expect progress(a) == second_hunt and advice(a) == invitation
  }
}
