// Tabs and windows that share one browser, and so one trip.
import test_tabs { BrowserTab, css }
import ./player {
  click_at, draw_good_net, draw_spiral, open_saved, open_sea, reload, skip_ahead, wait_for_advice,
  wait_for_hunt,
}
import ./shown {
  advice, air, at_hunt, bests, closing_in, figures, has_report, invitation, is_free_play, progress,
  report, rising, table_rows,
}

with test_tabs

test "a tab that has fallen behind neither undoes another's catch nor brings back a trip that it left" {
  set_time_limit(40m)
  behind = open_saved("[17000,0]")
  behind.hide()
  ahead = open_sea()
  wait_for_hunt(ahead)
  click_at(ahead, 25.0, 0.0)
  skip_ahead(ahead, 1200ms)
  total = 17_000 + report(ahead).caught

  // Now both are running.
  behind.show()
  skip_ahead(behind, 2s)
  for tab in [ahead, behind] { expect progress(tab) == at_hunt(4, total: total, stars: 1) }

  expect report(ahead).caught > 0

  behind.hide()
  ahead.click("Leave trip")
  behind.show()
  skip_ahead(behind, 300ms)
  expect is_free_play(ahead) and is_free_play(behind)
  reload(ahead)
  expect is_free_play(ahead)
}

test "a lunge doesn't bring back a trip that was left while its tab was frozen" {
  set_time_limit(40m)
  tab = open_saved("[]")
  wait_for_advice(tab, invitation, within: 1s)
  expect progress(tab) == at_hunt(1)
  click_at(tab, 0.0, 0.0)
  skip_ahead(tab, 300ms)
  expect advice(tab) == rising
  tab.store(:unsent, "trip", "null", is_heard: false)
  skip_ahead(tab, 1s)
  expect is_free_play(tab) and tab.stored(:unsent, "trip") == "null"
}

// A tab that was hidden while its whale was rising, in the hunt that follows these catches.
fn hide_in_mid_lunge(saved: Str) -> BrowserTab {
  tab = open_saved(saved)
  wait_for_hunt(tab)
  click_at(tab, 0.0, 0.0)
  skip_ahead(tab, 300ms)
  expect advice(tab) == rising
  tab.hide()
  tab
}

// Shows the first tab alone for three seconds, and then the second too.
fn show_in_turn(first: BrowserTab, second: BrowserTab) {
  second.hide()
  first.show()
  skip_ahead(first, 3s)
  second.show()
  skip_ahead(second, 200ms)
}

test "a hidden tab's lunge, from a trip that was left, isn't scored in the next" {
  set_time_limit(40m)
  a = hide_in_mid_lunge("[]")
  b = open_sea()
  b.click("Leave trip")
  skip_ahead(b, 1s)
  b.click("Start a trip")
  skip_ahead(b, 600ms)
  b.finger_down(css("canvas"), 480.0, 300.0)
  skip_ahead(b, 100ms)
  b.cancel_touch()
  skip_ahead(b, 300ms)
  expect progress(b) == at_hunt(2)

  show_in_turn(a, b)
  for tab in [a, b] { expect progress(tab) == at_hunt(2) and bests(tab) == (0, 0) }
}

test "opening the page cuts another tab's net short, and that 0 stands" {
  set_time_limit(40m)
  a = hide_in_mid_lunge("[17000,16000,12000,15000]")
  b = open_sea()
  rows = table_rows(b)
  expect rows[4] == "5. Strung out 13,000 0" and b.is_visible("Total 60,000, with 4 stars")

  show_in_turn(a, b)
  for tab in [a, b] {
    expect table_rows(tab) == rows and bests(tab) == (17_000, 60_000)
    reload(tab)
    expect table_rows(tab) == rows and bests(tab) == (17_000, 60_000)
  }
}

test "a window that stands open shows no score for another's net until there is one" {
  set_time_limit(40m)
  a = open_saved("[]")
  b = open_sea()
  wait_for_advice(a, invitation)
  always(
    () => progress(b) != at_hunt(2),
    () => {
      draw_good_net(a)
      expect progress(b) == at_hunt(1)
      a.pointer_up()
      skip_ahead(a, 3300ms)
    },
  )

  caught = report(a).caught
  expect caught > 16_000
  for tab in [a, b] { expect progress(tab) == at_hunt(2, total: caught, stars: 1) }
}

test "a click on the sea cuts another window's net short, and uses up no hunt of its own" {
  set_time_limit(40m)
  is_closed = each(true, false)
  a = open_saved("[]")
  b = open_sea()
  wait_for_advice(a, invitation)
  draw_spiral(a, 3.0, 1.0, 20.0, 20.0, turns: 0.2)
  if is_closed { a.close() }
  skip_ahead(b, 500ms)
  expect progress(b) == at_hunt(1)

  click_at(b, 0.0, 0.0)
  wait_for_hunt(b)
  expect progress(b) == at_hunt(2) and air(b) == 420 and not has_report(b)

  // The press that was drawing is over too, though it's still held.
  if not is_closed {
    wait_for_advice(a, invitation)
    skip_ahead(a, 200ms)
    expect progress(a) == at_hunt(2) and advice(a) == invitation
  }
}

test "in free play, two windows each have a net and a report of their own, and share a best" {
  set_time_limit(40m)
  a = open_sea()
  draw_spiral(a, 3.0, 1.0, 20.0, 20.0, turns: 0.5)
  b = open_sea()
  click_at(b, 0.0, 0.0)
  skip_ahead(b, 300ms)
  expect advice(a) == closing_in and advice(b) == rising

  a.pointer_up()
  skip_ahead(a, 1200ms)
  expect report(a) != report(b)
  best = max(report(a).caught, report(b).caught)
  for tab in [a, b] {
    expect report(tab).total() == 30_000 and figures(tab).your_best == best
  }
}
