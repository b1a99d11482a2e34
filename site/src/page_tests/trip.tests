// A trip that's played from start to end in one sitting.
import test_tabs { css }
import ./player {
  bare_clicks, click_at, draw_good_net, open_sea, skip_ahead, start_trip, wait_for_advice,
  wait_for_hunt,
}
import ./shown {
  Figures, advice, air, at_hunt, closing_in, figures, gathering, has_report, invitation, progress,
  report, starless_rows, table_rows,
}

with test_tabs

test "a trip of bare clicks has five lunges and no stars, and its total is the best trip" {
  set_time_limit(40m)
  tab = open_sea()
  start_trip(tab)
  var catches = List<Int>()
  for k, (x, y) in bare_clicks {
    wait_for_advice(tab, gathering, within: 3s)
    click_at(tab, 0.0, 0.0)
    wait_for_hunt(tab)
    expect progress(tab) == at_hunt(k + 1, total: catches.sum())

    click_at(tab, x, y)
    skip_ahead(tab, 1200ms)
    catches.push(report(tab).caught)
    expect catches[k] > 500 and report(tab).total() == 30_000
  }

  expect figures(tab).best_trip == 0
  skip_ahead(tab, 2s)
  expect tab.is_focused("Another trip")
  click_at(tab, 20.0, 0.0)
  skip_ahead(tab, 1200ms)
  expect table_rows(tab) == starless_rows(catches) and figures(tab).last_catch == catches[4]
  expect tab.texts(css("h2")) == ["Total {catches.sum().with_commas()}, with 0 stars"]
  expect figures(tab).best_trip == catches.sum() and figures(tab).your_best == catches.max()

  tab.press_in("Another trip", "space")
  skip_ahead(tab, 200ms)
  expect progress(tab) == at_hunt(1)
  tab.reload()
  expect figures(tab).best_trip == catches.sum()
}

test "an interrupted touch scores 0 with no report, and a lower total leaves the best trip alone" {
  set_time_limit(40m)
  tab = open_sea()
  tab.store(:local, "best trip", "90000")
  start_trip(tab)
  wait_for_hunt(tab)
  draw_good_net(tab)
  tab.pointer_up()
  wait_for_hunt(tab)
  caught = report(tab).caught

  // Half of a ring, in hunt 2.
  tab.finger_down(css("canvas"), 640.0, 300.0)
  for (x, y) in [(593.0, 413.0), (480.0, 460.0), (367.0, 413.0), (320.0, 300.0)] {
    tab.finger_move(css("canvas"), x, y)
    skip_ahead(tab, 200ms)
  }

  tab.cancel_touch()
  skip_ahead(tab, 300ms)
  expect progress(tab) == at_hunt(3, total: caught, stars: 1)
  expect figures(tab) == Figures { last_catch: caught, your_best: caught, best_trip: 90_000 }
  expect not has_report(tab)

  // A press that's held while they gather begins the net.
  for _ in 3..=5 {
    tab.finger_down(css("canvas"), 700.0, 300.0)
    skip_ahead(tab, 100ms)
    expect advice(tab) == gathering
    wait_for_advice(tab, closing_in)
    expect air(tab) == 420
    tab.cancel_touch()
    skip_ahead(tab, 300ms)
  }

  expect table_rows(tab)[0] == "1. Resting 16,000 {caught.with_commas()} ★"
  expect table_rows(tab)[1..] == starless_rows([caught, 0, 0, 0, 0])[1..]
  expect tab.texts(css("h2")) == ["Total {caught.with_commas()}, with 1 star"]
  expect figures(tab).best_trip == 90_000

  tab.click("Free play")
  skip_ahead(tab, 200ms)
  expect advice(tab) == invitation
    and tab.is_enabled("Start a trip")
    and tab.count(css("table")) == 0
}
