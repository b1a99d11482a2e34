// What the GPU draws.
import test_tabs { BrowserTab }
import ./pixels {
  color_at, is_amber, is_bright, is_flipper, is_gold, is_pink, is_silver, is_water, is_whale,
  is_white, percent_near,
}
import ./player { click_at, draw_good_net, draw_spiral, look, open_sea, skip_ahead }
import ./shown { advice, air, closing_in, report, rising, verdict }

with test_tabs

test "the school is in the middle of the first screen, with open water around it and a gull above" {
  set_time_limit(40m)
  tab = open_sea(is_drawn: true)
  expect percent_near(tab, 0.0, 0.0, 9.0, is_silver) > 10
  expect percent_near(tab, 28.0, 0.0, 2.0, is_water) == 100
  expect percent_near(tab, 35.0, -14.0, 1.5, is_white) > 8
}

test "bubbles rise where the pointer was dragged" {
  set_time_limit(40m)
  tab = open_sea(is_drawn: true)
  draw_spiral(tab, -34.0, -8.0, 10.0, 10.0, turns: 1.1)
  look(tab)
  for (x, y) in [(-44.0, -8.0), (-34.0, 2.0), (-34.0, -18.0)] {
    expect percent_near(tab, x, y, 0.7, is_bright) > 80
  }

  expect percent_near(tab, -34.0, -8.0, 2.0, is_bright) == 0

  // The ring is 63 units round, and the drawing went a little past its start.
  expect 350 <= air(tab) <= 360
  expect advice(tab) == closing_in
}

test "the whale cruises by, and comes up open-mouthed inside the ring that was aimed" {
  set_time_limit(40m)
  tab = open_sea(is_drawn: true)
  expect percent_near(tab, -32.0, -8.0, 1.0, is_whale) > 70
  expect percent_near(tab, -39.0, -11.5, 0.5, is_flipper) > 70

  click_at(tab, -40.0, 16.0)
  look(tab)
  expect percent_near(tab, -46.0, 16.0, 0.8, is_gold) > 2
  expect percent_near(tab, -40.0, 16.0, 3.0, color => is_gold(color) or is_pink(color)) == 0

  skip_ahead(tab, 900ms)
  look(tab)
  expect percent_near(tab, -40.0, 16.0, 3.0, is_pink) > 1
  expect percent_near(tab, -40.0, 16.0, 3.0, is_water) == 0
  expect percent_near(tab, -39.0, -11.5, 0.5, is_water) == 100

  // Foam spreads out around the mouth.
  skip_ahead(tab, 500ms)
  look(tab)
  expect percent_near(tab, -52.0, 22.0, 2.0, is_white) > 20

  // The head is dark once the mouth has shut, until the spout hides it.
  skip_ahead(tab, 800ms)
  look(tab)
  expect percent_near(tab, -40.0, 12.5, 1.0, is_bright) < 10
  skip_ahead(tab, 500ms)
  look(tab)
  expect percent_near(tab, -40.0, 12.5, 1.0, is_bright) > 40
}

test "a net that's pulled too tight turns amber, and silver fish burst out of it" {
  set_time_limit(40m)
  tab = open_sea(is_drawn: true)
  draw_spiral(tab, 3.0, 1.0, 19.0, 5.0, turns: 3.0)
  skip_ahead(tab, 600ms)
  look(tab)
  expect percent_near(tab, 3.0, 1.0, 10.0, is_amber) > 10

  // So far only one stray has got to where the stream will run.
  expect percent_near(tab, 25.0, 12.5, 2.0, is_bright) <= 3

  skip_ahead(tab, 1500ms)
  look(tab)
  expect percent_near(tab, 25.0, 12.5, 2.0, is_bright) > 8
  expect advice(tab) == "They're bursting through!"

  tab.pointer_up()
  skip_ahead(tab, 1200ms)
  expect report(tab).broke_out > 2500 and report(tab).total() == 30_000
  expect verdict(tab) == "Too tight: they burst through."
}

test "a packed ball is glinting fish over dark ones, and not a flat disc" {
  set_time_limit(40m)
  tab = open_sea(is_drawn: true)
  draw_good_net(tab)
  look(tab)
  expect percent_near(tab, 3.0, 1.0, 3.5, is_bright) > 10
  expect percent_near(tab, 3.0, 1.0, 3.5, color => color.g < 100) > 10
}

// On how many of a place's four sides the dashed ring is this many pixels away, give or take three.
fn sides_with_ring(tab: BrowserTab, x: F64, y: F64, pixels: F64) -> Int {
  [(1.0, 0.0), (0.0, 1.0), (-1.0, 0.0), (0.0, -1.0)].count(((right, down)) => {
    // Looking along the ring as well finds a dash, even if there's a gap straight ahead.
    [-8.0, -4.0, 0.0, 4.0, 8.0].any(along => [-3.0, -1.5, 0.0, 1.5, 3.0].any(slack => {
      (out, aside) = ((pixels + slack) / 8.0, along / 8.0)
      is_gold(color_at(tab, x + right * out + down * aside, y + down * out + right * aside))
    }))
  })
}

test "the view zooms in on a lunge, unless the browser asks for reduced motion" {
  set_time_limit(40m)
  is_reduced = each(true, false)
  tab = open_sea()
  tab.set_reduced_motion(is_reduced)
  click_at(tab, -40.0, 16.0)
  skip_ahead(tab, 660ms)
  look(tab)
  expect advice(tab) == rising
  expect sides_with_ring(tab, -40.0, 16.0, 48.0) == if is_reduced { 4 } else { 0 }
  expect sides_with_ring(tab, -40.0, 16.0, 68.0) == if is_reduced { 0 } else { 4 }
}
