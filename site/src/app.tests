import math { tau }
import test_tabs { BrowserTab, TestColor, css, open_blank_tab, open_tab, wait }

with test_tabs

const no_gpu = "This page needs a browser that has WebGPU."

// The window shows 120 by 75 units of sea, at 8 pixels to the unit.
fn open_sea() -> BrowserTab {
  tab = open_blank_tab()
  tab.add_gpu()
  tab.resize(960, 600)
  tab.set_frame_rate(15)
  tab.visit("/")
  look(tab)
  tab
}

// Drawing in software is slow, so it's only turned on for long enough to get a picture.
fn look(tab: BrowserTab) {
  tab.set_gpu_drawing(true)
  wait(140ms)
  tab.set_gpu_drawing(false)
}

// The color that's this many units to the right of the middle of the sea, and below it.
fn color_at(tab: BrowserTab, x: F64, y: F64) -> TestColor {
  tab.color_at(css("canvas"), 480.0 + x * 8.0, 300.0 + y * 8.0)
}

fn is_water(color: TestColor) -> Bool { color.r < 50 and 45 < color.g < 125 and 55 < color.b < 135 }

// How many of 100 pixels pass a test. They're spread over a square around a place.
fn percent_near(tab: BrowserTab, x: F64, y: F64, reach: F64, passes: fn(TestColor) -> Bool) -> Int {
  offsets = List.filled_by(10, k => (F64(k) / 4.5 - 1.0) * reach)
  offsets.sum(down => offsets.count(across => passes(color_at(tab, x + across, y + down))))
}

fn is_silver(color: TestColor) -> Bool { color.r > 70 and color.b > color.r }

test "the school is in the middle of the first screen, with open water around it" {
  set_time_limit(2m)
  tab = open_sea()
  expect percent_near(tab, 0.0, 0.0, 9.0, is_silver) > 10
  expect percent_near(tab, 28.0, 0.0, 2.0, is_water) == 100
}

fn point_at(tab: BrowserTab, x: F64, y: F64) {
  tab.point_at(css("canvas"), 480.0 + x * 8.0, 300.0 + y * 8.0)
}

// Presses, and draws a circle in two seconds without letting go.
fn draw_ring(tab: BrowserTab, x: F64, y: F64, radius: F64) {
  point_at(tab, x + radius, y)
  tab.pointer_down()
  for k in 1..=22 {
    angle = F64(k) / 20.0 * tau
    point_at(tab, x + angle.cos() * radius, y + angle.sin() * radius)
    wait(90ms)
  }
}

fn is_fizz(color: TestColor) -> Bool { color.g > 150 and color.b > 150 }

test "bubbles rise where the pointer was dragged" {
  set_time_limit(5m)
  tab = open_sea()
  draw_ring(tab, -34.0, -8.0, 10.0)
  look(tab)
  for (x, y) in [(-44.0, -8.0), (-34.0, 2.0), (-34.0, -18.0)] {
    expect percent_near(tab, x, y, 0.7, is_fizz) > 80
  }

  expect percent_near(tab, -34.0, -8.0, 2.0, is_fizz) == 0
}

test "a browser with no GPU is told so" { expect open_tab("/").is_visible(no_gpu) }

test "the sea comes back after the GPU has been lost" {
  set_time_limit(2m)
  tab = open_sea()
  expect is_water(color_at(tab, 45.0, 0.0)) and not tab.is_visible(no_gpu)

  tab.lose_gpu(missing_for: 1s)
  wait(2500ms)
  look(tab)
  expect is_water(color_at(tab, 45.0, 0.0)) and not tab.is_visible(no_gpu)
}
