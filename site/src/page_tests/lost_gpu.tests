// A browser that has no GPU, or that takes it away for a while.
import test_tabs { open_tab }
import ./pixels { color_at, is_water }
import ./player { click_at, look, open_saved, open_sea, point_at, skip_ahead }
import ./shown {
  Figures, advice, air, at_hunt, closing_in, figures, invitation, progress, within_reach,
}

with test_tabs

const no_gpu = "This page needs a browser that has WebGPU."

test "a browser with no GPU is told so" { expect open_tab("/").is_visible(no_gpu) }

test "the sea comes back after the GPU has been lost" {
  set_time_limit(40m)
  tab = open_sea(is_drawn: true)
  expect is_water(color_at(tab, 45.0, 0.0)) and not tab.is_visible(no_gpu)

  tab.lose_gpu(missing_for: 1s)
  skip_ahead(tab, 2500ms)
  look(tab)
  expect is_water(color_at(tab, 45.0, 0.0)) and not tab.is_visible(no_gpu)
}

test "a click while there's no GPU makes no lunge in the sea that comes back" {
  set_time_limit(40m)
  tab = open_sea()
  tab.lose_gpu(missing_for: 1s)
  skip_ahead(tab, 500ms)
  click_at(tab, 0.0, 0.0)
  skip_ahead(tab, 3s)
  expect figures(tab) == Figures {}
}

test "a new sea takes the pointer as it is, whatever it did in the old one or since" {
  set_time_limit(40m)
  (was_down, is_down) = (each(false, true), each(false, true))
  tab = open_sea()
  point_at(tab, 0.0, 0.0)
  if was_down { tab.pointer_down() }
  skip_ahead(tab, 100ms)

  tab.lose_gpu(missing_for: 1s)
  skip_ahead(tab, 500ms)
  if not was_down { tab.pointer_down() }
  point_at(tab, 28.0, 0.0)
  if not is_down { tab.pointer_up() }
  skip_ahead(tab, 1900ms)
  expect air(tab) == 420
  if is_down {
    expect advice(tab) == closing_in

    // The ring is in open water, and no longer over the school.
    expect within_reach(tab) < 100
  } else {
    expect advice(tab) == invitation
  }
}

test "while there's no GPU, a trip is still shown, and can't be left" {
  set_time_limit(40m)
  tab = open_saved("[17000,2]")
  third_hunt = at_hunt(3, total: 17_002, stars: 1)
  tab.lose_gpu(missing_for: 1s)
  skip_ahead(tab, 500ms)
  expect progress(tab) == third_hunt and tab.is_disabled("Leave trip")

  tab.press_in("Leave trip", "enter")
  skip_ahead(tab, 2s)
  expect progress(tab) == third_hunt and tab.is_enabled("Leave trip")
}
