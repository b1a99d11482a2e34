// A trip comes back after a reload, a lost GPU or a closed page.
import test_tabs { BrowserTab, css }
import ./pixels { is_silver, percent_near }
import ./player {
  click_at, draw_good_net, draw_spiral, look, open_saved, open_sea, reload, skip_ahead, start_trip,
  wait_for_advice, wait_for_hunt,
}
import ./shown {
  advice, air, at_hunt, bests, figures, gathering, is_free_play, progress, report, rising,
  starless_rows, table_rows, verdict,
}

with test_tabs

// Waits until the new sea has had a few frames.
fn lose_gpu(tab: BrowserTab) {
  tab.lose_gpu(missing_for: 1s)
  skip_ahead(tab, 2300ms)
}

test "a trip comes back after a reload, a lost GPU or a closed page, until it's left" {
  set_time_limit(40m)
  var tab = open_sea()
  start_trip(tab)
  wait_for_hunt(tab)
  draw_good_net(tab)
  tab.pointer_up()
  wait_for_advice(tab, gathering, within: 4s)
  caught = report(tab).caught
  expect caught > 16_000

  for way in ["reload", "lose the GPU", "close"] {
    match way {
      "reload" => reload(tab)
      "lose the GPU" => lose_gpu(tab)
      else => {
        tab.close()
        tab = open_sea()
      }
    }

    expect progress(tab) == at_hunt(2, total: caught, stars: 1)
    wait_for_hunt(tab)
    expect air(tab) == 420 and figures(tab).best_trip == 0
  }

  // The page has no frame between the click and the reload.
  tab.click("Leave trip")
  reload(tab)
  expect is_free_play(tab) and figures(tab).your_best == caught
  tab.click("Start a trip")
  skip_ahead(tab, 200ms)
  expect progress(tab) == at_hunt(1)
}

test "a trip that came back is finished like any other, and then comes back as its table" {
  set_time_limit(40m)
  tab = open_sea()
  tab.click("Start a trip")
  wait_for_hunt(tab)
  reload(tab)
  expect progress(tab) == at_hunt(1)
  wait_for_hunt(tab)
  click_at(tab, 0.0, 0.0)
  wait_for_hunt(tab)
  var catches: List<Int> = [report(tab).caught, 0]
  tab.finger_down(css("canvas"), 480.0, 300.0)
  skip_ahead(tab, 100ms)
  tab.cancel_touch()
  wait_for_hunt(tab)

  tab.reload()
  reload(tab)
  expect progress(tab) == at_hunt(3, total: catches[0])
  for k, x in [25.0, 0.0, 0.0] {
    wait_for_hunt(tab)
    if k == 0 {
      look(tab)
      expect [-25.0, 25.0].all(side => percent_near(tab, side, 0.0, 6.0, is_silver) > 10)
      expect percent_near(tab, 0.0, 0.0, 4.0, is_silver) < 3
    }

    click_at(tab, x, 0.0)
    skip_ahead(tab, 1200ms)
    catches.push(report(tab).caught)
  }

  skip_ahead(tab, 2s)
  expect catches.count(caught => caught > 500) == 4
  expect table_rows(tab) == starless_rows(catches) and figures(tab).best_trip == catches.sum()

  reload(tab)
  click_at(tab, 20.0, 0.0)
  skip_ahead(tab, 1200ms)
  expect table_rows(tab) == starless_rows(catches)
  expect figures(tab).in_sea == 30_000 and figures(tab).last_catch == 0

  tab.click("Another trip")
  reload(tab)
  expect progress(tab) == at_hunt(1) and figures(tab).best_trip == catches.sum()
}

test "a net that's cut short scores 0, so a trip has no sixth breath" {
  set_time_limit(40m)
  tab = open_saved("[17000,2,3]")
  wait_for_hunt(tab)
  click_at(tab, 0.0, 0.0)
  skip_ahead(tab, 300ms)
  expect advice(tab) == rising
  lose_gpu(tab)
  expect progress(tab) == at_hunt(5, total: 17_005, stars: 1)

  wait_for_hunt(tab)
  tab.finger_down(css("canvas"), 480.0, 300.0)
  skip_ahead(tab, 100ms)
  reload(tab)
  expect table_rows(tab)[1..] == starless_rows([17_000, 2, 3, 0, 0])[1..]
  expect bests(tab) == (17_000, 17_005)
}

test "a trip that's left stays left, even if the GPU goes before the next frame" {
  set_time_limit(40m)
  (saved, button) = each(("[5]", "Leave trip"), ("[1,2,3,4,5]", "Free play"))
  tab = open_saved(saved)
  tab.click(button)
  lose_gpu(tab)
  expect is_free_play(tab)
  reload(tab)
  expect is_free_play(tab)
}

test "a browser that can't save still plays, and brings back no older trip" {
  set_time_limit(40m)
  tab = open_saved("[17000,2]")
  tab.set_storage_full(true)
  wait_for_hunt(tab)
  draw_spiral(tab, 25.0, 0.0, 16.0, 7.5, turns: 3.3)
  tab.pointer_up()
  wait_for_advice(tab, gathering, within: 4s)

  // This earns Split's star, though the trip has moved on to a goal that it wouldn't meet.
  caught = report(tab).caught
  expect 11_000 <= caught < 14_000 and verdict(tab) == "A fine net."

  lose_gpu(tab)
  expect progress(tab) == at_hunt(4, total: 17_002 + caught, stars: 2)
  reload(tab)
  expect is_free_play(tab)
}

test "a trip that's left while the browser can't save doesn't come back" {
  set_time_limit(40m)
  tab = open_saved("[5]")
  tab.set_storage_full(true)
  tab.click("Leave trip")
  reload(tab)
  expect is_free_play(tab)
}

test "a net that was saved in an earlier turn comes back as a catch of 0" {
  set_time_limit(40m)
  tab = open_saved(`{"catches":[17000,2],"turn":"earlier"}`)
  expect progress(tab) == at_hunt(4, total: 17_002, stars: 1) and bests(tab) == (17_000, 0)
}
