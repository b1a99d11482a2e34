// "Your best" and "Best trip". test/killed_browser.py kills a real browser to try them.
import test_tabs { BrowserTab, css, wait }
import ./player {
  click_at, draw_good_net, open_saved, open_sea, reload, save_from_elsewhere, skip_ahead,
  start_trip, wait_for_hunt,
}
import ./shown {
  Figures, advice, at_hunt, bests, figures, has_report, invitation, is_free_play, progress, report,
  starless_rows, table_rows,
}

with test_tabs

test "leaving a trip goes back to free play, and keeps a best catch" {
  set_time_limit(40m)
  tab = open_sea()
  tab.store(:local, "best catch", "12000")
  tab.reload()
  skip_ahead(tab, 200ms)
  expect figures(tab) == Figures { your_best: 12_000 }

  start_trip(tab)
  wait_for_hunt(tab)
  draw_good_net(tab)
  expect tab.is_disabled("Leave trip")
  tab.pointer_up()
  skip_ahead(tab, 1200ms)
  caught = figures(tab).last_catch
  expect caught >= 16_000 and figures(tab).your_best == caught and tab.is_disabled("Leave trip")
  expect progress(tab) == at_hunt(1, total: caught, stars: 1)
  skip_ahead(tab, 2s)

  // A button never lunges, and the report lasts until the next trip begins.
  tab.click("Leave trip")
  skip_ahead(tab, 200ms)
  expect progress(tab) is none and advice(tab) == invitation and report(tab).caught == caught

  skip_ahead(tab, 400ms)
  tab.click("Start a trip")
  skip_ahead(tab, 400ms)
  expect progress(tab) == at_hunt(1)
  expect not has_report(tab) and bests(tab) == (caught, 0)
}

test "a fifth catch that has only just been shown comes back, and counts for both bests" {
  set_time_limit(40m)
  tab = open_saved("[1,2,3,4]")
  wait_for_hunt(tab)
  click_at(tab, 0.0, 0.0)
  while progress(tab)?.total == 10 and figures(tab).last_catch == 0 { wait(20ms) }
  caught = max((progress(tab)?.total else panic("the trip has gone")) - 10, figures(tab).last_catch)
  expect caught > 500 and figures(tab).best_trip == 0

  tab.reload()
  expect tab.name_of(css("table")) == "Catches"
  expect tab.texts(css("th")) == ["Hunt", "Goal", "Catch", "Star"]
  expect table_rows(tab) == starless_rows([1, 2, 3, 4, caught])
  expect bests(tab) == (caught, caught + 10)
}

test "a saved trip that makes no sense leaves the page in free play, with both bests" {
  set_time_limit(40m)
  tab = open_sea()
  tab.store(:local, "best catch", "12000")
  tab.store(:local, "best trip", "60000")
  saves: List<Str?> = [none, "[17000,", "", "[1,2,3,4,5,6]", "[30001]", "[-1]", "[0.5]", "7"]
  for saved in saves {
    tab.store(:unsent, "trip", saved)
    reload(tab)
    expect is_free_play(tab) and bests(tab) == (12_000, 60_000)
  }
}

// Reloads in free play, with nothing left of the storage that a killed browser may lose.
fn reload_as_if_killed(tab: BrowserTab) {
  for key in tab.stored_keys(:local) { tab.store(:local, key, none, is_heard: false) }
  tab.store(:unsent, "trip", "null", is_heard: false)
  reload(tab)
}

test "a best that has been shown is never lost or lowered, wherever it came from" {
  set_time_limit(40m)
  tab = open_sea()
  click_at(tab, 0.0, 0.0)
  skip_ahead(tab, 1200ms)
  caught = report(tab).caught
  reload_as_if_killed(tab)
  expect caught > 2000 and bests(tab) == (caught, 0)

  // Older saves have them here.
  tab.store(:local, "best catch", "12000", is_heard: false)
  tab.store(:local, "best trip", "60000", is_heard: false)
  reload(tab)
  expect bests(tab) == (12_000, 60_000)
  save_from_elsewhere(tab, "[1,2,3,4,5]")
  expect tab.is_visible("Another trip") and bests(tab) == (12_000, 60_000)
  reload_as_if_killed(tab)
  expect bests(tab) == (12_000, 60_000)

  // Another tab may save over them, and so may what's put back after a kill.
  save_from_elsewhere(tab, "[17000,16000,12000,15000,4920]")
  for area in [test_tabs.TabStorageArea.local, :unsent] {
    for key in ["best catch", "best trip"] { tab.store(area, key, "7") }
    skip_ahead(tab, 100ms)
    expect bests(tab) == (17_000, 64_920)
  }

  reload_as_if_killed(tab)
  expect bests(tab) == (17_000, 64_920)
}
