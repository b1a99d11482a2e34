// Lunges in free play, both the player's and those of a whale that's left alone.
import test_tabs { becomes_true, css }
import ./pixels { is_bright, percent_near }
import ./player { click_at, draw_spiral, look, open_sea, skip_ahead, wait_for_hunt }
import ./shown {
  Counts, Figures, advice, air, at_hunt, catch_label, figures, has_report, invitation, labels,
  on_its_own, progress, report, rising, verdict, within_reach,
}

with test_tabs

test "a lunge's catch leaves the sea, is shown, and is remembered" {
  set_time_limit(40m)
  tab = open_sea()
  expect labels(tab, ".figures") == ["in the sea", "last catch", "your best", "best trip"]
  expect figures(tab) == Figures {} and air(tab) == 420
  expect advice(tab) == invitation

  click_at(tab, 0.0, 0.0)
  skip_ahead(tab, 500ms)
  expect advice(tab) == rising and tab.has_text(css(".tally"), "within reach")
  expect 2000 < within_reach(tab) < 6000

  skip_ahead(tab, 1s)
  caught = figures(tab).last_catch
  expect 2000 < caught < 6000
  expect figures(tab) == Figures { in_sea: 30_000 - caught, last_catch: caught, your_best: caught }
  expect tab.texts(css(".tally")) == ["{caught.with_commas()} caught"]
  expect labels(tab, ".report") == ["caught", "broke out", "missed"]
  expect report(tab) == Counts { caught, broke_out: 0, missed: 30_000 - caught }

  // A lunge in empty water is the last catch, but isn't the best. Newcomers arrive meanwhile.
  skip_ahead(tab, 1800ms)
  expect verdict(tab) == "Most were outside the mouth."
  click_at(tab, -30.0, -5.0)
  skip_ahead(tab, 100ms)
  expect not has_report(tab)
  skip_ahead(tab, 1100ms)
  expect report(tab).total() == figures(tab).in_sea + figures(tab).last_catch
  expect figures(tab).in_sea > 30_000 - caught and figures(tab).last_catch < 100

  tab.reload()
  expect figures(tab) == Figures { your_best: caught }
}

test "a long scribble runs out of breath" {
  set_time_limit(40m)
  tab = open_sea()
  draw_spiral(tab, 0.0, 0.0, 34.0, 34.0, turns: 6.0)
  expect air(tab) == 0 and advice(tab) == "Out of breath. Let go!"
}

test "the whale draws a net on its own, its catch isn't the viewer's best, and a trip can follow" {
  set_time_limit(40m)
  tab = open_sea(is_drawn: true)
  skip_ahead(tab, 16s)
  look(tab)
  expect advice(tab) == on_its_own
  expect percent_near(tab, -1.0, 5.0, 4.0, is_bright) > 30

  skip_ahead(tab, 2s)
  expect figures(tab).last_catch > 15_000 and figures(tab).your_best == 0
  expect catch_label(tab) == "whale's catch" and not has_report(tab)

  // A trip can be started by keyboard, once that lunge is over.
  tab.press("tab")
  tab.press("enter")
  expect tab.is_focused("Start a trip") and tab.is_disabled("Start a trip")
  expect becomes_true(3s, () => tab.is_enabled("Start a trip")) and progress(tab) is none
  tab.press("enter")
  wait_for_hunt(tab)
  expect progress(tab) == at_hunt(1) and air(tab) == 420
}

test "a quick click takes over from the whale, and makes a lunge that's the viewer's own" {
  set_time_limit(40m)
  tab = open_sea()
  skip_ahead(tab, 7200ms)
  expect advice(tab) == on_its_own

  click_at(tab, 0.0, 0.0)
  skip_ahead(tab, 1400ms)
  caught = figures(tab).last_catch
  expect caught > 1000
  expect figures(tab) == Figures { in_sea: 30_000 - caught, last_catch: caught, your_best: caught }
}

test "a report lasts until the whale begins a net of its own, and the catch lasts longer" {
  set_time_limit(40m)
  tab = open_sea()
  click_at(tab, 0.0, 0.0)
  skip_ahead(tab, 25s)
  caught = report(tab).caught

  skip_ahead(tab, 2s)
  expect advice(tab) == on_its_own and not has_report(tab) and catch_label(tab) == "last catch"
  expect caught > 2000 and figures(tab).last_catch == caught and figures(tab).your_best == caught
}

test "the whale's catch is called the last catch again once the player has lunged" {
  set_time_limit(40m)
  tab = open_sea()
  skip_ahead(tab, 21s)
  expect catch_label(tab) == "whale's catch"
  expect figures(tab).last_catch > 15_000 and figures(tab).your_best == 0

  click_at(tab, 0.0, 0.0)
  skip_ahead(tab, 1200ms)
  expect catch_label(tab) == "last catch" and figures(tab).last_catch == report(tab).caught
}
