// Which presses draw a net, and when they stop. test/lost_release.py has those whose release the
// page never sees.
import test_tabs { css, wait }
import ./player { click_at, open_saved, open_sea, point_at, skip_ahead, wait_for_advice }
import ./shown {
  Figures, advice, air, closing_in, figures, has_report, invitation, report, starless_rows,
  table_rows,
}

with test_tabs

test "a second finger is ignored, and a touch that's interrupted makes no lunge" {
  set_time_limit(40m)
  tab = open_sea()
  tab.finger_down(css("canvas"), 480.0, 300.0)
  tab.finger_down(css("canvas"), 100.0, 300.0, finger: 2)
  tab.finger_move(css("canvas"), 200.0, 200.0, finger: 2)
  tab.finger_up(finger: 2)
  skip_ahead(tab, 300ms)
  expect air(tab) == 420 and advice(tab) == closing_in

  tab.cancel_touch()
  skip_ahead(tab, 1200ms)
  expect figures(tab) == Figures {} and not has_report(tab)
  expect advice(tab) == invitation
}

test "a press that's still held goes on drawing after its tab was hidden and shown" {
  set_time_limit(40m)
  tab = open_sea()
  point_at(tab, -20.0, 0.0)
  tab.pointer_down()
  skip_ahead(tab, 100ms)
  tab.hide()
  wait(1s)
  tab.show()
  point_at(tab, 20.0, 0.0)
  skip_ahead(tab, 500ms)
  expect air(tab) < 420 and advice(tab) == closing_in
}

test "a press that's held at the final table begins a net once free play is chosen" {
  set_time_limit(40m)
  tab = open_saved("[1,2,3,4,5]")
  point_at(tab, 0.0, 0.0)
  tab.pointer_down()
  skip_ahead(tab, 500ms)
  expect table_rows(tab) == starless_rows([1, 2, 3, 4, 5])

  tab.press_in("Free play", "enter")
  wait_for_advice(tab, closing_in, within: 300ms)
  expect air(tab) == 420
  tab.pointer_up()
  skip_ahead(tab, 1200ms)
  expect report(tab).total() == 30_000
}

test "a click that's over during a lunge makes no second lunge" {
  set_time_limit(40m)
  tab = open_sea()
  click_at(tab, 0.0, 0.0)
  skip_ahead(tab, 1500ms)
  first = report(tab)
  expect advice(tab) == "Gulp!"

  click_at(tab, 0.0, 0.0)
  skip_ahead(tab, 3500ms)
  expect report(tab) == first and figures(tab).last_catch == first.caught
  expect air(tab) == 420 and advice(tab) == invitation
}
