// Which presses draw a net, and when they stop. test/lost_release.py has those whose release the
// page never sees.
import test_tabs { css, wait }
import ./player { open_sea, point_at, skip_ahead }
import ./shown { Figures, advice, air, closing_in, figures, has_report, invitation }

with test_tabs

test "a second finger is ignored, and a touch that's interrupted makes no lunge" {
  set_time_limit(40m)
  tab = open_sea()
  tab.finger_down(css("canvas"), 480.0, 300.0)
  tab.finger_down(css("canvas"), 100.0, 300.0, finger: 2)
  tab.finger_move(css("canvas"), 200.0, 200.0, finger: 2)
  tab.finger_up(finger: 2)
  skip_ahead(tab, 300ms)
  expect air(tab) == 420 and advice(tab) == closing_in

  tab.cancel_touch()
  skip_ahead(tab, 1200ms)
  expect figures(tab) == Figures {} and not has_report(tab)
  expect advice(tab) == invitation
}

test "a press that's still held goes on drawing after its tab was hidden and shown" {
  set_time_limit(40m)
  tab = open_sea()
  point_at(tab, -20.0, 0.0)
  tab.pointer_down()
  skip_ahead(tab, 100ms)
  tab.hide()
  wait(1s)
  tab.show()
  point_at(tab, 20.0, 0.0)
  skip_ahead(tab, 500ms)
  expect air(tab) < 420 and advice(tab) == closing_in
}
