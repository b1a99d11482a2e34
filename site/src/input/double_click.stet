// Makes a double click on a button count once, wherever its second press lands.

// For this long after a button has been clicked or tapped, a press is the rest of a double click.
const double_click_ms = 500.0

// When a click or a tap last chose a button.
var clicked_at: F64? = none

// Whether the latest press came too soon after that.
pub var is_second_press = false

// Every press is judged here as it begins, since a button's click doesn't say when that was.
pub fn judge_press(press: PointerEvent) {
  @is_second_press = @clicked_at is some(time) and press.time_stamp < time + double_click_ms
}

// Returns false if a button should ignore this click, and otherwise starts the half second.
pub fn accept(click: PointerEvent) -> Bool {
  // A key's click has a count of 0, and neither waits for the half second nor starts it.
  if click.click_count == 0 { return true }
  if @is_second_press { return false }
  @clicked_at = click.time_stamp
  true
}
