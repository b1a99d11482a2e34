// Where the words lie, in windows of different sizes.
import test_tabs { BrowserTab, css }
import ./player {
  bare_clicks, click_at, open_saved, open_sea, save_from_elsewhere, skip_ahead, wait_for_hunt,
}
import ./shown { figures, has_report, report }

with test_tabs

// Whether all that matches is inside a window of this size and apart, and no panel spills over.
fn are_on_screen_and_apart(tab: BrowserTab, selector: Str, width: Int, height: Int) -> Bool {
  boxes = tab.bounding_boxes(css(selector))
  for k, box in boxes {
    if box.x < 0 or box.x + box.width > F64(width) { return false }
    if box.y < 0 or box.y + box.height > F64(height) { return false }
    if boxes[..k].any(other => other.overlaps(box)) { return false }
  }

  not tab.overflows_horizontally(css("header, footer, dl, .catches"))
}

// ## An upright phone

// The words have to leave the school the rows of pixels from 125 to `clear_to`.
fn is_readable_upright(tab: BrowserTab, clear_to: F64 = 725.0) -> Bool {
  tab.resize(390, 844)
  words = "h1:not(.sr-only), h2, dt, dd, button, footer p, label, tr"
  (header, footer) = (tab.bounding_box(css("header")), tab.bounding_box(css("footer")))
  is_readable = are_on_screen_and_apart(tab, words, 390, 844)
    and header.y + header.height <= 125
    and footer.y >= clear_to
  tab.resize(960, 600)
  is_readable
}

test "on an upright phone, the words are apart and clear of the school at a gulp in free play" {
  set_time_limit(40m)
  tab = open_sea()
  click_at(tab, 0.0, 0.0)
  skip_ahead(tab, 1500ms)
  expect has_report(tab) and is_readable_upright(tab)
}

// From hunt 2 on, the last lunge's report is still showing as the hunt opens.
test "on an upright phone, the words are apart and clear of the school all through a trip" {
  set_time_limit(40m)
  tab = open_saved("[]")
  for (x, y) in bare_clicks {
    wait_for_hunt(tab)
    expect is_readable_upright(tab)
    click_at(tab, x, y)
    skip_ahead(tab, 1200ms)
    expect has_report(tab) and is_readable_upright(tab)
  }

  skip_ahead(tab, 2s)
  expect tab.is_visible("Another trip") and is_readable_upright(tab, clear_to: 540.0)
}

// ## The final table, in a window on its side

// The title and the figures mustn't be under the table's panel either.
fn is_table_readable(tab: BrowserTab, width: Int, height: Int) -> Bool {
  tab.resize(width, height)
  panel = tab.bounding_box(css("footer"))
  are_on_screen_and_apart(tab, "h1, .figures, .report dl, .report p, tr, h2, button", width, height)
    and not tab.bounding_boxes(css("h1, .figures")).any(box => box.overlaps(panel))
}

// Windows on their side, from the smallest up, on both sides of each size where the styles change.
fn unreadable_windows(tab: BrowserTab) -> List<(Int, Int)> {
  var found = List<(Int, Int)>()
  for width in [568, 600, 640, 641, 667, 832, 833, 960, 2000] {
    for height in [300, 310, 320, 328, 329, 331, 340, 375, 480, 481, 567, 639] {
      if height < width and not is_table_readable(tab, width, height) {
        found.push((width, height))
      }
    }
  }

  found
}

test "in any window on its side, the figures, the report and the final table can all be read" {
  set_time_limit(40m)
  tab = open_saved("[17000,16000,12000,15000]")
  wait_for_hunt(tab)
  click_at(tab, 0.0, 0.0)
  skip_ahead(tab, 3300ms)
  expect report(tab).total() == 30_000 and tab.count(css("tbody tr, button")) == 7
  expect unreadable_windows(tab) == []

  // These are the widest numbers that there can be.
  save_from_elsewhere(tab, "[30000,30000,30000,30000,30000]")
  expect figures(tab).best_trip == 150_000 and unreadable_windows(tab) == []
}
