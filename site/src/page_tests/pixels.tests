// Helpers that read the picture, at places that are given as in player.tests.
import test_tabs { BrowserTab, TestColor, css }
import ./player { pixel_of }

pub fn color_at(tab: BrowserTab, x: F64, y: F64) -> TestColor {
  (left, top) = pixel_of(x, y)
  tab.color_at(css("canvas"), left, top)
}

// How many of 100 pixels pass a test. They're spread over a square around a place.
pub fn percent_near(
  tab: BrowserTab,
  x: F64,
  y: F64,
  reach: F64,
  passes: fn(TestColor) -> Bool,
) -> Int {
  offsets = List.filled_by(10, k => (F64(k) / 4.5 - 1.0) * reach)
  offsets.sum(down => offsets.count(across => passes(color_at(tab, x + across, y + down))))
}

// ## What things look like by day

pub fn is_water(color: TestColor) -> Bool {
  color.r < 50 and 45 < color.g < 125 and 55 < color.b < 135
}

pub fn is_silver(color: TestColor) -> Bool { color.r > 70 and color.b > color.r }

pub fn is_bright(color: TestColor) -> Bool { color.g > 150 and color.b > 150 }

pub fn is_whale(color: TestColor) -> Bool { color.r < 50 and color.g < 72 and color.b < 90 }
pub fn is_flipper(color: TestColor) -> Bool { color.r > 80 and color.g > 150 and color.b > 150 }
pub fn is_pink(color: TestColor) -> Bool { color.r > 170 and color.g < 150 and color.b < 160 }
pub fn is_white(color: TestColor) -> Bool { min(color.r, min(color.g, color.b)) > 170 }

pub fn is_gold(color: TestColor) -> Bool {
  color.r > 180 and color.r > color.b + 20 and color.g > 170
}

pub fn is_amber(color: TestColor) -> Bool {
  color.r > 200 and color.r > color.g + 15 and color.r > color.b + 40
}
