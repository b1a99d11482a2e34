// Helpers that read the page's words and numbers.
import test_tabs { BrowserTab, css }

// ## The advice and the breath

pub const gathering = "The herring are gathering…"
pub const invitation = "Hold and draw a spiral around the herring. Let go to lunge."
pub const closing_in = "Close in gently. Amber bubbles are about to give way."
pub const rising = "The whale is rising…"
pub const on_its_own = "The whale is hunting on its own. Press to take over."

pub fn advice(tab: BrowserTab) -> Text { tab.texts(css("footer p[role=status]")).join("") }
pub fn air(tab: BrowserTab) -> Int { number(tab.attribute(css("progress"), "value") else "") }

// A number has to be written with its commas.
fn number(text: Str) -> Int {
  value = text.replace(",", "").to_int() else panic("{text} isn't a number")
  expect text == value.with_commas()
  value
}

fn numbers(tab: BrowserTab, selector: Str) -> List<Int> {
  tab.texts(css(selector)).map(text => number(text))
}

// ## The report

pub data Counts { caught: Int, broke_out: Int, missed: Int }

pub fn Counts.total(self) -> Int { @caught + @broke_out + @missed }

pub fn report(tab: BrowserTab) -> Counts {
  [caught, broke_out, missed] = numbers(tab, ".report dd") else panic("there's no report")
  Counts { caught, broke_out, missed }
}

pub fn verdict(tab: BrowserTab) -> Text { tab.texts(css(".report p")).join("") }
