// Helpers that read the page's words and numbers.
import test_tabs { BrowserTab, css }

// ## The advice and the breath

pub const gathering = "The herring are gathering…"
pub const invitation = "Hold and draw a spiral around the herring. Let go to lunge."
pub const closing_in = "Close in gently. Amber bubbles are about to give way."
pub const rising = "The whale is rising…"
pub const on_its_own = "The whale is hunting on its own. Press to take over."

pub fn advice(tab: BrowserTab) -> Text { tab.texts(css("footer p[role=status]")).join("") }
pub fn air(tab: BrowserTab) -> Int { number(tab.attribute(css("progress"), "value") else "") }

// A number has to be written with its commas.
fn number(text: Str) -> Int {
  value = text.replace(",", "").to_int() else panic("{text} isn't a number")
  expect text == value.with_commas()
  value
}

fn numbers(tab: BrowserTab, selector: Str) -> List<Int> {
  tab.texts(css(selector)).map(text => number(text))
}

// ## The figures

// The defaults are what a new player sees.
pub data Figures {
  in_sea: Int = 30_000,
  last_catch: Int = 0,
  your_best: Int = 0,
  best_trip: Int = 0,
}

pub fn figures(tab: BrowserTab) -> Figures {
  [in_sea, last_catch, your_best, best_trip] =
    numbers(tab, ".figures dd") else panic("there aren't four figures")
  Figures { in_sea, last_catch, your_best, best_trip }
}

// "Your best" and "Best trip".
pub fn bests(tab: BrowserTab) -> (Int, Int) {
  shown = figures(tab)
  (shown.your_best, shown.best_trip)
}

// The labels of the numbers in one part of the page, such as ".figures".
pub fn labels(tab: BrowserTab, part: Str) -> List<Text> {
  tab.texts(css("{part} dt")).map(label => label.lower_ascii())
}

pub fn catch_label(tab: BrowserTab) -> Text { labels(tab, ".figures")[1] }

pub fn within_reach(tab: BrowserTab) -> Int { numbers(tab, ".tally b")[0] }

// ## The report

pub data Counts { caught: Int, broke_out: Int, missed: Int }

pub fn Counts.total(self) -> Int { @caught + @broke_out + @missed }

pub fn has_report(tab: BrowserTab) -> Bool { not numbers(tab, ".report dd").is_empty() }

pub fn report(tab: BrowserTab) -> Counts {
  [caught, broke_out, missed] = numbers(tab, ".report dd") else panic("there's no report")
  Counts { caught, broke_out, missed }
}

pub fn verdict(tab: BrowserTab) -> Text { tab.texts(css(".report p")).join("") }

// ## A trip

const hunts = [
  ("Resting", 16_000), ("Running", 15_000), ("Split", 11_000), ("Scattered", 14_000),
  ("Strung out", 13_000),
]

pub data Progress { heading: Text, goal: Int, total: Int, stars: Int }

// This is none in free play, and at the final table.
pub fn progress(tab: BrowserTab) -> Progress? {
  heading = try tab.texts(css(".trip h2")).first()
  [goal, total, stars] = numbers(tab, ".trip dd") else panic("the trip hasn't three figures")
  Progress { heading, goal, total, stars }
}

// The progress that should be shown at a hunt, from 1 to 5.
pub fn at_hunt(hunt: Int, total: Int = 0, stars: Int = 0) -> Progress {
  (name, goal) = hunts[hunt - 1]
  Progress { heading: "Hunt {hunt} of 5: {name}", goal, total, stars }
}

pub fn table_rows(tab: BrowserTab) -> List<Text> { tab.texts(css("tbody tr")) }

// The rows that the final table should have, where no catch has earned a star.
pub fn starless_rows(catches: [Int]) -> List<Text> {
  List.filled_by(5, k => {
    (name, goal) = hunts[k]
    "{k + 1}. {name} {goal.with_commas()} {catches[k].with_commas()}"
  })
}

pub fn is_free_play(tab: BrowserTab) -> Bool {
  tab.count(css(".trip, table")) == 0
    and tab.is_enabled("Start a trip")
    and advice(tab) == invitation
}
