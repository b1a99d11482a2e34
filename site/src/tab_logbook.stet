// This tab's one Logbook, which both the frame loop and the input have to change. Only a var's own
// file can change it, so these functions pass their calls on. It's apart from logbook.stet, since
// rules go in files that have no vars, where they can be proved and tested without a page.
import ./logbook { Logbook, Standing }
import ./trip { Trip }

var book = Logbook()

pub fn take_turn() { @book.take_turn() }
pub fn has_turn() -> Bool { @book.has_turn() }
pub fn come_back() -> Trip? { @book.come_back() }
pub fn save_progress(latest: Trip?) -> Standing { @book.save_progress(latest) }
pub fn choose(chosen: Trip?) { @book.choose(chosen) }
