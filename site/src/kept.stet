// This page's logbook.
import ./logbook { Logbook }
import ./trip { Trip }

var book = Logbook()

pub fn take_turn() { @book.take_turn() }
pub fn has_turn() -> Bool { @book.has_turn() }
pub fn come_back() -> Trip? { @book.come_back() }
pub fn follow(latest: Trip?) -> Bool { @book.follow(latest) }
pub fn choose(chosen: Trip?) { @book.choose(chosen) }
