// This page's logbook.
import ./logbook { Logbook }
import ./trip { Trip }

var book = Logbook()

pub fn come_back() -> Trip? { @book.come_back() }
pub fn follow(latest: Trip?) -> Bool { @book.follow(latest) }
pub fn choose(chosen: Trip?) { @book.choose(chosen) }
