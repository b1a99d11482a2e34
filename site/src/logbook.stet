// Keeps the trip in the browser, so that it can come back. All that's saved is a list of its
// catches, or null in free play.
import json
import page
import ./trip { Trip }

const key = "trip"

// This area outlasts a browser that's killed, as a phone's often is.
const area = page.StorageArea.unsent

// One tab's view of what's saved. `catches` are what its trip would come back with, and are right
// even if the browser couldn't save them. `seen` is what the browser held when it last looked.
pub type Logbook { catches: List<u32>? = none, seen: Text? = none }

// For a page that has just been opened.
pub fn Logbook.new() -> Logbook {
  var opened = Logbook {}
  _ = opened.catch_up()
  opened
}

// The trip for a fresh sea.
pub fn Logbook.come_back(edit self) -> Trip? { Trip.resume(try @catches) }

// Takes in anything that this tab didn't save itself, and says whether there was any.
fn Logbook.catch_up(edit self) -> Bool {
  text = Storage.get(area, key)
  if text == @seen { return false }
  (@catches, @seen) = (from_text(text)?.catches, text)
  true
}

// Saves a trip if it has got any further. So a page that's idle never writes over another's trip.
// Returns false if another tab has played or left the trip, so that `latest` is out of date.
pub fn Logbook.follow(edit self, latest: Trip?) -> Bool {
  if @catch_up() { return false }
  if latest?.catches_to_keep() != @catches { @save(latest) }
  true
}

pub fn Logbook.choose(edit self, chosen: Trip?) { @save(chosen) }

fn Logbook.save(edit self, latest: Trip?) {
  // The last thing that's asked of the browser is to forget, unless it has taken this very trip.
  claim before Storage.set(_, _, text) { text is none or text == to_text(latest) }
  claim last Storage.set(_, _, text) returned is_saved and (is_saved or text is none)

  @catches = latest?.catches_to_keep()

  // An older save would bring back a trip that was left, or one that's short of a catch.
  if not Storage.set(area, key, to_text(latest)) { _ = Storage.set(area, key, none) }
  @seen = Storage.get(area, key)
}

fn to_text(latest: Trip?) -> Text {
  if latest is some(under_way) { json.encode(under_way.catches_to_keep()) } else { "null" }
}

fn from_text(text: Str?) -> Trip? { Trip.resume(try json.try_decode<List<u32>>(try text)) }

// Whenever a trip is saved, it reads back with every catch that it had, the same total, and no
// breath given back.
pub proof fn trip_reads_back(was: Trip) {
  claim from_text(to_text(was)) is some(back)
    and back.catches.size >= was.catches.size
    and back.catches[..was.catches.size] == was.catches
    and back.total() == was.total()
    and back.breaths == was.breaths
    and (back.stage == :finished) == (was.breaths == 5)
}

pub proof fn free_play_reads_back() {
  claim from_text(to_text(none)) is none and from_text(none) is none
}
