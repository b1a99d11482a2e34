// Keeps the trip in the browser, so that it can come back and every tab shows the same one. What's
// saved is a list of its catches, a `Netting` while a net has yet to be scored, or null in free
// play.
//
// A tab takes a new turn when it's opened or played, and a net only lasts for the turn that it was
// begun in. No turn comes twice, so a net that has been cut short scores 0 for good.
import json { Json }
import page
import uuid
import ./trip { Trip }

const key = "trip"

// This area outlasts a browser that's killed, as a phone's often is.
const area = page.StorageArea.unsent

// The turn is kept apart, since what's put back after a kill mustn't bring an old one with it.
const turn_key = "turn"
const turn_area = page.StorageArea.local

// How a trip is saved while it's `hunting`. `catches` are those from before its net.
data Netting { catches: List<u32>, turn: Text }
Netting is Json { is_saved = true }

// What the browser held, and the trip that this stood for in the turn that the browser was in.
data Sight { text: Text? = none, stood_for: Trip? = none }

// One tab's view of what's saved. `trip` is as this tab last saved it or caught up with it, and is
// right even if the browser couldn't save it. It's only ever `hunting` with this tab's own net.
pub type Logbook { trip: Trip? = none, turn: Text = "", seen: Sight = Sight {} }

// A tab's trip is out of date once another tab has played it, left it or cut its net short.
pub type Standing = up_to_date | out_of_date

// For a page that has just been opened.
pub fn Logbook.new() -> Logbook {
  var opened = Logbook {}
  opened.take_turn()
  opened
}

// Cuts short any other tab's net. Removing the turn does that too, if a new one can't be saved.
pub fn Logbook.take_turn(edit self) {
  if Storage.get(turn_area, turn_key) == @turn { return }
  @turn = uuid.v4(Random.bytes(16)).text()
  if not Storage.set(turn_area, turn_key, @turn) { _ = Storage.set(turn_area, turn_key, none) }
}

// False once another tab has been opened or played. A browser that can't save lets any tab play.
pub fn Logbook.has_turn(self) -> Bool { (Storage.get(turn_area, turn_key) else @turn) == @turn }

// The trip for a fresh sea. That's the end of this tab's net, but not of another's.
pub fn Logbook.come_back(edit self) -> Trip? {
  _ = @catch_up()
  back = try @trip?.in_fresh_sea()
  if @trip?.stage == :hunting { @save(back) }
  back
}

// Saves a trip if it has got any further. So a page that's idle never writes over another's trip.
pub fn Logbook.save_progress(edit self, latest: Trip?) -> Standing {
  claim before Logbook.save(_, _) {
    last Logbook.catch_up returned :up_to_date and last Logbook.has_turn returned true
  }

  if @catch_up() == :out_of_date { return :out_of_date }
  if latest?.breaths == @trip?.breaths and latest?.catches == @trip?.catches { return :up_to_date }
  if not @has_turn() { return :out_of_date }
  @save(latest)
  :up_to_date
}

pub fn Logbook.choose(edit self, chosen: Trip?) {
  @take_turn()
  @save(chosen)
}

// Takes in anything that this tab didn't do itself, and says how it stood until then.
fn Logbook.catch_up(edit self) -> Standing {
  sight = look()
  if sight == @seen { return :up_to_date }
  (@trip, @seen) = (sight.stood_for, sight)
  :out_of_date
}

fn Logbook.save(edit self, latest: Trip?) {
  // The last thing that's asked of the browser is to forget, unless it has taken this very trip.
  claim before Storage.set(_, _, text) { text is none or text == to_text(latest, old @turn) }
  claim last Storage.set(_, _, text) returned is_saved and (is_saved or text is none)

  @trip = latest

  // Other tabs would show a 0 for a net whose turn couldn't be saved. And an older save would bring
  // back a trip that was left, or one that's short of a catch.
  is_kept =
    Storage.get(turn_area, turn_key) == @turn and Storage.set(area, key, to_text(latest, @turn))
  if not is_kept { _ = Storage.set(area, key, none) }
  @seen = look()
}

fn look() -> Sight {
  text = Storage.get(area, key)
  Sight { text, stood_for: from_text(text, Storage.get(turn_area, turn_key)) }
}

fn to_text(latest: Trip?, turn: Str) -> Text {
  under_way = latest else return "null"
  catches = under_way.catches
  if under_way.stage == :hunting {
    json.encode(Netting { catches, turn })
  } else {
    json.encode(catches)
  }
}

// `turn` is the one that the browser is in now.
fn from_text(text: Str?, turn: Str?) -> Trip? {
  saved = try text
  if json.try_decode<Netting>(saved) is some(net) {
    return Trip.resume(net.catches, is_cut_short: turn != net.turn)
  }

  Trip.resume(try json.try_decode<List<u32>>(saved))
}

// Whenever a trip is saved, it reads back in any later turn with every catch that it had, the same
// total, and no breath given back.
pub proof fn trip_reads_back(was: Trip, turn: Str, later: Str?) {
  require later != turn
  claim from_text(to_text(was, turn), later) is some(back)
    and back.catches.size >= was.catches.size
    and back.catches[..was.catches.size] == was.catches
    and back.total() == was.total()
    and back.breaths == was.breaths
    and (back.stage == :finished) == (was.breaths == 5)
}

// Till then it reads as just the catches that have been scored, with nothing for a net under way.
pub proof fn no_score_is_read_early(was: Trip, turn: Str) {
  claim from_text(to_text(was, turn), turn)?.catches == was.catches
}

pub proof fn free_play_reads_back(turn: Str, later: Str?) {
  claim from_text(to_text(none, turn), later) is none and from_text(none, later) is none
}
