// The best catch and the best trip, which only ever go up.
import storage

// This area outlasts a browser that's killed.
live saved_catch = storage.slot("best catch", 0, area: :unsent)
live saved_trip = storage.slot("best trip", 0, area: :unsent)

// Earlier versions of the game saved them here.
live older_catch = storage.slot("best catch", 0)
live older_trip = storage.slot("best trip", 0)

pub live best_catch = best(@saved_catch, @older_catch)
pub live best_trip = best(@saved_trip, @older_trip)

helper best(saved: storage.slot<Int>, older: storage.slot<Int>) {
  var highest = 0
  pub live value = max(@highest, max(saved.value, older.value))

  pub fn raise_to(score: Int) {
    most = max(@value, score)
    @highest = most
    saved.change(it => it = max(it, most))
  }

  // A lower one may be saved by another tab, or put back after a kill.
  task keep {
    restart on saved.value, older.value

    @highest = @value
    if saved.value < @value { raise_to(@value) }
  }
}
