// The best catch and the best trip, which only ever go up, and what counts toward each.
import storage
import ./trip { Trip }

// This area outlasts a browser that's killed.
live saved_catch = storage.slot("best catch", 0, area: :unsent)
live saved_trip = storage.slot("best trip", 0, area: :unsent)

// Older saves have them here.
live older_catch = storage.slot("best catch", 0)
live older_trip = storage.slot("best trip", 0)

live highest_catch = best(@saved_catch, @older_catch)
live highest_trip = best(@saved_trip, @older_trip)

pub live best_catch = @highest_catch.value
pub live best_trip = @highest_trip.value

// A person's lunge counts, in a trip or not. What the whale catches on its own isn't anyone's best.
pub fn count_lunge(caught: Int, is_by_person: Bool) {
  if is_by_person { @highest_catch.raise_to(caught) }
}

// Counts what's new in a trip since it was `earlier`. That includes its catches, since a trip that
// has come back may have one whose lunge the page had no time to count.
pub fn count_trip(latest: Trip, earlier: Trip?) {
  if latest.catches != earlier?.catches and latest.catches.max() is some(most) {
    @highest_catch.raise_to(most)
  }

  if latest.stage == :finished and latest != earlier { count_total(latest) }
}

fn count_total(finished: Trip) {
  proved require finished.stage == :finished

  @highest_trip.raise_to(finished.total())
}

helper best(saved: storage.slot<Int>, older: storage.slot<Int>) {
  var highest = 0
  pub live value = max(@highest, max(saved.value, older.value))

  pub fn raise_to(score: Int) {
    most = max(@value, score)
    @highest = most
    saved.change(it => it = max(it, most))
  }

  // A lower one may be saved by another tab, or put back after a kill.
  task keep {
    restart on saved.value, older.value

    @highest = @value
    if saved.value < @value { raise_to(@value) }
  }
}
