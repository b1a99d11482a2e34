// Plays one hunt. A catch of none is an interrupted touch.
fn play(edit trip: Trip, caught: u32?) {
  trip.open()
  trip.follow(:blowing)
  trip.follow(if caught is none { :giving_up } else { :gulping })
  if caught is some(count) { trip.score(count) }
  trip.follow(:cruising)
}

test "a trip is five hunts in order, and its total is the sum of their catches" {
  var trip = Trip(), seen = List<Text>()
  catches: List<u32?> = [19_000, none, 300, 20, 1]
  for caught in catches {
    expect trip.stage == :gathering and trip.plan().shape == trip.leg().shape
    seen.push("{trip.number()} {trip.leg().name} {trip.total()}")
    play(edit trip, caught)
  }

  expect seen == [
    "1 Resting 0", "2 Running 19000", "3 Split 19000", "4 Scattered 19300", "5 Strung out 19320",
  ]
  expect trip.stage == :finished
    and trip.catches == [19_000, 0, 300, 20, 1]
    and trip.total() == 19_321
    and trip.stars() == 1
}

test "a hunt keeps its number until its lunge is over" {
  var trip = Trip()
  trip.open()
  trip.follow(:rising)
  trip.score(7)
  trip.follow(:gulping)
  expect trip.number() == 1 and trip.total() == 7
  trip.follow(:cruising)
  expect trip.number() == 2
}

test "a catch at the goal earns a star, and one fish fewer doesn't" {
  leg = each(legs)
  expect leg.is_starred_by(leg.goal) and not leg.is_starred_by(leg.goal - 1)
}

test "each gathering is looked at four times a second, and is overdue within twelve seconds" {
  var trip = Trip()
  for _ in 0..2 {
    var looks = 0
    while not trip.is_overdue() {
      trip.step()
      looks += Int(trip.take_look())
    }

    expect 11 * 4 < looks < 12 * 4
    play(edit trip, 5)
  }
}
