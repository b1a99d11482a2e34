// Plays one hunt. A catch of none is an interrupted touch.
fn play(edit trip: Trip, caught: u32?) {
  trip.open()
  trip.keep_up_with(:blowing)
  trip.keep_up_with(if caught is none { :giving_up } else { :gulping })
  if caught is some(count) { trip.score(count) }
  trip.keep_up_with(:cruising)
}

test "a trip is five hunts in order, and its total is the sum of their catches" {
  var trip = Trip(), seen = List<Text>()
  catches: List<u32?> = [19_000, none, 300, 20, 1]
  for caught in catches {
    expect trip.stage == :gathering and trip.plan().shape == trip.leg().shape
    seen.push("{trip.number()} {trip.leg().name} {trip.total()}")
    play(edit trip, caught)
  }

  expect seen == [
    "1 Resting 0", "2 Running 19000", "3 Split 19000", "4 Scattered 19300", "5 Strung out 19320",
  ]
  expect trip.stage == :finished
    and trip.catches == [19_000, 0, 300, 20, 1]
    and trip.total() == 19_321
    and trip.stars() == 1
}

test "a hunt keeps its number until its lunge is over" {
  var trip = Trip()
  trip.open()
  trip.keep_up_with(:rising)
  trip.score(7)
  trip.keep_up_with(:gulping)
  expect trip.number() == 1 and trip.total() == 7
  trip.keep_up_with(:cruising)
  expect trip.number() == 2
}

test "a catch at the goal earns a star, and one fish fewer doesn't" {
  leg = each(legs)
  expect leg.is_starred_by(leg.goal) and not leg.is_starred_by(leg.goal - 1)
}

test "each gathering is looked at four times a second, and is overdue within twelve seconds" {
  var trip = Trip()
  for _ in 0..2 {
    var looks = 0
    while not trip.is_overdue() {
      trip.step()
      looks += Int(trip.take_look())
    }

    expect 11 * 4 < looks < 12 * 4
    play(edit trip, 5)
  }
}

// The hunt, the stage and the catches that a trip would come back with.
fn come_back(trip: Trip) -> (Int, Stage, List<u32>) {
  back = trip.in_fresh_sea() else panic("the trip didn't come back")
  (back.number(), back.stage, back.catches)
}

test "a trip comes back at its hunt, or at the next once a net has begun" {
  var trip = Trip()
  play(edit trip, 30_000)
  expect come_back(trip) == (2, :gathering, [30_000])
  trip.open()
  expect come_back(trip) == (2, :gathering, [30_000])
  trip.keep_up_with(:blowing)
  expect come_back(trip) == (3, :gathering, [30_000, 0])
  trip.score(7)
  expect come_back(trip) == (3, :gathering, [30_000, 7])
}

test "a trip comes back finished once its fifth net has begun" {
  var trip = Trip.resume([1, 2, 3, 4]) else panic("the trip didn't come back")
  trip.open()
  trip.keep_up_with(:blowing)
  expect come_back(trip) == (5, :finished, [1, 2, 3, 4, 0])
  trip.score(5)
  expect come_back(trip) == (5, :finished, [1, 2, 3, 4, 5])
}

test "six catches, or one of more than the sea holds, are no trip" {
  expect Trip.resume([1, 2, 3, 4, 5, 6]) is none and Trip.resume([1, 30_001]) is none
}
