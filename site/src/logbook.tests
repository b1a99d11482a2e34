with Storage = page.FakeStorage.new()

// What can happen in one tab. A tab that isn't given a frame is hidden, or has been closed.
type Deed = open | lose_gpu | start | leave | press | frame(Progress)

// What a frame's steps do to the tab's own net, or to its press.
type Progress = nothing | begin | interrupt | gulp(u8)

type Tab { book: Logbook, trip: Trip? = none, has_pressed: Bool = false }

fn Tab.new() -> Tab {
  var tab = Tab { book: Logbook() }
  tab.start_afresh()
  tab
}

fn Tab.start_afresh(edit self) { (@trip, @has_pressed) = (@book.come_back(), false) }

// Returns false if there was nothing for it to happen to.
fn Tab.step(edit self, progress: Progress) -> Bool {
  if edit @trip is some(trip) {
    match progress {
      :begin if trip.stage == :gathering and @has_pressed => {
        @has_pressed = false
        trip.open()
        trip.follow(:blowing)
        return true
      }
      :interrupt if trip.stage == :hunting => trip.follow(:giving_up)
      :gulp(caught) if trip.stage == :hunting => trip.score(caught)
      else => return false
    }

    trip.follow(:cruising)
    return true
  }

  false
}

// The browser's one trip, as a player would tell it: its scores, and whose net has yet to be
// scored.
type Story { scores: List<u32>? = none, netter: Int? = none }

fn Story.score(edit self, caught: u32) {
  if @netter is not none and edit @scores is some(scores) { scores.push(caught) }
  @netter = none
}

// After each deed, a tab that draws has to show just the scores that the story has.
fn play(deeds: [(Int, Deed)]) {
  var tabs = List.filled_by(3, _ => Tab()), story = Story {}, latest_player = 2
  for (who, deed) in deeds {
    edit tab = tabs[who]
    match deed {
      :open => {
        tab = Tab()
        story.score(0)
      }
      :lose_gpu => {
        tab.start_afresh()
        if story.netter == who { story.score(0) }
      }
      :start | :leave => {
        if tab.trip?.stage == :hunting { continue }
        tab.trip = if deed == :start { Trip() } else { none }
        tab.book.choose(tab.trip)
        story = Story { scores: tab.trip?.catches }
      }
      :press => {
        tab.has_pressed = true
        if story.netter != who { story.score(0) }
      }
      :frame(progress) => {
        has_moved = tab.step(progress)
        if not tab.book.follow(tab.trip) {
          expect story.netter != who
          tab.start_afresh()
        } else if has_moved and progress == :begin {
          expect story.netter is none and latest_player == who
          story.netter = who
        } else if has_moved {
          expect story.netter == who
          story.score(if progress is :gulp(caught) { caught } else { 0 })
        }
      }
    }

    if deed is :open | :start | :leave | :press { latest_player = who }
    if deed != :press { expect tab.trip?.catches == story.scores }
  }
}

type Who = Int where 0 <= it <= 2

// A net takes several deeds in a row, which would seldom be drawn one at a time.
type Move = just(Deed) | net | whole_hunt(u8)

test "every tab shows the same scores, which never change, whatever the others do" (
  moves: List<(Who, Move)>,
) {
  var deeds: List<(Int, Deed)> = [(0, :start)]
  for (who, move) in moves {
    if move is :just(deed) {
      deeds.push((who, deed))
      continue
    }

    deeds.extend([(who, :frame(:nothing)), (who, :press), (who, :frame(:begin))])
    if move is :whole_hunt(caught) { deeds.push((who, :frame(:gulp(caught)))) }
  }

  // At the end they're all looked at.
  for who in 0..3 { deeds.push((who, :frame(:gulp(9)))) }
  play(deeds)
}
