with Storage = page.FakeStorage.new()

// What can happen in one tab. A tab that isn't given a frame is hidden, or has been closed.
type Deed = open | lose_gpu | start | leave | press | frame(Progress)

// What a frame's steps do to the tab's own net, or to its press.
type Progress = nothing | begin | interrupt | gulp(u8)

type Tab { book: Logbook, trip: Trip? = none, has_pressed: Bool = false }

fn Tab.new() -> Tab {
  var tab = Tab { book: Logbook() }
  tab.start_afresh()
  tab
}

fn Tab.start_afresh(edit self) { (@trip, @has_pressed) = (@book.come_back(), false) }

// Returns false if there was nothing for it to happen to.
fn Tab.step(edit self, progress: Progress) -> Bool {
  if edit @trip is some(trip) {
    match progress {
      :begin if trip.stage == :gathering and @has_pressed => {
        @has_pressed = false
        trip.open()
        trip.keep_up_with(:blowing)
        return true
      }
      :interrupt if trip.stage == :hunting => trip.keep_up_with(:giving_up)
      :gulp(caught) if trip.stage == :hunting => trip.score(caught)
      else => return false
    }

    trip.keep_up_with(:cruising)
    return true
  }

  false
}

// The browser's one trip, as a player would tell it: its scores, and whose net has yet to be
// scored.
type Story { scores: List<u32>? = none, netter: Int? = none }

fn Story.score(edit self, caught: u32) {
  if @netter is not none and edit @scores is some(scores) { scores.push(caught) }
  @netter = none
}

// After each deed, a tab that draws has to show just the scores that the story has.
fn play(deeds: [(Int, Deed)]) {
  var tabs = List.filled_by(3, _ => Tab()), story = Story {}, latest_player = 2
  for (who, deed) in deeds {
    edit tab = tabs[who]
    match deed {
      :open => {
        tab = Tab()
        story.score(0)
      }
      :lose_gpu => {
        tab.start_afresh()
        if story.netter == who { story.score(0) }
      }
      :start | :leave => {
        if tab.trip?.stage == :hunting { continue }
        tab.trip = if deed == :start { Trip() } else { none }
        tab.book.choose(tab.trip)
        story = Story { scores: tab.trip?.catches }
      }
      :press => {
        tab.book.take_turn()
        tab.has_pressed = true
        if story.netter != who { story.score(0) }
      }
      :frame(progress) => {
        has_moved = tab.step(progress)
        if tab.book.save_progress(tab.trip) == :out_of_date {
          expect story.netter != who
          tab.start_afresh()
        } else if has_moved and progress == :begin {
          expect story.netter is none and latest_player == who
          story.netter = who
        } else if has_moved {
          expect story.netter == who
          story.score(if progress is :gulp(caught) { caught } else { 0 })
        }
      }
    }

    if deed is :open | :start | :leave | :press { latest_player = who }
    if deed != :press { expect tab.trip?.catches == story.scores }
  }
}

type Who = Int where 0 <= it <= 2

// A net takes several deeds in a row, which would seldom be drawn one at a time.
type Move = just(Deed) | net | whole_hunt(u8)

test "every tab shows the same scores, which never change, whatever the others do" (
  moves: List<(Who, Move)>,
) {
  var deeds: List<(Int, Deed)> = [(0, :start)]
  for (who, move) in moves {
    if move is :just(deed) {
      deeds.push((who, deed))
      continue
    }

    deeds.extend([(who, :frame(:nothing)), (who, :press), (who, :frame(:begin))])
    if move is :whole_hunt(caught) { deeds.push((who, :frame(:gulp(caught)))) }
  }

  // At the end they're all looked at.
  for who in 0..3 { deeds.push((who, :frame(:gulp(9)))) }
  play(deeds)
}

const net_in_first_tab: [(Int, Deed)] = [(0, :start), (0, :press), (0, :frame(:begin))]

test "a net that another tab has cut short stays so, though its own tab is pressed again" {
  cut = each(Deed.open, :press, :start, :leave)
  play(net_in_first_tab + [(1, cut), (0, :press), (0, :frame(:gulp(9))), (1, :frame(:nothing))])
}

test "a tab that loses its GPU gives up its own net, and nobody else's" {
  play(net_in_first_tab + [(each(0, 1), :lose_gpu), (0, :frame(:gulp(9))), (1, :frame(:nothing))])
}

test "a press that was made in one trip begins no net in the next" {
  play([(0, :start), (0, :press), (1, :leave), (1, :start), (0, :frame(:begin))])
}

// A tab whose first net is under way.
fn netting_tab() -> Tab {
  var tab = Tab()
  tab.book.choose(Trip())
  (tab.trip, tab.has_pressed) = (Trip(), true)
  expect tab.step(:begin) and tab.book.save_progress(tab.trip) == :up_to_date
  tab
}

test "a net that's put back after a kill has been cut short, and a catch that's put back stands" {
  _ = netting_tab()
  with_net = Storage.get(area, key)
  _ = Storage.set(area, key, "[]")
  var reopened = Tab()
  for (put_back, scores) in [(with_net, "[0]"), (some("[9]"), "[9]")] {
    _ = Storage.set(area, key, put_back)
    expect reopened.book.save_progress(reopened.trip) == :out_of_date
    reopened.start_afresh()
    expect json.encode(reopened.trip?.catches) == scores
  }
}

test "a page that can't save still cuts another's net short as it opens" {
  var first = netting_tab()
  Storage.set.answer_next(false)
  expect Tab().trip?.catches == [0]
  expect first.step(:gulp(9)) and first.book.save_progress(first.trip) == :out_of_date
  expect first.book.come_back()?.catches == [0]
}

test "a tab whose turn can't be saved still plays, and shows no other tab a 0 that could change" {
  Storage.set.answer_next(false)
  var tab = Tab { book: Logbook(), trip: Trip(), has_pressed: true }
  expect tab.step(:begin) and tab.book.save_progress(tab.trip) == :up_to_date
  expect look().stood_for is none
  expect tab.step(:gulp(9)) and tab.book.save_progress(tab.trip) == :up_to_date
  expect tab.book.come_back()?.catches == [9]
}
