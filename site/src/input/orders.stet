// Keeps what the pointer and the buttons have done until the world is ready for it, so that no
// quick tap is missed.
import ../hunt { Gesture }
import ../world { Mode }

pub type Order = gesture(Gesture) | choice(Mode)

var waiting: List<Order> = []

// Of several moves in a row, only the last is kept.
pub fn add(order: Order) {
  if order is :gesture(:move(_)) and @waiting.last() is some(:gesture(:move(_))) {
    _ = @waiting.pop()
  }

  @waiting.push(order)
}

pub fn take_next() -> Order? {
  if @waiting.is_empty() { none } else { @waiting.remove(0) }
}

pub fn clear() { @waiting = [] }

// Whether there's a choice that the world has yet to hear of.
pub fn has_choice() -> Bool { @waiting.any(order => order is :choice(_)) }
