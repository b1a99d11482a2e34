// The course of a hunt. Pressing starts a net, and letting go ends it.
import shading { Vec2 }
import ./net { Net }
import ./space

// What the pointer did, and where in the sea.
pub type Gesture = press(Vec2) | move(Vec2) | release

pub type Hunt { pub readonly net: Net, pointer: Vec2 = space.middle, is_held: Bool = false }

pub fn Hunt.new() -> Hunt { Hunt { net: Net(space.middle) } }

pub fn Hunt.obey(edit self, gesture: Gesture) {
  match gesture {
    :press(at) => (@pointer, @is_held, @net) = (at, true, Net(at))
    :move(at) => @pointer = at
    :release => @is_held = false
  }
}

pub fn Hunt.step(edit self) {
  if @is_held { @net.draw_toward(@pointer) }
  @net.age(1)
}
