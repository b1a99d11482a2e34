// All that moves. The page steps a World 60 times a second, and look/scene.stet draws it.
import shading { Camera2d }
import ./curtain { Curtain }
import ./school { School }
import ./space { step_seconds }

pub type World {
  pub camera: Camera2d,
  pub readonly school: School,
  curtain: Curtain,
  steps: Int = 0,
}

pub fn World.new(camera: Camera2d) -> World {
  World { camera, school: School(school.full_size, camera.size), curtain: Curtain() }
}

pub fn World.time(self) -> F32 { F32(@steps) * step_seconds }

pub fn World.step(edit self) {
  @steps += 1
  @school.step(@curtain, @time(), @camera.size)
}
