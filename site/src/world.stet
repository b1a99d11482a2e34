// All that moves. The page steps a World 60 times a second, and look/scene.stet draws it.
import ./space { step_seconds }

pub type World { steps: Int = 0 }

pub fn World.new() -> World { World {} }

pub fn World.time(self) -> F32 { F32(@steps) * step_seconds }

pub fn World.step(edit self) { @steps += 1 }
