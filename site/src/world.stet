// Everything that moves: the sign, and the clock that it runs by.
import shading { Camera2d }
import ./rules/sign { Sign }
import ./rules/tube { Milliamps, ticks_per_second }
import ./shop/gallery
import ./stage

// `aspect` is the window's width over its height.
pub type World {
  pub readonly sign: Sign,
  pub limit: Milliamps = 30,
  pub aspect: F32 = 1.6,
  ticks: Int = 0,
}

pub fn World.new() -> World { World { sign: gallery.diner() } }

pub fn World.camera(self) -> Camera2d { stage.camera(@aspect) }

// The time for shaders. It starts over every hour, since an F32 would lose its fine digits.
pub fn World.seconds(self) -> F32 { F32(@ticks % (3600 * ticks_per_second)) / ticks_per_second }

pub fn World.tick(edit self) {
  @ticks += 1
  @sign.tick(@limit)
}
