// Everything that moves: the sign, the bench that works on it, and the clock that they run by.
import shading { Camera2d, Vec2, saturate }
import ./rules/gas { Gas }
import ./rules/mains
import ./rules/sign { Sign }
import ./rules/tube { Milliamps, ticks_per_second }
import ./shop/gallery { Design }
import ./stage
import ./tools/bench { Bench, Tool }
import ./tools/welding
import ./wiring { Lead }

// A pointer's place runs from (0, 0) to (1, 1) across the window.
pub type Input = press(Vec2) | move(Vec2) | release | leave | hang(Design) | spell(Text)

pub data Settings { limit: Milliamps = 30, tool: Tool = :hand, kind: Gas = :argon }

// `aspect` is the window's width over its height.
pub type World {
  pub readonly sign: Sign,
  pub readonly bench: Bench = Bench(),
  pub settings: Settings = Settings {},
  pub aspect: F32 = 1.6,
  ticks: Size = 0,
}

pub fn World.new() -> World { World { sign: Design.diner.sign() } }

pub fn World.camera(self) -> Camera2d { stage.camera(@aspect) }

// The time for shaders. It starts over every hour, since an F32 would lose its fine digits.
pub fn World.seconds(self) -> F32 { F32(@ticks % (3600 * ticks_per_second)) / ticks_per_second }

pub fn World.tick(edit self) {
  @ticks += 1
  @bench.tick(edit @sign)
  @sign.tick(mains.available(@settings.limit, @ticks), @bench.finger())
}

pub fn World.apply(edit self, input: Input) {
  match input {
    :press(uv) => @bench.press(edit @sign, @place_of(uv), @settings.tool, @settings.kind)
    :move(uv) => @bench.move(edit @sign, @place_of(uv))
    :release => @bench.release(edit @sign)
    :leave => @bench.leave()
    :hang(design) => {
      @bench = Bench()
      @sign = design.sign()
    }
    :spell(word) => welding.spell(edit @sign, word, @settings.kind)
  }
}

// A drag can leave the window or the wall, but the tool stays on both.
fn World.place_of(self, uv: Vec2) -> Vec2 {
  stage.on_wall(@camera().top_left + uv.map(saturate) * @camera().size)
}

// A loose lead that's being carried follows the pointer.
pub fn World.leads(self) -> List<Lead> {
  var leads = wiring.leads(@sign, @seconds())
  for edit lead in leads {
    if lead.is_loose and @bench.grip == :carrying(lead.electrode) and @bench.pointer is some(at) {
      lead.to = at
    }
  }

  leads
}
