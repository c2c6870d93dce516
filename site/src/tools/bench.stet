// The bench turns presses and drags into work on the sign, by whichever tool is in hand.
import shading { Vec2 }
import ../rules/sign { Sign }
import ../wiring { Electrode }
import ./reach

pub type Tool = hand

// What the pointer is doing while it's held down.
pub type Grip = idle | touching | carrying(Electrode)

// `pointer` is a place on the wall, or none if the pointer is somewhere else.
pub type Bench { pub readonly pointer: Vec2? = none, pub readonly grip: Grip = :idle }

pub fn Bench.new() -> Bench { Bench {} }

pub fn Bench.press(edit self, edit sign: Sign, at: Vec2, tool: Tool) {
  @grip = match tool {
    :hand => if reach.nearest_electrode(sign, at) is some(found) {
      :carrying(found)
    } else {
      :touching
    }
  }

  @move(edit sign, at)
}

pub fn Bench.move(edit self, edit sign: Sign, at: Vec2) {
  @pointer = at
  match @grip {
    :idle | :touching => {}
    :carrying(electrode) => carry(edit sign, electrode, at)
  }
}

pub fn Bench.release(edit self) { @grip = :idle }

pub fn Bench.leave(edit self) { @pointer = none }

pub fn Bench.finger(self) -> Vec2? {
  if @grip is :touching { @pointer } else { none }
}

// An electrode slides along its own tube while it's carried, and comes loose if it's pulled away.
fn carry(edit sign: Sign, electrode: Electrode, to: Vec2) {
  edit tube = sign.tubes[electrode.tube]
  tube.clip(electrode.pole, reach.nearest_cell(tube.glass, to))
}
