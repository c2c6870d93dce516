import shading { vec2 }
import ../helpers/signs { run, straight_tube, two_tubes }
import ../rules/spark { Spark }
import ../shop/gallery { Design }

// It shows the wall from x = -20 to x = 180, and some of the street above and below that.
const window = Camera2d { top_left: vec2(-20, -10), size: vec2(200, 125) }

fn dragged_by(shift: Vec2, tube: Size = 0) -> Outline {
  Outline { tube, from: vec2(40, 30), to: vec2(40, 30) + shift }
}

test "an outline stops at each edge, and slides along it" {
  // The tube runs from (20, 30) to (60, 30).
  (drag, shift) = each(
    (vec2(7, -9), vec2(7, -9)),
    (vec2(7, -35), vec2(7, -30)),
    (vec2(7, 65), vec2(7, 60)),
    (vec2(-50, 9), vec2(-40, 9)),
    (vec2(130, 9), vec2(120, 9)),
    (vec2(130, 65), vec2(120, 60)),
  )
  expect dragged_by(drag).shift(two_tubes(), window) == shift
}

test "a copy has to be four units away, in any direction" {
  var sign = two_tubes()
  near = dragged_by(each(vec2(0, 0), vec2(3.99, 0), vec2(0, -3.99), vec2(-2.8, 2.8)))
  expect hang(edit sign, near, window) fails Refusal.too_near
  expect sign == two_tubes()

  for shift in [vec2(4, 0), vec2(0, -4), vec2(-2.9, 2.9)] {
    hang(edit sign, dragged_by(shift), window)
  }

  expect sign.tubes.size == 5
}

test "it's the outline that has to move, and not just the pointer" {
  var sign = Sign { tubes: [straight_tube(vec2(40, 20), vec2(40, 87), :neon)] }
  expect hang(edit sign, dragged_by(vec2(0, 50)), window) fails Refusal.too_near
}

fn tubes_of(cell_counts: [Size]) -> Sign {
  Sign {
    tubes: cell_counts.map(
      count => straight_tube(vec2(0, 30), vec2(F32(count - 1) * 2, 30), :neon)
    ),
  }
}

test "a copy may take the wall's last cell, and no more" {
  var sign = tubes_of([50, 500, 500, 500])
  hang(edit sign, dragged_by(vec2(0, 10)), window)
  expect sign.tubes.sum(tube => tube.glass.cells.size) == 1600

  sign = tubes_of([51, 500, 500, 499])
  expect hang(edit sign, dragged_by(vec2(0, 10)), window) fails Refusal.wall_full
  expect sign == tubes_of([51, 500, 500, 499])
}

test "the copy of a burning tube is dark and empty, and the others burn on" {
  var sign = two_tubes()
  run(edit sign, 1)
  burning = copy sign.tubes
  hang(edit sign, dragged_by(vec2(0, 20)), window)
  made = sign.tubes[2]
  expect sign.tubes[..2] == burning and burning[0].sparks.all(state => state.is_lit())
  expect made.sparks == List.filled(20, Spark()) and made.charges == two_tubes().tubes[0].charges
}

// The ready-made signs have forks, loops, paint and flashers.
test "any ready-made tube's copy has its shape, and is all on the wall and in the window" (
  design: Design,
  choice: u8,
  across: i8,
  down: i8,
) {
  set_time_limit(2m)
  var sign = design.sign()
  if design == :bare { return }
  outline = dragged_by(vec2(F32(across), F32(down)), tube: choice % sign.tubes.size)
  shift = outline.shift(sign, window)
  hang(edit sign, outline, window) catch refusal {
    expect refusal == :too_near and shift.length() < 4 and sign == design.sign()
    return
  }

  (tube, made) = (sign.tubes[outline.tube], sign.tubes[sign.tubes.size - 1])
  expect made.glass.links == tube.glass.links
  expect (made.anode, made.cathodes, made.flasher) == (tube.anode, tube.cathodes, tube.flasher)
  for k, cell in made.glass.cells {
    was = tube.glass.cells[k]
    expect (cell.at, cell.mix, cell.is_painted) == (was.at + shift, was.mix, was.is_painted)
    expect -20.001 < cell.at.x < 180.001 and 0 <= cell.at.y <= 90
  }
}
