import shading { vec2 }
import ../helpers/signs { straight_tube }

fn close_tubes() -> Sign {
  Sign {
    tubes: [
      straight_tube(vec2(20, 30), vec2(60, 30), :neon),
      straight_tube(vec2(20, 34), vec2(60, 34), :argon),
    ],
  }
}

test "of two tubes that are in reach, a tool takes the nearer" {
  expect nearest_spot(close_tubes(), vec2(40.3, 31.5)) == Spot { tube: 0, cell: 10 }
  expect nearest_spot(close_tubes(), vec2(41.3, 32.5)) == Spot { tube: 1, cell: 11 }
}

test "a tool reaches four units, and no farther" {
  expect nearest_spot(close_tubes(), vec2(40, 26)) == Spot { tube: 0, cell: 10 }
  expect nearest_spot(close_tubes(), vec2(40, 25.9)) is none
  expect nearest_spot(Sign {}, vec2(40, 30)) is none
}

test "the hand takes the nearer clip, if there's one in reach" {
  expect nearest_electrode(close_tubes(), vec2(20, 31.5))
    == Electrode { tube: 0, pole: :anode, cell: 0 }
  expect nearest_electrode(close_tubes(), vec2(60, 32.5))
    == Electrode { tube: 1, pole: :cathode, cell: 20 }
  expect nearest_electrode(close_tubes(), vec2(15.9, 30)) is none
}
