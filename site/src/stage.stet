// Where things are. A sign is made to fit a wall that's 160 wide and 90 high, with y running down.
// The supplies are on a rail above that, and the pavement is below it.
import shading { Camera2d, Vec2, vec2 }

pub const middle = vec2(80, 52)
pub const rail_y: F32 = -4
pub const ground_y: F32 = 92

const least_view = vec2(164, 122)

// The part of the street that a window shows. `aspect` is its width over its height. It's at
// least `width` wide.
pub fn camera(aspect: F32, width: F32 = 0) -> Camera2d {
  size = vec2(aspect, 1) * max(least_view.y, max(least_view.x, width) / aspect)
  Camera2d { top_left: middle - size / 2, size }
}

// The nearest place between the rail and the pavement.
pub fn on_wall(at: Vec2) -> Vec2 { vec2(at.x, at.y.clamp(rail_y + 4, ground_y - 2)) }

// The nearest place that's both on the wall and in the window.
pub fn on_wall_in(view: Camera2d, at: Vec2) -> Vec2 {
  on_wall(at.max(view.top_left).min(view.top_left + view.size))
}
