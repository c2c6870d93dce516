// Helpers for the page's tests, which look at the picture by places on the wall.
import shading { vec2 }
import test_tabs { BrowserTab, css, open_blank_tab, wait }
import ./stage

// The canvas's size. In a window this small, a strip below it is left for the dock.
pub const width = 640
pub const height = 400
const strip = 40

// Frames are drawn only when a test looks, since the GPU here is software.
pub fn open_street() -> BrowserTab {
  tab = open_blank_tab()
  tab.add_gpu()
  tab.resize(width, height + strip)
  tab.set_gpu_drawing(false)
  tab.visit("/")
  tab
}

pub fn develop(tab: BrowserTab) {
  tab.set_gpu_drawing(true)
  wait(35ms)
  tab.set_gpu_drawing(false)
}

pub fn on_screen(x: F32, y: F32) -> (F64, F64) {
  camera = stage.camera(F32(width) / height)
  uv = (vec2(x, y) - camera.top_left) / camera.size
  (F64(uv.x) * width, F64(uv.y) * height)
}

pub fn point_at(tab: BrowserTab, x: F32, y: F32) {
  (across, down) = on_screen(x, y)
  tab.point_at(css("canvas"), across, down)
}

pub fn drag(tab: BrowserTab, places: [(F32, F32)]) {
  for k, (x, y) in places {
    point_at(tab, x, y)
    if k == 0 { tab.pointer_down() }
  }

  tab.pointer_up()
}

pub data Color { r: Int, g: Int, b: Int }

pub fn color_at(tab: BrowserTab, x: F32, y: F32) -> Color {
  (across, down) = on_screen(x, y)
  found = tab.color_at(css("canvas"), across, down)
  Color { r: found.r, g: found.g, b: found.b }
}

pub fn Color.level(self) -> Int { max(@r, max(@g, @b)) }

// Nothing but lit gas is this bright.
pub fn Color.is_glowing(self) -> Bool { @level() > 235 }
