// Helpers for tests that open the page, work its controls and read what it shows. Places are in the
// wall's units.
import shading { vec2 }
import test_tabs { BrowserTab, css, open_blank_tab, wait }
import ../panel/toolbox
import ../stage
import ../tools/bench { Tool }

// The canvas's size. In a window this small, a strip below it is left for the dock.
const width = 640
const height = 400
const strip = 40

// Frames are drawn only when a test looks, since the GPU here is software.
pub fn open_street() -> BrowserTab {
  tab = open_blank_tab()
  tab.add_gpu()
  tab.resize(width, height + strip)
  tab.set_gpu_drawing(false)
  tab.visit("/")
  tab
}

// A bare wall with a neon tube from (20, 45) to (140, 45), and the power off.
pub fn open_dark_line() -> BrowserTab {
  tab = open_street()
  for button in ["Signs", "A bare wall", "Power", "Neon"] { tab.click(button) }
  drag(tab, [(20, 45), (140, 45)])
  tab
}

pub fn reload(tab: BrowserTab) {
  tab.reload()
  tab.set_gpu_drawing(false)
}

pub fn develop(tab: BrowserTab) {
  tab.set_gpu_drawing(true)
  wait(35ms)
  tab.set_gpu_drawing(false)
}

pub fn on_screen(x: F32, y: F32) -> (F64, F64) {
  camera = stage.camera(F32(width) / height)
  uv = (vec2(x, y) - camera.top_left) / camera.size
  (F64(uv.x) * width, F64(uv.y) * height)
}

pub fn point_at(tab: BrowserTab, x: F32, y: F32) {
  (across, down) = on_screen(x, y)
  tab.point_at(css("canvas"), across, down)
}

pub fn drag(tab: BrowserTab, places: [(F32, F32)]) {
  for k, (x, y) in places {
    point_at(tab, x, y)
    if k == 0 { tab.pointer_down() }
  }

  tab.pointer_up()
}

pub fn hold(tab: BrowserTab, x: F32, y: F32, time: Duration) {
  point_at(tab, x, y)
  tab.pointer_down()
  wait(time)
  tab.pointer_up()
}

pub fn press_again(tab: BrowserTab, key: Str, times: Size) {
  for _ in 0..times { tab.press(key) }
}

pub fn use_on_cup(tab: BrowserTab, tool: Tool) {
  tab.press(toolbox.key_of(tool))
  point_at(tab, 50, 55)
  tab.pointer_down()
  wait(50ms)
  point_at(tab, 40, 65)
  tab.pointer_up()
}

pub type Work = draw | cut | unclip | spell | undo | redo | hang

pub fn do_work(tab: BrowserTab, work: Work) {
  match work {
    :draw => {
      tab.click("Draw")
      drag(tab, [(0, 20), (0, 60)])
    }
    :cut => {
      tab.click("Cut")
      drag(tab, [(0, 15), (0, 65)])
    }
    :unclip => {
      tab.click("Touch")
      drag(tab, [(12, 81), (-5, 70)])
    }
    :spell => {
      tab.click("Spell a word")
      tab.type("Word", "hi")
      tab.press("enter")
    }
    :hang => {
      tab.click("Signs")
      tab.click("All-night diner")
    }
    :undo => {
      do_work(tab, :draw)
      tab.click("Undo")
    }
    :redo => {
      do_work(tab, :undo)
      tab.click("Redo")
    }
  }
}

pub data Color { r: Int, g: Int, b: Int }

pub fn color_at(tab: BrowserTab, x: F32, y: F32) -> Color {
  (across, down) = on_screen(x, y)
  found = tab.color_at(css("canvas"), across, down)
  Color { r: found.r, g: found.g, b: found.b }
}

pub fn Color.level(self) -> Int { max(@r, max(@g, @b)) }

// Nothing but lit gas is this bright.
pub fn Color.is_glowing(self) -> Bool { @level() > 235 }

// Whether there's a pale line along the top of where level glass would be.
pub fn is_outlined(tab: BrowserTab, x: F32, y: F32) -> Bool {
  [0.65, 0.9].any(above => color_at(tab, x, y - F32(above)).b > 170)
}

pub fn has_halo(tab: BrowserTab, x: F32) -> Bool { color_at(tab, x, 42.6).g > 180 }

// The line's supply is at x = 75. It has a dot at its middle, and a gap beside that.
pub fn flasher_lamps(tab: BrowserTab) -> List<Bool> {
  [75, 76.3].map(x => color_at(tab, F32(x), -7.3).g > 120)
}

pub fn are_chosen(tab: BrowserTab, buttons: [Str]) -> Bool {
  buttons.all(button => tab.attribute(button, "aria-pressed") == "true")
}

pub fn meter_figures(tab: BrowserTab) -> List<Int> {
  tab.texts(css(".meter b")).map(text => text.replace(",", "").to_int() else panic("not a number"))
}

// Each tube that has its + clip on adds 6 millicoulombs to the meter in a fifth of a second.
pub fn burning_tubes(tab: BrowserTab) -> Int {
  wait(100ms)
  before = meter_figures(tab)[0]
  wait(200ms)
  (meter_figures(tab)[0] - before + 3) / 6
}

// What goes in, to the nearest five millicoulombs, in the middle half of each of the next seconds.
pub fn intake_by_second(tab: BrowserTab, seconds: Size) -> List<Int> {
  List.filled_by(seconds, _ => {
    wait(250ms)
    before = meter_figures(tab)[0]
    wait(500ms)
    taken = meter_figures(tab)[0] - before
    wait(250ms)
    (taken + 2) / 5 * 5
  })
}

// The height on the wall of the dock's top edge, in a window of this size.
pub fn dock_top(tab: BrowserTab, window_width: Int, window_height: Int) -> F32 {
  tab.resize(window_width, window_height)
  (canvas, dock) = (tab.bounding_box(css("canvas")), tab.bounding_box(css(".dock")))
  camera = stage.camera(F32(canvas.width / canvas.height))
  camera.top_left.y + F32(dock.y / canvas.height) * camera.size.y
}
