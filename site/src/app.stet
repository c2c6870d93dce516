// The page: it keeps the world ticking, and draws it on each frame.
import browser
import gpu
import graphics
import storage
import widgets/toasts
import widgets/tooltips
import ./controls
import ./look/picture
import ./panel/commands { Commands, Help }
import ./panel/signs { SignControls }
import ./panel/supply { Meter, SupplyControls }
import ./panel/toolbox { Gases, Tools }
import ./rules/meter
import ./rules/tube { most_cathodes, ticks_per_second }
import ./saving { SavedSign }
import ./stage
import ./tools/refusal { Refusal }
import ./tools/spelling { longest_word }
import ./world { World }

const tick_ms = 1000.0 / ticks_per_second

// A hidden tab gets no frames, and a slow one gets few. Neither catches up by more than this.
const longest_gap_ms = 70.0

var screen: HTMLCanvasElement? = none
var has_gpu: Bool? = none
var can_undo = false
var can_redo = false
var in_view = stage.camera(1.6).size
var reading = meter.Reading {}

// Tabs share one sign. Each puts up what another has saved, so that it won't save over that.
live kept = storage.slot("sign", SavedSign {}, on.outside_change: @is_behind = true)
var is_behind = false

// A browser may take its GPU away, as after a long sleep, and then have none for a while.
task find_gpu {
  loop {
    @has_gpu = await gpu.start()
    if @has_gpu == true {
      await gpu.lost()
      @has_gpu = none
    }

    await sleep(2s)
  }
}

// The world keeps nothing on the GPU, so the sign outlasts the loss of one.
task play {
  run while @screen is some(canvas)

  var world = if @kept.found?.restored() is some(sign) { World(sign: sign) } else { World() }
  var last_frame = await Window.next_frame(), unspent_ms = tick_ms / 2.0
  loop {
    now = await Window.next_frame()
    gap_ms = min(now - last_frame, longest_gap_ms)
    last_frame = now
    obey(edit world)
    if @has_gpu != true { continue }

    unspent_ms += gap_ms
    while unspent_ms >= tick_ms {
      world.tick()
      unspent_ms -= tick_ms
    }

    show(edit world, canvas)
  }
}

fn obey(edit world: World) {
  world.settings = controls.settings
  if replace(edit @is_behind, false) and @kept.found?.restored() is some(sign) {
    controls.send(:put_up(sign))
  }

  edits = world.edits
  for input in controls.take_inputs() {
    // Nobody means to work on a sign that they can't see.
    if input is :press(_) and @has_gpu != true { continue }
    world.apply(input) catch refusal { toasts.show(explain(refusal)) }
  }

  if world.edits != edits { @kept.set(saving.saved(world.sign)) }
}

fn show(edit world: World, canvas: HTMLCanvasElement) {
  graphics.resize_to_display(canvas)
  world.resize(F32(max(canvas.width, 1)) / F32(max(canvas.height, 1)))
  picture.draw(world, canvas)
  @can_undo = world.can_undo()
  @can_redo = world.can_redo()
  @in_view = world.camera.size
  @reading = meter.read(world.sign)
}

fn explain(refusal: Refusal) -> Text {
  match refusal {
    :too_short => "Drag farther to draw a tube."
    :too_near => "Drag the copy farther from its tube."
    :tube_too_long => "That would make the tube too long to light."
    :wall_full => "The wall is full. Cut some glass away first."
    :too_many_clips => "A tube can have at most {most_cathodes} − clips. Take one off first."
    :no_pattern(typed) =>
      "The shop has no pattern for “{typed}”. Use A to Z, 0 to 9 and apostrophes."
    :no_letters => "A word needs a letter or a digit."
    :word_too_long => "The shop bends at most {longest_word} characters at a time."
  }
}

view Page() {
  <main class="dark" on.keydown={commands.press(event)}>
    <canvas
      role="application"
      tabindex="0"
      aria-label="A neon sign on a brick wall at night"
      on.mount={@screen = element}
      on.pointerdown={controls.press(event)}
      on.pointermove={controls.move(event)}
      on.pointerup={controls.release(event)}
      on.pointercancel={controls.release(event)}
      on.pointerleave={controls.leave()}
      on.keydown={controls.steer(event, @in_view)}
      on.keyup={if event.key == " " { controls.release_key() }}
      on.focus={controls.show_crosshair()}
      on.blur={controls.release_key()}
    ></canvas>
    if controls.is_steered { <Crosshair/> }
    if @has_gpu == false {
      <p class="no-gpu">"This page needs WebGPU."</p>
    } else {
      <Panel/>
    }
    <Help/>
    <toasts.ToastList/>
    <tooltips.Tooltips/>
  </main>
}

// The style sheet shows this only while the keyboard is on the canvas.
view Crosshair() {
  <div class="steering">
    <p>"Move with the arrow keys, and hold Space to use the tool."</p>
    <div
      class="crosshair"
      style.left="{controls.place.x * 100}%"
      style.top="{controls.place.y * 100}%"
    ></div>
  </div>
}

view Panel() {
  <div class="panel">
    <div class="captions"><p>{toolbox.hint_of(controls.tool)}</p><Meter reading={@reading}/></div>
    <div class="dock">
      <Tools/><Gases/><SupplyControls/><SignControls/>
      <Commands can_undo={@can_undo} can_redo={@can_redo}/>
    </div>
  </div>
}
