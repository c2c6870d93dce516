// The keyboard's shortcuts, and the page of help that lists them.
import icons { Icon }
import widgets/dialog
import widgets/shortcuts { Command }
import ../controls
import ../rules/gas { Gas }
import ../tools/bench { Tool }
import ./toolbox

type Deed = choose(Tool) | next_gas | switch_power | switch_view | undo | redo | help

var listener = shortcuts.Listener()
var shows_help = false

live commands = Tool.all.map(tool => tool_command(tool)) + [
  Command { id: Deed.next_gas, label: "Next gas", keys: "g" },
  Command { id: Deed.switch_power, label: "Power on or off", keys: "o" },
  Command { id: Deed.switch_view, label: "Show the charge", keys: "v" },
  Command { id: Deed.undo, label: "Undo", keys: "mod+z" },
  Command { id: Deed.redo, label: "Redo", keys: "mod+shift+z" },
  Command { id: Deed.help, label: "Help", keys: "?" },
]

fn tool_command(tool: Tool) -> Command<Deed> {
  Command { id: :choose(tool), label: toolbox.label_of(tool), keys: toolbox.key_of(tool) }
}

pub fn press(event: KeyEvent) {
  deed = @listener.press(event, @commands) else return
  match deed {
    :choose(tool) => controls.choose_tool(tool)
    :next_gas => controls.choose_gas(Gas.all[(Int(controls.kind) + 1) % Gas.all.size])
    :switch_power => controls.switch_power()
    :switch_view => controls.switch_view()
    :undo => controls.send(:undo)
    :redo => controls.send(:redo)
    :help => @shows_help = true
  }
}

pub view Commands(can_undo: Bool, can_redo: Bool) {
  <div class="group">
    <button
      class="ghost icon"
      aria-label="Undo"
      data-tip="Take back the last change"
      disabled={not can_undo}
      on.click={controls.send(:undo)}
    >
      <Icon name={icons.undo_2}/>
    </button>
    <button
      class="ghost icon"
      aria-label="Redo"
      data-tip="Bring back what was undone"
      disabled={not can_redo}
      on.click={controls.send(:redo)}
    >
      <Icon name={icons.redo_2}/>
    </button>
    <button
      class="ghost icon"
      aria-label="Help"
      data-tip="How it works"
      on.click={@shows_help = true}
    >
      <Icon name={icons.circle_question_mark}/>
    </button>
  </div>
}

pub view Help() {
  if @shows_help {
    <dialog.Dialog class="help" aria-label="How it works" on.close={@shows_help = false}>
      // Without the focus here, a short window would open it scrolled down to its button.
      <h2 tabindex="-1" autofocus>"Bending a Neon Sign"</h2>
      <p>
        "Charge enters each tube at its + clip, and hops toward lower voltage until it leaves at a − clip. "
        "Dark gas lights when the voltage across it passes its threshold."
      </p>
      <p>
        "Gas that carries current conducts better, so one branch steals the glow. "
        "As that branch warms up it tires, and another gets its turn. "
        "A dead end only flashes while it fills with charge."
      </p>
      <p>
        "Clip puts up to eight − clips on a tube, or takes one off. "
        "Charge leaves by all of them, so a branch that has one can win the glow."
      </p>
      <p>
        "Flash gives each of a tube’s − clips a beat in turn, nearest first, and then rests for one. "
        "The clip whose beat it is has a white ring. "
        "The supply shows dots for quick beats, and a dash for the slow ones that a long tube wants."
      </p>
      <p>
        "Copy drags an outline off a tube, and hangs its twin where you let go. "
        "The twin has the same gas and clips, and flashes in step."
      </p>
      <p>
        "With no mouse, press Tab to reach the wall. "
        "The arrow keys then move the tool, faster with Shift, and Space holds it down."
      </p>
      <shortcuts.Sheet commands={@commands}/>
      <button class="primary" on.click={@shows_help = false}>"Back to the sign"</button>
    </dialog.Dialog>
  }
}
