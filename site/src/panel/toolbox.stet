// The tools and the gases to choose from.
import icons { Icon }
import ../controls
import ../rules/gas { Gas }
import ../tools/bench { Tool }

pub table label_of(tool: Tool) -> Str {
  :hand  => "Touch"
  :draw  => "Draw"
  :bend  => "Bend"
  :cut   => "Cut"
  :fill  => "Fill"
  :pump  => "Pump"
  :clip  => "Clip"
  :flash => "Flash"
  :copy  => "Copy"
}

pub table key_of(tool: Tool) -> Str {
  :hand  => "t"
  :draw  => "d"
  :bend  => "b"
  :cut   => "c"
  :fill  => "f"
  :pump  => "p"
  :clip  => "k"
  :flash => "l"
  :copy  => "y"
}

pub table hint_of(tool: Tool) -> Str {
  :hand  => "Hold a finger on a glowing branch to turn the light aside, or drag a + or − clip."
  :draw  => "Draw a tube. Start and stop on another one to give it a branch."
  :bend  => "Take hold of a tube, and pull it into a new shape."
  :cut   => "Drag across the glass to cut it away. The cut ends are sealed."
  :fill  => "Hold on a tube to let the chosen gas in."
  :pump  => "Hold on a tube to pump its gas out, until the light looks for another way."
  :clip  => "Press the glass to put another − clip on it, or press a − clip to take it off."
  :flash => "Press a tube to make it flash quickly, again for slowly, and again to stop."
  :copy  => "Press a tube and drag its outline away. Let go to hang a copy there."
}

table icon_of(tool: Tool) -> icons.Drawing {
  :hand  => icons.pointer
  :draw  => icons.pencil
  :bend  => icons.flame
  :cut   => icons.scissors
  :fill  => icons.droplet
  :pump  => icons.wind
  :clip  => icons.circle_minus
  :flash => icons.siren
  :copy  => icons.copy_icon
}

pub view Tools() {
  <div class="group" role="group" aria-label="Tools">
    for tool in Tool.all {
      <button
        class="ghost tool"
        aria-label={label_of(tool)}
        aria-pressed={controls.tool == tool}
        data-tip={label_of(tool)}
        data-tip-keys={key_of(tool).upper_ascii()}
        on.click={controls.choose_tool(tool)}
      >
        <Icon name={icon_of(tool)}/>
        <span>{label_of(tool)}</span>
      </button>
    }
  </div>
}

pub view Gases() {
  <div class="group" role="group" aria-label="Gases">
    for kind in Gas.all {
      <button
        class="plain swatch {kind.name}"
        aria-label={kind.label}
        aria-pressed={controls.kind == kind}
        data-tip={kind.label}
        on.click={controls.choose_gas(kind)}
      ></button>
    }
  </div>
}
