// The colors of the light in a tube.
import shading { Rgb, black, rgb, saturate }
import ../rules/gas { Gas, Mix }
import ../rules/spark { Spark }
import ../rules/tube { Tube }

pub table color_of(kind: Gas) -> Rgb {
  :neon    => rgb(1, 0.055, 0.02)
  :sodium  => rgb(1, 0.42, 0.02)
  :krypton => rgb(0.04, 0.8, 0.16)
  :mercury => rgb(0.03, 0.42, 1)
  :argon   => rgb(0.33, 0.07, 1)
  :helium  => rgb(1, 0.08, 0.42)
}

fn color_of_mix(mix: Mix) -> Rgb {
  var sum = black
  for kind in Gas.all { sum += color_of(kind) * F32(mix.amount(kind)) }
  sum / F32(max(mix.pressure(), 1))
}

// Each cell's color, which is its gas's.
pub fn gas_tints(tube: Tube) -> List<Rgb> { tube.glass.cells.map(cell => color_of_mix(cell.mix)) }

// Each cell's color by its voltage, from blue at zero to red at the highest in its tube.
pub fn voltage_tints(tube: Tube) -> List<Rgb> {
  highest = F32(max(tube.charges.stored.max() else 0, Gas.neon.threshold))
  (low, middle, high) = (rgb(0.02, 0.12, 1), rgb(0.4, 0.45, 0.4), rgb(1, 0.07, 0.02))
  tube.charges.stored.map(voltage => {
    level = F32(voltage) / highest * 2
    low.mix(middle, saturate(level)).mix(high, saturate(level - 1))
  })
}

// It's about 1 at 30 milliamps. A trickle shows for less than its size, so that a branch that's
// losing looks it, but ionized gas glimmers even when it carries nothing.
pub fn brightness_of(state: Spark) -> F32 {
  current = F32(state.carried.abs()) / (30 * spark.milliamp)
  glimmer = F32(state.ionization) / spark.most * 0.04
  1.6 * current / (0.6 + current) * min(current * 2 + 0.2, 1) + glimmer
}
