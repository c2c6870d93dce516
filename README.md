# Bending a Neon Sign

A neon sign on a brick wall at night, drawn in the browser by WebGPU. Each tube is a row of cells
that may branch. Charge hops from cell to cell toward lower voltage, and gas that carries current
conducts better, so one branch steals the glow. That branch then warms up and tires, and another
gets its turn. Now and then the mains flicker, and the branches race again.

    stet run     # serves it at http://127.0.0.1:8080
    stet prove   # proves the claims
    stet test    # runs the tests, of which the page's need Chromium

## What you can do

- **Touch** a glowing branch to send the light down another, or drag a + or − clip along its tube
  or off it.
- **Draw** a tube. It's welded where it starts or stops on another, and passes over any that it
  only crosses. Each tube comes with its own supply.
- **Bend** a tube while it burns, or **cut** it into sealed pieces.
- **Fill** it with any of six gases, which blend inside it, or **pump** it out until it breaks into
  beads and goes dark.
- Turn up the **current limit** to keep more branches lit, or **show the charge** as it runs.
- Hang one of four ready-made signs, or have a word bent for you. Work on the sign can be undone,
  but it isn't kept after a reload. Press ? for the keys.

## Its rules

The charge and the gas are whole numbers, in site/src/rules. These are **proved**:

- In every tube, the charge that has entered equals what has left plus what its cells store. The
  three figures that are worked out for the meter add up, and each is within a millicoulomb of the
  truth.
- A hop moves charge toward the lower voltage, and never more than the difference.
- No charge crosses dark gas. A cell with no electrode and no lit link keeps just what it had.
- In one tick, a supply gives no more than its limit, and a loose electrode passes nothing.
- Dark gas lights only when the voltage across it passes its threshold. If no finger is on that
  tube, it then always does. A full cell of one gas has the threshold in that gas's table, and a
  vacuum's is as high as the supply's voltage, so nothing passes it.
- Sealed tubes never mix their gases. A tick leaves each tube with just as much of every gas as it
  had, and filling or pumping one tube changes no other.

Welding or cutting makes a tube anew, with its gas but with no charge, and its books start again
from zero. So the meter covers the tubes that are on the wall now.

These are **only tested**:

- That drawing and cutting make the right tubes, each of them in one piece.
- That lit gas conducts, that a branch steals the glow and later loses it, and that a finger, a pump
  or a stronger supply changes the route.
- Which tube and cells a tool reaches, bending, undo, the ready-made signs and the moths.
- What the page shows. Its tests read the picture on a software GPU. It hasn't been timed on a
  real one.

The numbers are chosen for play, and aren't a real lamp's. Neither are all of the colors.

## The code

It's all in site/src. Start with rules/tube.stet, which has one tick of one tube.

| | |
|-|-|
| rules/ | Charge, gas, glass, and the tubes and sign that are made of them |
| tools/ | What a press or a drag does to the sign |
| shop/ | Patterns, lettering and the ready-made signs |
| world.stet | The sign, the tools, the moths and undo, moved on together |
| look/ | The shaders, which picture.stet puts in order |
| app.stet, controls.stet, panel/ | The page and its controls |

The controls use Stet's look, icons, dialog, menus, shortcuts, toasts and tooltips, and extra/undo.
extra/zoomable and extra/gestures are left out, since the whole sign is always in view and every
drag belongs to a tool.
