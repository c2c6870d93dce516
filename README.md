# Bending a Neon Sign

A neon sign on a brick wall at night, drawn in the browser by WebGPU. Each tube is a row of cells
that may branch. Charge hops from cell to cell toward lower voltage, and gas that carries current
conducts better, so one branch steals the glow. That branch then warms up and tires, and another
gets its turn. Now and then the mains flicker, and the branches race again.

    stet run     # serves it at http://127.0.0.1:8080
    stet prove   # proves the claims
    stet test    # runs the tests, of which the page's need Chromium

## What you can do

- **Touch** a glowing branch to send the light down another, or drag a + or − clip along its tube
  or off it. A clip may sit on a fork, whose three branches then don't get equal turns.
- **Draw** a tube. It's welded where it starts or stops on another, and passes over any that it
  only crosses. Each tube comes with its own supply.
- **Bend** a tube while it burns, or **cut** it into sealed pieces. Glass that's cut or welded keeps
  its charge and its glow, and new glass starts dark and empty.
- **Fill** it with any of six gases, which blend inside it, or **pump** it out until it breaks into
  beads and goes dark.
- **Clip** up to eight − clips onto a tube, so that its branches compete for the glow, or take one
  off again.
- **Flash** a tube quickly or slowly, and its − clips take turns. A long tube takes seconds to fill
  and drain, so it wants slow beats.
- **Copy** a tube by dragging its outline away. The twin has its gas and its clips, and flashes in
  step with it.
- Turn up the **current limit** to keep more branches lit, or **show the charge** as it runs.
- Hang one of five ready-made signs, or have a word bent for you. The last 50 changes can be undone.
- With no mouse, press Tab to reach the wall. The arrow keys move the tool, and Space holds it down.
  K is Clip, L is Flash and Y is Copy, and ? lists the other keys.

A word has up to 14 letters, digits, apostrophes and spaces, not counting spaces at its ends. An
apostrophe may be straight, or curl either way. A word that has any other character, has no letter
or digit, or is too long is refused whole, with a message that says which.

A press makes a step of undo just if it changes the sign, and what time alone does meanwhile is no
change. So a pull or a clip that's taken back to where it began keeps Redo. But sliding a flashing
tube's clip starts a new round, and that is a change.

Undo, redo, a word and another sign all let go of the tool first. A held line or copy is made then
if it can be, as a step of its own, and is otherwise dropped without a message.

The wall has room for 1,600 cells of glass. The rail has places for sixteen supplies, so past
sixteen tubes, supplies share places and hide one another. Each tube still has a supply of its own.

The meter shows the charge that has gone into the sign, has come out and is stored. What was in
glass that you cut away, crumbs included, is a fourth figure once it comes to a millicoulomb. The
figures are rounded so that they add up, so a cut may move the one for out by 1. Undo and redo bring
back the meter with the sign. A ready-made sign, a reload and a sign from another tab start it from
zero.

The browser keeps the glass, its gas, its clips and its flashers as they were at the last change,
and all its tabs share that sign. It keeps only one, and doesn't keep the charge, undo or the
controls' settings. So a sign that a ready-made one has replaced is gone for good after the next
reload. A saved sign opens at the start of its rounds.

A tool reaches from where the pointer really is, even off the wall or outside the window. That's 4
units, or 2.4 for Cut, which cuts all that it passes through wherever it began.

### Lines

- Each end of a line joins the tube that has the nearest cell, if that's within 4 units. On that
  tube, an end that's in reach is preferred to a side, and a fork is never used.
- A line that's drawn past an edge of the wall or the window runs along that edge. An end is welded,
  or closes a ring, only if the pointer was within 4 units of that glass.
- A line ends where it's let go. If its tube would pass 500 cells, it's refused whole, with a
  message. While one that long is held, only its newest part shows.
- A line that would neither add nor join any glass is refused with a message, as a short one is.

### Clips

A tube has one + clip and up to eight − clips, and no two − clips share a cell. Charge leaves by all
of them, and the meter's "out" counts them all.

- A press with Clip takes off a − clip that's as near as Touch would need it. Anywhere else on the
  glass it puts one on the nearest cell, and a ninth is refused with a message. If the press is on
  another tube and clear of the clip itself, it's for that tube.
- Touch drags a − clip to its tube's nearest cell that has no other. One that's taken off, or let go
  away from its tube, is gone. Only a tube's last hangs loose, and it's the next to be put on.
- Each piece of a cut keeps the clips that are on it. A weld within one tube keeps them all, one at
  an end that's lengthened moves out, and a new branch gets none.
- Two tubes with at most one − clip each are bridged with just a + and a −, since each gives the
  clip that's farther from the weld. Otherwise all their − clips stay, and the + is that of the tube
  where the line began, or the other's if that one is loose. More than eight refuse the line.

### Flashers

A press with Flash turns a tube's flasher from off to quick, to slow, and to off again. A quick beat
lasts one second, and a slow one four. Its supply shows three green dots for quick and a blue dash
for slow, and the − clip whose beat it is has a white ring.

- A round has a beat for each − clip on the glass, and then one of rest. In a clip's beat, charge
  leaves by that clip alone. In the rest the supply gives nothing, and charge may leave by them all.
- The clip that's the fewest links from the + clip goes first. Of two that tie, it's the one whose
  glass was laid first, or after a bridge, the one on the tube where the line began.
- With a loose + clip, or no − clip on the glass, a flashing tube just rests.
- A tube starts a new round when its flasher is set, its clips change, or it's cut or welded. The
  switch, the limit and the flicker don't stop the count. Undo and redo bring each tube back at the
  point of its round where it was, as they do its charge.
- Each piece of a cut keeps its tube's flasher. A bridged tube's is slow if either was, or else
  quick if either was.

### Copies

A press with Copy takes the nearest tube within 4 units, and does nothing if there's none. An
outline of the whole tube then moves as far as the pointer, and becomes a tube when it's let go.

- The outline keeps its shape. It stops at the top and the bottom of the wall and at the window's
  sides, and slides along them.
- The copy has the glass, the paint, each cell's gas, the clips and the flasher that its tube has
  when it's let go, at the same point of the round. A loose clip is still loose.
- It starts dark and empty, as all new glass does, even if its tube is burning. Charge gets into the
  sign only through a supply, so the meter doesn't move.
- It has its own supply, and is never welded to glass that it lands on. It's one step of undo.
- It's refused with a message if the outline is less than 4 units from its tube, however far the
  pointer went, or if the wall has no room for its cells. Two steps of an arrow key are just enough.

### Quirks that are meant to stay

- A − clip on the + clip's cell shorts the tube.
- Past sixteen tubes, a loose clip may hide behind another.
- At low limits, a tube may sputter.
- Undo's key works while there's no picture.
- Touch takes the nearest clip within 4 units, even another tube's.
- Bend flattens glass against the wall's top and foot.
- A word goes in the wall's emptiest third, over whatever is there.

## Its rules

The charge and the gas are whole numbers, in site/src/rules. A link is the opening between two
neighboring cells, and a hop moves charge across one. Time goes in ticks, 120 to the second.

A hop may overshoot. It passes up to three quarters of the difference, which keeps long tubes quick.
So between ticks, 1 to 6 in 100 burning links show a voltage that's slightly against their current,
mostly at a + clip or a fork.

A long tube can stall, after a flicker or the switch, with its charge standing in steps that are
each too small to light the gas. Once it's wholly dark, its supply pushes past its usual voltage,
within its current limit, until the glow reaches a − clip. It doesn't for a tube that has thin gas
or no − clip on.

### Proved

**Always:**

- All the charge that has gone into the sign has come out, is stored in its cells or was cut away.
  The meter's four figures add up, and each is within a millicoulomb of the truth. Between cuts,
  rounding alone never moves the figure for in, out or cut away.
- A hop moves charge toward the lower voltage, and never more than the difference.
- A tube is in one piece: no part of it is sealed off from the rest.
- A tube has at most eight − clips, and no two of them share a cell. Nothing keeps one off the +
  clip's cell, where it shorts the tube.
- A full cell of one gas has the threshold in that gas's table. A blend's is between its gases'
  until it's thin, and a vacuum's is as high as any voltage that a supply can reach.

**Of each tick** (rules/laws.stet). If Fill or Pump is held, it changes the gas first, and these
rules apply from there.

- Charge enters a tube only at its + clip, and leaves only at its − clips, which all count as out.
  Apart from that, a cell gains or loses just the current that its links carry.
- In a clip's beat, charge leaves by that clip alone. In the rest none enters, and a flashing tube
  with a loose + or no − clip always rests. Each clip that charge may leave by takes all that has
  reached it.
- A flasher keeps time, whatever the supply gives. So a whole round gives each − clip just one beat,
  of one second or four, and then rests for one and starts over.
- Two tubes with the same clips and flasher, at the same point of the round, stay so and have the
  same beat. That's how a copy keeps in step.
- No charge crosses dark gas or a vacuum. So a stretch that's walled off by dark gas, lit or not,
  keeps what it has, but for what passes a clip inside it.
- A supply gives no more than the limit that's set, however many clips its tube has, and a loose
  electrode passes nothing.
- Dark gas lights only when the voltage across it passes its threshold, and then it always does,
  unless a finger is on it. Under a finger, gas is lit just when the voltage passes four times that.
- A sound tube with power always lights again. Whatever charge it holds, it's never wholly dark for
  four ticks running in which it's untouched and the mains give 10 mA or more. Sound means that its
  clips are on, none of its gas is thin, it's neither shorted nor in a flasher's rest, and it has at
  most 500 cells and 750 links. That the glow then runs from end to end is only tested.
- Each tube keeps just as much of every gas as it had, and nothing is added to what was cut away.

**Of gas that carries current,** at any current and in either direction (rules/spark.stet and
rules/proofs/spark.stet). Every link follows these rules at each tick, by the current that it
carried in the last.

- At the same voltage and threshold, a link that's no less ionized than another and carries no less
  stays so. Gas that's more ionized conducts no worse, unless it's warmer too.
- If two links are alike, the one that carries a milliamp more becomes more ionized, unless it goes
  dark, and conducts no worse. That holds below their threshold, in gas that isn't thin, and up to
  24 mA, where the gas saturates.
- With no finger on it, gas that has struck stays lit for at least three quarters of a second, and
  for as long as it carries 9 mA. With no current, and below its threshold, it fades at every tick.

**Of each press, drag and release,** and of spelling a word (tools/effects.stet and `World.apply`).
Since a tick also keeps each tube's gas, sealed tubes never mix their gases.

- A tool takes hold of, cuts or welds only what's within its reach of the pointer, wherever in or
  out of the window that is. For Cut, this says which tubes it leaves alone. Which cells it takes
  from the others is only tested, and so is when a line closes into a ring.
- None changes how much charge has gone in or come out. Only a cut changes what was cut away, which
  grows by just what the wall stops storing.
- Drawing makes one tube out of the line and the tubes that it's welded to, which are within 4 units
  of its ends. Each old cell keeps its gas and its charge, and each old link is as lit and as warm
  as it was. The new glass is dark, empty and full of the chosen gas, and every other tube is just
  as it was. A line that's refused changes nothing on the sign.
- An end of a line is never welded to one tube when another has a nearer cell. A line that's made
  has at least one new link.
- A line has every place that the pencil was pressed at or dragged to, and no other. So it's welded
  only by where it was pressed and where it was let go.
- A release lets go of any tool. Nothing but a release, a word or a press with Clip is ever refused.
- A weld within one tube leaves it as many clips of each kind, and moves no − clip but one at a
  tube's end.
- Bridging two tubes with at most one − clip each leaves a + and a − on the glass. If they had fewer
  than two clips on between them, it leaves that many. Any other bridge keeps all their − clips
  where they were, and the + of the tube where the line began, or the other's if that one is loose.
- A welded tube's flasher is the slowest that any of its tubes had on, and it starts a new round.
- A word is one more tube, which is dark, empty and full of the chosen gas, and changes no other.
  One that has a character which can't be bent is refused, and a refused word adds nothing.
- A copy is one more tube, which is dark and empty, and changes no other. It has its tube's links,
  clips, flasher and point of the round. Each cell has the gas and the paint of the tube's, and all
  are moved by the outline's shift. Working out that shift is only tested.
- A copy is refused just when that shift is under 4 units, less a thousandth for rounding, or the
  wall would have more than 1,600 cells. A refusal changes neither the sign nor undo and redo. A
  held copy is dropped only if it would be refused.
- A cut leaves a tube that it misses just as it was. Each piece comes from just one tube that it
  met, and no gas is made. Each of its cells has the gas and the charge that it had, and each of its
  links is as lit and as warm as it was. It has that tube's flasher, and starts a new round.
- Bending a tube, moving its clip, Clip and Flash change no gas, charge or link, and no other tube.
  Bending leaves its round alone, and the others start a new one if they change anything.
- Clip puts one − clip on or takes one off, and leaves every other where it is. It's refused just
  when that would be a ninth. Flash goes from off to quick to slow to off, and moves no clip.
- Filling adds only the chosen gas, and pumping adds none. Neither changes any charge, glow or
  round, or another tube.

**Whenever a tube is made or its clips change,** its − clips are put in order of their distance from
the + clip, with a tie going to the earlier cell. Finding those distances is only tested.

**What all of these leave out.** They say nothing of a call that panics, or of the page around the
world, which reads the controls, keeps time, draws and saves. They say that what a tool takes is in
its reach, but not that it takes anything.

### Checked as it runs

- That the honeycomb, and a ready-made tube with branches, are in one piece. Their glass is welded
  by where its points fall, so each is checked when it's hung, and a slip is a panic. The tests hang
  them all.
- That a ready-made tube's − clips are on its glass, and that a − clip which is dragged back onto
  its tube isn't a ninth. A slip in either is a panic.
- That each tube of a saved sign is in one piece, names only cells that it has, and has at most
  eight − clips, on different cells. If one doesn't, the page opens with the diner.

### Only tested

- That a supply does give a lit tube its current, that charge does hop across lit gas as fast as it
  conducts, that gas spreads, and that the valve does fill and pump. The claims would allow any of
  those to do nothing.
- That a stalled tube's current gets through within ten seconds, on generated steps of charge, and
  that its supply then goes back to its usual voltage.
- That a branch steals the glow and later loses it as it warms, and that a finger, a pump or a
  stronger supply changes the route. That branches with a − clip each compete in the same way, and
  that a flasher's beats light the glass up to their clips.
- That a tube with one − clip and no flasher burns exactly as it did before there were flashers,
  unless it stalls. Every cell and link of four ready-made signs is compared with that program's,
  for three seconds.
- That a clip's distance from the + clip is the fewest links. That's compared with a plain model, on
  generated glass with loops.
- That a cut takes only the glass in its reach and the crumbs, and leaves the right links and clips.
  That's compared with a plain model, on generated tubes.
- Where drawn or bent glass goes, which new links a welded tube has, and where its clips are,
  beyond what's said above. Generated cases check that an end in reach of a tube is welded, to that
  tube's end if it can be, that no fork has more than three arms, that the pencil marks just its
  welds, that a stretched tube can still be cut, and that the whole sign is in view once a tool is
  let go.
- That a copy's outline moves as far as the pointer, stops at the edges of the wall and the window,
  and is drawn where the copy will hang. That supplies share places only past sixteen tubes.
- Which of the tubes, cells and clips in its reach a tool takes, where a carried clip lands, and
  when the hand counts as a finger.
- That a good line or word is made, that a line's glass ends at the pointer, and that a line is
  refused if its tube would pass 500 cells or the wall 1,600. The claims would allow every line and word
  to be refused.
- That undo and redo bring back the right sign and its meter, and that each change is saved and
  comes back.
- That a press makes a step of undo just if it changes the sign. Generated drags with every tool are
  compared with a sign that's left alone for as long.
- That a held line is dropped only if it can't be made, and then makes no difference to what was
  asked for.
- That each character of a word shows in its glass, and that a refusal names the right one.
- The ready-made signs' shapes and gases, the mains' flicker and the moths.
- That the page hands the world its inputs and its limit, and what it shows. Its tests read the
  picture on a software GPU. It hasn't been timed on a real one.

The numbers are chosen for play, and aren't a real lamp's. Neither are all of the colors.

## The code

It's all in site/src. Start with rules/tube.stet, which has one tick of one tube, and
rules/laws.stet, which says what a tick may do.

| | |
|-|-|
| rules/ | Charge, gas, glass, flashers, and the tubes and sign that are made of them |
| rules/proofs/ | Lemmas, which the page never runs |
| tools/ | What a press or a drag does to the sign |
| shop/ | Patterns, lettering and the ready-made signs |
| world.stet | The sign, the tools, the moths and undo, moved on together |
| saving.stet | What's kept of a sign between visits |
| look/ | The shaders, which picture.stet puts in order |
| app.stet, controls.stet, panel/ | The page and its controls |

The controls use Stet's look, icons, dialog, menus, shortcuts, toasts and tooltips, and extra/undo.
extra/zoomable and extra/gestures are left out, since the view fits itself to the whole sign and
every drag belongs to a tool.
