# Bending a Neon Sign

This is a toy for people who linger outside sign shops. You draw glass tubes on a brick wall at
night, fill them with gases, and watch the charge pick which branches will glow. Its numbers are
chosen for play and aren't a real lamp's, and neither are all of its colors.

It's a web page, and it needs a browser with WebGPU.

## Run it

With Stet installed, run these from this folder.

    stet run     # serves the page at http://127.0.0.1:8080
    stet test    # runs the tests, of which the page's need Chromium and take some minutes
    stet prove   # proves the claims

## Make a first sign

1. Open **Signs** and choose **A bare wall**. That puts **Draw** in your hand.
2. Choose **Neon**, the red dot, and drag a long level line across the lower half of the wall. It
   becomes a tube with a + clip and a − clip, and glows red.
3. Choose **Argon**, the violet dot. Draw a tall arch that starts on the line, a quarter of the way
   along, and stops on it at three quarters. The arch is now a branch. It flashes as it fills with
   charge, but the shorter way soon takes the glow back.
4. Choose **Touch**, and hold it down on the line under the middle of the arch. The glow leaves the
   line there and runs over the arch in violet. Let go, and it comes back.

## The controls

| Tool | Key | What it does |
|-|-|-|
| Touch | T | Puts a finger on the glass, or drags a clip along its tube or off it. |
| Draw | D | Makes a tube, which comes with its own supply, or adds to one. |
| Bend | B | Pulls a tube into a new shape while it burns. |
| Cut | C | Cuts all the glass that it passes through, wherever it began, seals the pieces and sweeps up the crumbs. |
| Fill | F | Lets in one of six gases, which blend inside the tube. |
| Pump | P | Draws gas out, until the glow breaks into beads and goes dark. |
| Clip | K | Puts a − clip on, so that branches compete for the glow, or takes one off. |
| Flash | L | Makes a tube's − clips take turns. A long tube fills and drains slowly, so it wants slow beats. |
| Copy | Y | Drags an outline off a tube, and hangs a twin where you let go. |

Choosing a gas picks Fill, unless Draw is in hand. Beside the gases are the power switch, the
current limit, and a button that shows the charge as it runs. You can also have a word bent for you,
or hang one of five ready-made signs, which switches the power on and sets the limit and the tool.

With no mouse, press Tab to reach the wall. The arrow keys move the tool, Space holds it down, and ?
lists the other keys.

The browser keeps one sign, as it was at the last change, and all its tabs share that. It keeps the
glass, the gas, the clips and the flashers, but not the charge, undo or the controls' settings. So a
sign that a ready-made one has replaced is gone for good after the next reload.

## Units and limits

A **unit** is the wall's measure of length. A sign is made to fit 160 units across and 90 down,
whatever the window's size. A tube is a row of **cells**, about 2 units apart, that may branch. A
**link** is the opening between two cells, and a **hop** moves charge across one. A link's
**threshold** is the voltage that lights its gas, and gas is **thin** below a quarter of a full
cell's. A **tick** is a 120th of a second. Current is in milliamps (mA), and a millicoulomb (mC) is
the charge of one milliamp for one second.

| What | Its limit |
|-|-|
| A tube | It has at most 500 cells, one + clip and eight − clips. |
| The wall | It has room for 1,600 cells. |
| The rail | It has places for sixteen supplies. Any more share places and hide one another, but still work. |
| The current | Each supply's limit is set from 10 to 100 mA. |
| A tool's reach | It's 4 units, or 2.4 for Cut, from where the pointer really is, even off the wall or the window. |
| A word | It has up to 14 letters, digits, apostrophes and spaces, not counting spaces at its ends. |
| Undo | It takes back the last 50 changes. |

## What's proved, and what's only tested

A rule that's **proved** holds for every input. One that's **only tested** has been tried on
examples or on generated cases. The proofs say nothing of a call that panics, or of the page, which
reads the controls, keeps time, draws and saves. If Fill or Pump is held, it changes the gas first,
and the rules of a tick apply from there.

### The brief's three rules

All three rules of [SPEC.md](SPEC.md) are proved.

1. **The charge that enters equals what leaves plus what's stored.** That's so for each tube, and
   for the whole sign once what was cut away is counted too. No tool changes how much has gone in or
   come out. Only a cut changes what was cut away, which grows by just what the wall stops storing.
2. **Dark gas lights only when the voltage across it passes its threshold.** It then always does,
   unless a finger is on it. Under a finger, gas is lit just when the voltage passes four times
   that.
3. **Sealed tubes never mix their gases.** A tube is always in one piece, and a tick leaves it just
   as much of every gas as it had. Of the tools, only a weld brings two tubes' gases together.

### Charge and light

These are proved:

- A hop moves charge toward the lower voltage, and never more than the difference.
- Charge enters a tube only at its + clip, and leaves only at its − clips, which all count as out.
  Each that it may leave by takes all that has reached it. Apart from that, a cell gains or loses
  just what its links carry.
- A supply gives no more than the limit that's set, however many clips it has, and a loose clip
  passes nothing.
- No charge crosses dark gas or a vacuum. So a stretch that's walled off by dark gas, lit or not,
  keeps what it has, but for what passes a clip inside it.
- A full cell of one gas has the threshold in that gas's table. A blend's is between its gases'
  until it's thin, and a vacuum's is as high as any voltage that a supply can reach.
- Gas that carries current, either way, conducts better, by what it carried in the last tick. At the
  same voltage and threshold, a link that's no less ionized than another and carries no less stays
  so, and conducts no worse unless it's warmer too.
- Of two links that are alike, the one that carries a milliamp more becomes more ionized, unless it
  goes dark, and conducts no worse. That holds below their threshold, in gas that isn't thin, and up
  to 24 mA, where the gas saturates.
- With no finger on it, gas that has struck stays lit for at least three quarters of a second, and
  for as long as it carries 9 mA. With no current, and below its threshold, it fades at every tick.
- Filling adds only the chosen gas, and pumping adds none. Neither changes any charge, glow or
  flasher's round, or another tube.

These are only tested:

- A supply does give a lit tube its current, charge does hop as fast as the gas conducts, gas
  spreads, and the valve does fill and pump. The proofs would allow any of those to do nothing.
- One branch steals the glow, whether or not each has a − clip, and later loses it as it warms. A
  finger or a pump changes the route, and a stronger supply keeps more branches lit.
- Now and then the mains flicker, and the branches race again.
- Four ready-made signs match a record of every cell and link, for their first three seconds.

### Stalling

A long tube can stall after a flicker or the switch, with its charge standing in steps that are each
too small to light the gas. Once it's wholly dark, its supply pushes past its usual voltage until
the glow reaches a − clip.

It's proved that an untouched tube is never wholly dark for four ticks running while the mains give
10 mA or more, whatever charge it holds. Its clips have to be on and none of its gas thin. It can't
be shorted or in a flasher's rest, or have more than 500 cells or 750 links.

It's only tested that the current then gets from end to end within ten seconds, that the supply goes
back to its usual voltage, and that it leaves a tube dark which has thin gas or no − clip on.

### The meter

The meter shows the charge that has gone in, has come out and is stored. What was in glass that you
cut away, crumbs included, is a fourth figure once it comes to a millicoulomb.

It's proved that the figures add up, and that each is within a millicoulomb of the truth. Between
cuts, rounding alone never moves the figure for in, out or cut away, but a cut may move out by 1.

It's only tested that undo and redo bring back the meter with the sign, and that a ready-made sign,
a reload and a sign from another tab start it from zero.

### Every tool

It's proved that a tool takes hold of, cuts or welds only what's in its reach, though for Cut that
says just which tubes it leaves alone. A release lets go of any tool. Nothing but a release, a word
or a press with Clip is ever refused, and what's refused changes nothing on the sign. New glass is
always dark and empty.

It's only tested that a tool takes anything at all, which of the tubes, cells and clips in reach it
takes, and when the hand counts as a finger. So is that a refusal has a message, and that the whole
sign is in view once a tool is let go.

### Lines

A **weld** joins a line to a tube, and a **bridge** is a line that's welded to two. These are
proved:

- A line has every place that the pencil was pressed at or dragged to, and no other. It's welded
  only where it starts or stops, so it passes over a tube that it only crosses.
- An end is never welded to one tube when another has a nearer cell.
- The line and the tubes that it's welded to become one tube, with at least one new link. The new
  glass is full of the chosen gas. The old keeps its gas, charge, glow and warmth, and every other
  tube is just as it was.
- A weld within one tube leaves it as many clips of each kind, and moves no − clip but one at an
  end.
- A bridge between two tubes that have at most one − clip each leaves a + and a − on the glass, or
  as many as they had on if that's fewer. Any other bridge keeps all their − clips where they were,
  and is refused if that's too many. Its + is that of the tube where the line began, or the other's
  if that one is loose.

These are only tested:

- An end that's in reach of a tube is welded, to that tube's end if it can be, and never to a fork.
  So no fork has more than three arms. The pencil marks just the welds that it will make.
- A line that's drawn past an edge of the wall or the window runs along that edge. It closes into a
  ring only if the pointer comes back within reach of its start.
- A good line is made, and its glass and links follow it to where it's let go. One that's too long
  for a tube or for the wall is refused whole, and while one that's too long for a tube is held,
  only its newest part shows. A short line is refused, as is one that would neither add nor join any
  glass.
- A clip at an end that's lengthened moves out with it, and a new branch gets none. Where a bridge
  leaves just a + and a −, each tube gives the clip that's farther from the weld.

### Bending and cutting

It's proved that bending changes no gas, charge, link or round, and no other tube. A cut leaves a
tube that it misses just as it was, and makes no gas. Each piece comes from just one tube that it
met, and has the gas, charge, glow, warmth and flasher that it had.

It's only tested where bent glass goes, and that a stretched tube can still be cut. So is that a cut
takes only the glass in its reach and the crumbs, and leaves each piece the links and clips that
were on it, which is compared with a plain model.

### Clips

These are proved:

- A tube never passes its limit of − clips, and no two of them share a cell.
- Clip puts one − clip on or takes one off, and is refused just when that would be a ninth.
- Clip, and dragging a clip, leave every other clip where it is. They change no gas, charge or link,
  and no other tube.

These are only tested:

- A press with Clip takes off a − clip that's in reach, and otherwise puts one on the nearest cell.
  If the press is on another tube and clear of the clip itself, it's for that tube.
- Touch drags a − clip to its tube's nearest cell that has no other. One that's taken off, or let go
  away from its tube, is gone. Only a tube's last hangs loose, and it's the next to be put on.

### Flashers

These are proved:

- Flash turns a tube's flasher from off to quick, to slow and to off again. It moves no clip, and
  changes no gas, charge or link, and no other tube.
- A **round** has one beat for each − clip on the glass, and then one of rest. A quick beat lasts
  one second, and a slow one four. The switch, the limit and the flicker don't stop the count.
- In a clip's beat, charge leaves by that clip alone. In the rest the supply gives nothing, and
  charge may leave by them all. With a loose + clip, or no − clip on, a flashing tube just rests.
- The clips go in order of their distance from the + clip. A tie goes to the earlier cell.
- A tube starts a new round when its flasher is set, its clips change, or it's cut or welded.
- A welded tube's flasher is slow if any of its tubes' was, or else quick if any was.

These are only tested:

- A clip's distance is the fewest links, which is compared with a plain model on glass with loops.
  The earlier cell is the one that was laid first, or after a bridge, the one on the tube where the
  line began.
- Each beat lights the glass up to its clip, which has a white ring. The supply shows three green
  dots for quick, and a blue dash for slow.

### Copies

These are proved:

- A copy is one more tube, so it has its own supply, is never welded to glass that it lands on, and
  changes no other. It has the links, paint, gas, clips and flasher that its tube has when it's let
  go, all moved as far as the outline. A loose clip is still loose.
- It's at the same point of the round as its tube, and the two stay in step.
- It's refused just when the outline is under 4 units from its tube, less a thousandth for rounding,
  or the wall has no room. A refusal leaves undo and redo alone.

These are only tested:

- A press takes the nearest tube in reach, and does nothing if there's none.
- The outline keeps its shape, moves as far as the pointer, and is drawn where the copy will hang.
  It stops at the wall's top and foot and at the window's sides, and slides along them.
- Two steps of an arrow key are just enough for a copy.

### Words

It's proved that a word is one more tube, which is full of the chosen gas and changes no other. One
that has any character but those above is refused whole. An apostrophe may be straight, or curl
either way.

It's only tested that a good word is made if there's room, and that each character shows in its
glass. So is that one which has no letter or digit, or is too long, is refused whole, and that a
refusal names the right reason and character.

### Undo and saving

It's proved that a held copy is dropped only if it would be refused. These are only tested:

- A press makes one step of undo just if it changes the sign, and what time alone does meanwhile is
  no change. So a pull or a clip that's taken back to where it began keeps Redo. But sliding a
  flashing tube's clip starts a new round, and that is a change.
- Undo and redo bring back the right sign, and each tube with its charge, at the point of its round
  where it was.
- Undo, redo, a word and another sign all let go of the tool first. A held line or copy is made then
  if it can be, as a step of its own. Otherwise it's dropped without a message, and makes no
  difference to what was asked for.
- Each change is saved and comes back, and a saved sign opens at the start of its rounds.

### The page and the ready-made signs

The ready-made signs' shapes and gases, the supplies' places on the rail, the moths, and all that
the page does are only tested. Its tests read the picture on a software GPU, and it hasn't been
timed on a real one.

These are checked as the program runs:

- The honeycomb and each ready-made tube with branches are in one piece, and a ready-made tube's
  − clips are on its glass. A − clip that's dragged back onto its tube isn't a ninth. A slip in any
  of these is a panic.
- Each tube of a saved sign is in one piece, names only cells that it has, and has at most eight
  − clips, on different cells. If one doesn't, the page opens with the diner.

## Quirks that are meant to stay

- A long word may fade back toward its + clip for some seconds before it restarts.
- At low limits, a tube may sputter.
- A − clip on the + clip's cell shorts the tube.
- A clip may sit on a fork, whose three branches then don't get equal turns.
- Past sixteen tubes, a loose clip may hide behind another.
- Touch takes the nearest clip in its reach, even another tube's.
- Bend flattens glass against the wall's top and foot.
- A word goes in the wall's emptiest third, over whatever is there.
- Undo's key works while there's no picture.
- A hop may overshoot. It passes up to three quarters of the difference, which keeps long tubes
  quick. So between ticks, 1 to 6 in 100 burning links show a voltage that's slightly against their
  current, mostly at a + clip or a fork.

## The code

It's all in site/src, where a + clip is an anode and a − clip is a cathode. Start with `Tube.tick`
in rules/tube.stet, which is one tick of one tube, and then read rules/laws.stet.

| Where | What's there |
|-|-|
| rules/ | Charge and gas in whole numbers, glass, flashers, the starter, and the tubes and sign that they make |
| rules/laws.stet, rules/theorems.stet | What a tick may do, and what follows from that |
| tools/bench.stet | What a press, a drag and a release do with each tool |
| tools/effects.stet | What each tool may do |
| The rest of tools/ | Each tool's work, with their reach, the limits on glass and the refusals |
| rules/proofs/, tools/proofs/ | Lemmas and invariants, which the page never runs |
| shop/ | Patterns, lettering and the ready-made signs |
| world.stet | The sign, the bench, the moths and undo, moved on together |
| stage.stet, wiring.stet, moths.stet | Where the wall, the supplies and their leads, and the moths are |
| saving.stet | What's kept of a sign between visits |
| look/ | The shaders, which picture.stet puts in order |
| app.stet, controls.stet, panel/ | The page and its controls |
| helpers/ | What tests share, for a sign alone, for a world and for the page |

A module's tests are beside it, as tools/cutting.tests is beside tools/cutting.stet, and those of
undo are all in undoing.tests. The tests that open the page are beside app.stet, controls.stet,
look/picture.stet and the panel's files. No test file borrows from another, apart from helpers/.

Claims, spec functions and the tests' plain models repeat some of the code's figures and sums. Keep
them apart, or one slip would change both.

The controls use Stet's look, icons, dialog, menus, shortcuts, toasts and tooltips, and extra/undo.
They leave out extra/zoomable and extra/gestures, since the view fits itself to the whole sign and
every drag belongs to a tool.
