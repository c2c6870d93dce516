# Reviews

## 2027-01-09, of 7fe8eb1 (after Copy)

Places are in the wall's units. Unless a case names a sign, it starts on a bare wall. Each bug was
seen in the page, in Chromium on the software GPU. Undo takes back each change, but doesn't bring
back the Redo that bug 4 loses.

### Bugs, worst first

**1. A press far above or below the sign works on glass that it's nowhere near.**

- Input: in a window of 390 × 844 with a touch screen, hang Thunderstorm and choose Cut. Tap the
  bare bricks at pixel (195, 40), which is some 260 pixels, or 109 units, above the cloud.
- Right: nothing happens. The hint says to drag across the glass. Of Copy, the ticket says "A press
  on no glass does nothing", and README.md that it takes only a tube within 4 units.
- Seen: the cloud is cut in two and goes dark, and that's saved. With Copy, a drag from the same
  pixel to (195, 400) hangs a second cloud.
- It happens below the wall too. On the Tiki bar, a swipe with Cut along the pavement, from pixel
  (10, 600) to (380, 600), cuts both ends off the island, 39 units above, and takes off its clips.

**2. A long stroke is welded to a tube that it only crosses, and their gases mix.**

- Input: draw an argon tube from (80, 59) to (80, 71). With neon, draw one stroke from (10, 5) back
  and forth between x = 10 and x = 150, in seven rows that are 10 apart, moving 10 units at a time.
  Its last row crosses the argon tube, and it's let go at (150, 65).
- Right: the argon tube stays sealed, since README.md says that a line "passes over any that it only
  crosses". If the stroke is too long, the page says so.
- Seen: the line stops following the pencil at (80, 65), and on release it's welded there. The wall
  has one tube of 486 cells, and the argon turns pink. The last 70 units are dropped with no
  message. With no tube in the way they're dropped too, and README.md gives no limit on a line.

**3. A copy's outline stops short of the wall's top and foot, and a good copy can be refused.**

- Input: draw from (20, 84) to (140, 84). Press with Copy at (50, 87), and let go at (50, 100).
- Right: a copy at y = 90, which is 6 units away. By the ticket, the outline moves as far as the
  pointer, and stops where any of it would leave the wall. A drag from (50, 84) to (50, 97) does
  make that copy.
- Seen: it's refused with "Drag the copy farther from its tube.", after a drag of 13 units.
- Likewise, a line at y = 45 that's pressed at (50, 48) and dragged to (50, 100) is copied to
  y = 87, and not 90. Through `World`, one that's pressed 3.5 above and dragged up stops at y = 3.5.

**4. A short line across a tube's end makes nothing and says nothing, but loses Redo.**

- Input: draw from (20, 45) to (140, 45). Draw another tube, and undo it. Then draw from
  (136.5, 45) to (143.5, 45), as if to lengthen the first a little.
- Right: the tube grows, or the line is refused with a message and changes nothing. README.md says
  that a press makes a step of undo just if it changes the sign.
- Seen: there's no new glass and no message, and the saved sign is the same to the byte. But Redo is
  disabled, so the undone tube is gone, and the next Undo changes no glass. Through `World`, the
  same line also restarts a flashing tube's round, which puts it out of step with its copy.

### For the owner to decide

- **May a − clip share the + clip's cell?** A press with Clip on the + clip puts a − clip on top of
  it. The tube goes dark, its + can't be seen, and the meter runs on. README.md's "no two of which
  share a cell" can be read either way, and only the − clips are proved to be apart.
- **Past sixteen tubes, a loose clip can be out of reach.** That supplies hide one another was
  accepted. But with the + clips of 17 tubes all loose, dragging the seventeenth's from its place
  on the rail to its tube leaves it loose, since the first tube's hangs in the same place.
- **Should a long tube burn steadily at the lowest limits?** At 10 mA, OPEN 24 HOURS in argon had
  145 of its 283 links lit after two minutes. At 30 mA it had them all. README.md doesn't say.
- **Should Ctrl+Z work while the GPU is away?** It undoes and saves a sign that can't be seen,
  though presses are ignored then for that reason.

### What else was tried, and held

- In the page: copying a flashing tube and filling the copy, the meter through 36 drags with all
  nine tools, three tubes of 461 cells and a reload, full storage, another tab replacing the sign
  during a held copy, shortcuts in the slider and the word's field, and the dock at every ninth
  width from 320 to 1,517 pixels, in three heights.
- Through `World`: 24,000 random strokes on the ready-made signs, with undo, redo, words and a round
  trip through the saved text. None panicked or left glass off the wall. Also each letter and digit
  repeated 1 to 14 times as a word, 400 tubes, tubes of 483 cells at 10 to 100 mA, and 60 changes
  followed by undo.
- Not tried: a real GPU, a real phone, or frame times.

## 2027-01-09, of 437da04 (a second look after Copy)

The code is the same as in the review above, whose findings aren't repeated. This one drove the
built page in headless Chromium with the browser's own mouse, touch and key events, and read the
saved sign. Places are in the wall's units, in a window of 1280 × 720. Unless a case names a sign,
it starts on a bare wall.

### Bugs, worst first

**1. A line that starts on one tube is welded to another, and their gases mix.**

- Input: draw a neon tube from (20, 45) to (80, 45), and an argon one across it from (74, 20) to
  (74, 70). Then draw with neon from (76.5, 45), which is on the middle of the neon tube's glass,
  to (110, 20).
- Right: the line joins the neon tube, since README.md says that it's "welded where it starts or
  stops on another". It never touches the argon tube, which should stay sealed.
- Seen: it's welded to the argon tube, 2.5 units away, which now has 48 cells and holds both gases.
  The neon tube is unchanged. The same happens if the line is drawn the other way. One that starts
  a unit farther right, at (77.5, 45), does join the neon tube.
- On Thunderstorm, a line from (85.5, 28), on the glowing cloud, to (130, 40) is welded to the
  lightning's painted pipe behind the cloud.
- After the ticket's case 4, a helium line from (63.5, 45), on the copy, to (63.5, 70) is welded to
  the first tube, and takes that tube's − clip out to its end.

**2. A drag that ends where it began changes nothing, but makes a step of undo and loses Redo.**

- Input: draw from (20, 45) to (140, 45). Draw another tube, and undo it. With Bend, press at
  (80, 45), pull to (80, 30), think better of it, go back to (80, 45) and let go.
- Right: Redo still brings back the second tube. README.md says that a press makes a step of undo
  just if it changes the sign.
- Seen: the saved sign is the same to the byte, but Redo is disabled, so the undone tube is gone for
  good. The next Undo changes no glass.
- With Touch it doesn't take a steady hand, since a clip snaps to its cell. Sliding the − clip from
  (140, 45) to (130, 45) and back loses Redo in the same way. Bug 4 above has the same harm, from
  Draw.

### For the owner to decide

- **Should a finger on one tube take another's clip?** On the diner, press with Touch on the cup's
  rim at (34, 55), and slide along the rim to (20, 55). That pulls the + clip off the steam, 3 units
  above, and it's saved loose. README.md rules this out for Clip, but says nothing of Touch.
- **May Bend crush glass against the wall's top or foot?** Draw from (80, 10) to (80, 50), and pull
  the lower end to (80, 2). All 21 cells end up between y = 0 and y = 2, where the two clips cover
  them. Undo brings the tube back, but not after a reload.
- **Where should a fourth word go?** It's hung over one of the first three, with no message. After
  OPEN, BAR and EAT, HOT lands on EAT. A fourth OPEN 24 HOURS lies exactly on another, so nothing
  seems to have been added, though it takes 284 of the wall's cells.
- **The sputtering at low limits isn't only in long tubes, or only at 10 mA.** Through `World`, OPEN
  in helium at 15 mA had 21 to 67 of its 153 links lit, at each fifth second of its first thirty. At
  10 mA, a plain helium line of 60 links was once down to 16. At 30 mA both were fully lit.

### What else was tried, and held

- Input: opening the help during a held cut, shortcuts under the help and the Signs menu, the right
  button during a drag, two fingers at once, and lines of three arrow steps. A touch that the
  browser cancels counts as a release, so it hangs a held copy.
- Tabs: going Back to the page, and waking a frozen tab, after another had changed the sign. Neither
  saved over the other's work.
- Windows of 5120 × 1440 and 200 × 30 gave no error. Every letter and digit is legible in a picture.
- Time: with drawing left out, the meter kept to real time on three ready-made signs and on 1,499
  cells, and was within 5% of it with the processor slowed four times.
- Through `World`: helium tubes of 60 to 360 links, at 10 to 100 mA, all lit again after being
  pumped and refilled, unclipped and clipped, or switched off and on.
- Not tried: a real GPU, a real phone, or any browser but Chromium.
