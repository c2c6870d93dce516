# Reviews

## 2027-01-09, of 7fe8eb1 (after Copy)

Places are in the wall's units. Unless a case names a sign, it starts on a bare wall. Each bug was
seen in the page, in Chromium on the software GPU. Undo takes back each change, but doesn't bring
back the Redo that bug 4 loses.

### Bugs, worst first

**1. A press far above or below the sign works on glass that it's nowhere near.**

- Input: in a window of 390 × 844 with a touch screen, hang Thunderstorm and choose Cut. Tap the
  bare bricks at pixel (195, 40), which is some 260 pixels, or 109 units, above the cloud.
- Right: nothing happens. The hint says to drag across the glass. Of Copy, the ticket says "A press
  on no glass does nothing", and README.md that it takes only a tube within 4 units.
- Seen: the cloud is cut in two and goes dark, and that's saved. With Copy, a drag from the same
  pixel to (195, 400) hangs a second cloud.
- It happens below the wall too. On the Tiki bar, a swipe with Cut along the pavement, from pixel
  (10, 600) to (380, 600), cuts both ends off the island, 39 units above, and takes off its clips.

**2. A long stroke is welded to a tube that it only crosses, and their gases mix.**

- Input: draw an argon tube from (80, 59) to (80, 71). With neon, draw one stroke from (10, 5) back
  and forth between x = 10 and x = 150, in seven rows that are 10 apart, moving 10 units at a time.
  Its last row crosses the argon tube, and it's let go at (150, 65).
- Right: the argon tube stays sealed, since README.md says that a line "passes over any that it only
  crosses". If the stroke is too long, the page says so.
- Seen: the line stops following the pencil at (80, 65), and on release it's welded there. The wall
  has one tube of 486 cells, and the argon turns pink. The last 70 units are dropped with no
  message. With no tube in the way they're dropped too, and README.md gives no limit on a line.

**3. A copy's outline stops short of the wall's top and foot, and a good copy can be refused.**

- Input: draw from (20, 84) to (140, 84). Press with Copy at (50, 87), and let go at (50, 100).
- Right: a copy at y = 90, which is 6 units away. By the ticket, the outline moves as far as the
  pointer, and stops where any of it would leave the wall. A drag from (50, 84) to (50, 97) does
  make that copy.
- Seen: it's refused with "Drag the copy farther from its tube.", after a drag of 13 units.
- Likewise, a line at y = 45 that's pressed at (50, 48) and dragged to (50, 100) is copied to
  y = 87, and not 90. Through `World`, one that's pressed 3.5 above and dragged up stops at y = 3.5.

**4. A short line across a tube's end makes nothing and says nothing, but loses Redo.**

- Input: draw from (20, 45) to (140, 45). Draw another tube, and undo it. Then draw from
  (136.5, 45) to (143.5, 45), as if to lengthen the first a little.
- Right: the tube grows, or the line is refused with a message and changes nothing. README.md says
  that a press makes a step of undo just if it changes the sign.
- Seen: there's no new glass and no message, and the saved sign is the same to the byte. But Redo is
  disabled, so the undone tube is gone, and the next Undo changes no glass. Through `World`, the
  same line also restarts a flashing tube's round, which puts it out of step with its copy.

### For the owner to decide

- **May a − clip share the + clip's cell?** A press with Clip on the + clip puts a − clip on top of
  it. The tube goes dark, its + can't be seen, and the meter runs on. README.md's "no two of which
  share a cell" can be read either way, and only the − clips are proved to be apart.
- **Past sixteen tubes, a loose clip can be out of reach.** That supplies hide one another was
  accepted. But with the + clips of 17 tubes all loose, dragging the seventeenth's from its place
  on the rail to its tube leaves it loose, since the first tube's hangs in the same place.
- **Should a long tube burn steadily at the lowest limits?** At 10 mA, OPEN 24 HOURS in argon had
  145 of its 283 links lit after two minutes. At 30 mA it had them all. README.md doesn't say.
- **Should Ctrl+Z work while the GPU is away?** It undoes and saves a sign that can't be seen,
  though presses are ignored then for that reason.

### What else was tried, and held

- In the page: copying a flashing tube and filling the copy, the meter through 36 drags with all
  nine tools, three tubes of 461 cells and a reload, full storage, another tab replacing the sign
  during a held copy, shortcuts in the slider and the word's field, and the dock at every ninth
  width from 320 to 1,517 pixels, in three heights.
- Through `World`: 24,000 random strokes on the ready-made signs, with undo, redo, words and a round
  trip through the saved text. None panicked or left glass off the wall. Also each letter and digit
  repeated 1 to 14 times as a word, 400 tubes, tubes of 483 cells at 10 to 100 mA, and 60 changes
  followed by undo.
- Not tried: a real GPU, a real phone, or frame times.
