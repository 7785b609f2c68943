# Reviews

## 2027-01-08, of commit 24c00c2: no bug found

I drove the built page in headless Chromium. No real phone, loudspeaker or screen reader was tried.

- **Random play:** 826 steps in two tabs, with tugs, drawings, Size, the keys, hints, Undo, Reset,
  Closest, checks, Together, reloads and changes of puzzle and of the way of playing. No saved drum was
  lost. In ordinary play, Closest was available just when a model said so, and gave back the same rim.
- **Saving:** the Back button, a second tab that's frozen, busy or slow while the first wins, a change
  from another tab in the middle of a drag, and storage that's full or blocked.
- **Input:** Size by the keys at its largest and at a refusal, a scroll that starts on Size, two
  fingers, letting go off the board, and Ctrl+Z with no focus and under the unveiling.
- **Links:** empty, cut short, crossed, twice round, off the board, a hair's width, and a comb of 598
  points. A hint for that comb took half a second.
- **Tones and layout:** two rectangles off the grid, one of them tilted, and an L agree with their known
  tones to about 1%. The page didn't scroll sideways at nine sizes from 320 to 2560 pixels wide.

### For the owner to decide

README.md allows each of these, but a player could be hurt or surprised. The likeliest come first.

1. **Should holding an arrow key on Size be one gesture?** Each repeat is a step of its own. Tug the
   rim, set Size to 400, and hold Right up to 511: Undo then stops at 411, and the earlier drums are out
   of its reach. The sizes on the way count for Closest too. Holding Right from 600 to 800 on Mystery I
   keeps 679, where the same drag with a pointer keeps 600.
2. **Should Closest work by ear?** That's README.md's open question. By ear, set Size to 680 and then
   400, and it's unavailable, so the ticket's trouble remains there until the puzzle is won.
3. **Should the pen refuse a figure of eight with a small loop at its start?** Draw through (120, 510),
   (128, 540), (160, 540), (200, 500), (400, 300), (800, 300), (800, 700), (400, 700), (200, 500),
   (160, 460), (128, 460) and (120, 490). The loop, 80 units across, is dropped with no word, and the rest
   is accepted. With a loop 120 long, the drawing is refused.
4. **May a hint make the worst tone worse?** Hints go by all the tones, and Closest by the worst. From
   the round drum on Mystery III, the second *Do it for me* goes from 264 cents off to 284.
5. **Should a long, thin second room be refused?** A link to a square with a room of 21 by 780 behind a
   neck 2 wide is accepted, if the room lies between two lines of the grid. It sounds as the square does.
6. **Should a turned drum sound the same?** An L whose inner corner is on a node has a lowest tone of
   281 Hz one way round, and 285 Hz the other three. That's more than the last three mysteries allow.
7. **Is the browser's storage safe enough?** When it was full, the page said so, and a reload lost the
   drum. When two tabs changed different mysteries within 10 ms, one drum usually went back to an
   earlier size with no notice. At 25 ms apart, none did, so one player is unlikely to meet that.

## 2027-01-08, of commit 740f508: one bug

I drove the built page in headless Chromium, and looked where the review above didn't. No real phone,
loudspeaker or screen reader was tried.

- **Size:** the shape after many small steps, Home, End and the page keys, taps on its track, Tab in the
  middle of a drag, and letting go elsewhere.
- **The pen:** 448 random polygons, blobs and scribbles, of which 328 were accepted. None panicked, listed
  its tones out of order or took over a quarter of a second, and no refusal changed the drum.
- **The keys:** Ctrl+Z on Size, with Caps Lock and on a Russian layout, Redo after Undo has lost the
  focus, Escape in both dialogs, and 180 nudges at one place on the rim.
- **Coming back:** Back with the browser's page cache off, after another tab's change or on a gift, and
  links with a tracking tag or punctuation after them.
- **Long play:** 450 changes with recitals among them left no wave sounding, and the heap near 5 MB.
- **Screens:** phones on their side, and forced colors.

### The bug: the arrow keys on Size change the drum's shape

**Input.** On a first visit, put the focus on Size and press Left 200 times, from 600 to 400.

**The right answer** is the round drum that dragging Size to 400 gives. Its rim is 200 from the middle
all round, and it rings at 329, 523 and 523 Hz. Size should change only the size, however it's moved.
The page's own tip is "Make it larger and every tone falls by the same step".

**What the page did.** The drum became a rough square with a tab on each side, and its rim was from 189
to 219 from the middle. It rang at 333, 528 and 528 Hz, which is 18 or 19 cents higher. That shape was
saved with no notice, and dragging Size back to 600 kept it. It builds up with each press: after 20 the
rim is 4 units out of round, and after 60 it's 12.

**It can cost a match.** On Mystery V, start with the Clover's own outline, which matches at Size 620.
(It has 120 points round the middle, at a radius of 295 − 135 sin 3θ. I put it in the saved progress.)
Drag Size to 500, where all five tones are 365 to 369 cents high. Dragging back to 620 matches again.
Pressing Right 120 times to reach 620 should too, but it left tone 1 48 cents low, with a tolerance of
25. No size from 501 to 660 matched.

### For the owner to decide

The seven questions above are still open, and here are four more.

1. **Should the board fit a phone that's on its side?** At 667 by 375 it's 584 pixels tall, so the whole
   drum can't be seen with the gauges or Size. At 568 by 320 it fills the screen, and a swipe on it doesn't
   scroll. Nor did one that was 4 pixels from the screen's edge, though one at 1 pixel did.
2. **Should Size reach the largest drums?** Draw a square round the edge of the board. Size shows 900,
   though the drum is larger. One press of Left raises every tone by about 210 cents, and Right doesn't
   bring them back. Undo does.
3. **Should the beads show in forced colors,** as with high contrast on Windows? They and their lines
   vanish, and leave empty notches. The cents can still be read.
4. **Should working on a gift lose your place on the shelf?** Choose Mystery II, and then change a gift's
   drum. The plain address next opens on Mystery I. No drum is lost.
