# Reviews

## 2027-01-08, of commit 24c00c2: no bug found

I drove the built page in headless Chromium. No real phone, loudspeaker or screen reader was tried.

- **Random play:** 826 steps in two tabs, with tugs, drawings, Size, the keys, hints, Undo, Reset,
  Closest, checks, Together, reloads and changes of puzzle and of the way of playing. No saved drum was
  lost. In ordinary play, Closest was available just when a model said so, and gave back the same rim.
- **Saving:** the Back button, a second tab that's frozen, busy or slow while the first wins, a change
  from another tab in the middle of a drag, and storage that's full or blocked.
- **Input:** Size by the keys at its largest and at a refusal, a scroll that starts on Size, two
  fingers, letting go off the board, and Ctrl+Z with no focus and under the unveiling.
- **Links:** empty, cut short, crossed, twice round, off the board, a hair's width, and a comb of 598
  points. A hint for that comb took half a second.
- **Tones and layout:** two rectangles off the grid, one of them tilted, and an L agree with their known
  tones to about 1%. The page didn't scroll sideways at nine sizes from 320 to 2560 pixels wide.

### For the owner to decide

README.md allows each of these, but a player could be hurt or surprised. The likeliest come first.

1. **Should holding an arrow key on Size be one gesture?** Each repeat is a step of its own. Tug the
   rim, set Size to 400, and hold Right up to 511: Undo then stops at 411, and the earlier drums are out
   of its reach. The sizes on the way count for Closest too. Holding Right from 600 to 800 on Mystery I
   keeps 679, where the same drag with a pointer keeps 600.
2. **Should Closest work by ear?** That's README.md's open question. By ear, set Size to 680 and then
   400, and it's unavailable, so the ticket's trouble remains there until the puzzle is won.
3. **Should the pen refuse a figure of eight with a small loop at its start?** Draw through (120, 510),
   (128, 540), (160, 540), (200, 500), (400, 300), (800, 300), (800, 700), (400, 700), (200, 500),
   (160, 460), (128, 460) and (120, 490). The loop, 80 units across, is dropped with no word, and the rest
   is accepted. With a loop 120 long, the drawing is refused.
4. **May a hint make the worst tone worse?** Hints go by all the tones, and Closest by the worst. From
   the round drum on Mystery III, the second *Do it for me* goes from 264 cents off to 284.
5. **Should a long, thin second room be refused?** A link to a square with a room of 21 by 780 behind a
   neck 2 wide is accepted, if the room lies between two lines of the grid. It sounds as the square does.
6. **Should a turned drum sound the same?** An L whose inner corner is on a node has a lowest tone of
   281 Hz one way round, and 285 Hz the other three. That's more than the last three mysteries allow.
7. **Is the browser's storage safe enough?** When it was full, the page said so, and a reload lost the
   drum. When two tabs changed different mysteries within 10 ms, one drum usually went back to an
   earlier size with no notice. At 25 ms apart, none did, so one player is unlikely to meet that.
