# Reviews

## 2027-01-08, of commit 7d1d777

There are two bugs, both in what Undo shows. Neither loses work or changes a case's answer.

### Bugs, worst first

**1. Undo hides loose scraps under a piece that has been taped since.**
- Input: in a fresh Constable 1, in a window of 1280 by 800, press N, T, H ten times, and U.
- Right answer: all eight ticket scraps still show. They were in plain sight before Tidy, and again
  just before U. After undoing Tidy "the view shows everything", and when a move or a hint lays a
  large piece over small ones, the page brings them up.
- What it did: the mended timetable jumped on top of four of them. One vanished wholly, and 6%, 9%
  and 29% of the others showed. Undo was then disabled, and a reload kept them hidden. Tidy finds
  them, but scatters the player's heaps.
- Undoing one scrap's move does it too, to scraps that the move never touched. Start afresh, press N
  15 times, tap the blue ticket's scrap at the bottom, and press F, Escape, H ten times, and U. A
  green ticket's scrap vanishes.

**2. On a widely spread desk, the piece that Undo brings back is off the screen.**
- Input: in a fresh Constable 1, at 1280 by 800, press N, the right arrow 600 times, 0, and U.
- Right answer: the scrap is in view, since README.md says that "the view pans to show it".
- What it did: the view zoomed in by half, and left the scrap about 400 pixels beyond the canvas's
  right edge. It had been in view before U.
- It takes less by hand. In Superintendent 1 at 390 by 800, zoom right out, and drag two scraps to
  opposite corners. Pan about half a screen up and left, drag the lower scrap to the bottom right
  corner again, and shift it once more. Press Tidy, Undo and Undo. That scrap ends about 150 pixels
  off the canvas.

### For the owner to decide

These look deliberate, and I saw each one.

1. **Should Undo take back a drag that taped its piece?** It doesn't, and without a word it takes
   back an earlier move instead, with no redo. In Constable 1 I dragged a ticket's scrap aside,
   dragged two timetable scraps together and pressed U. The tape stayed, and the ticket's scrap left
   its place. The ticket asks for "my last move", and the page's help doesn't give the exception.
2. **Should a held arrow be one move?** Each repeat is one, so holding it for 50 repeats, which is
   about two seconds, leaves an earlier Tidy beyond Undo.
3. **Should just selecting a piece in another tab empty this tab's Undo?** One press of N does.
4. **Should the timetable say why a time can't be noted, as the handbill does?** In Superintendent
   99999, train 361's 7.48 at Penworth is easy to read, but a lost edge nicked its box. A tap on it
   does nothing and says nothing. No such time is needed for the alibi.

### What I tried, and found sound

I played the built site in Chromium, by mouse, keys and emulated touch.

- About 1,200 random steps in eight cases of all four ranks, against a model of my own: drags, the
  knob, flips, nudges, Tidy, hints and zooms. All 294 undos gave the right places, angles, sides and
  tape, and a second tab agreed at the end of each case. One double-tap didn't flip its scrap, and I
  don't know why. That didn't recur when I double-tapped all 44 scraps of Superintendent 1.
- Superintendent 99999, solved by eye. It has stale tickets, and an alteration that begins on the
  night. I challenged with a time that wasn't in force, changed it, and checked the newspaper.
- Letting go outside the canvas, the newspaper arriving during a drag, U in a dialog or with Caps
  Lock, Enter held down on Hint and on Undo, and the toolbar at four sizes from 320 pixels wide.
- Full storage, which the page warns of, and a new case over saved work, which it warns of too.
- Edited saves. One with no tape loses its notes, and one can't join two papers. One can still set
  its own count of hints, as README.md says. Constable 16025 mends in spite of its speck.

I didn't try another browser, a real phone, or a browser that's killed.

## 2027-01-08, a second review, of commit b58f7c9

This one looked away from Undo, and found four more bugs. None loses work or changes a case's
answer. Positions are in pixels from the window's top left corner.

### Bugs, worst first

**1. After the browser's graphics are reset, every paper is blank.**
- Input: open Constable 1 in Chromium with accelerated canvases, and mend it. Restart the browser's
  GPU process, as a driver's reset does. I sent DevTools' `Browser.crashGpuProcess`, with the flags
  `--use-gl=angle --use-angle=swiftshader --enable-unsafe-swiftshader --ignore-gpu-blocklist
  --enable-gpu --enable-gpu-rasterization`.
- Right answer: the desk comes back with its print, or the page says to reload. The print is the
  player's only evidence, and the browser did tell the canvas `contextrestored`.
- What it did: the desk was empty, still saying "9 of 9 joins". After N, an arrow and Tidy, the
  papers were back as plain beige shapes with tape, and no print or colour. The page said nothing. A
  reload brought it all back.

**2. A double-tap on the timetable flips a ticket that's hidden under it.**
- Input: at 1280 by 800, mend Constable 1 with 18 presses of H, and press T. Drag the green ticket
  onto the timetable's title, at (440, 200). Choose "In from Quenfield", which brings the timetable
  over the ticket and says that the time "may be overleaf". Double-click the title at (440, 200).
- Right answer: the timetable flips. It's the only paper that shows there, and the help says
  "Double-tap or right-click to flip it".
- What it did: the ticket came up and was flipped, and the timetable stayed front up. It's the same
  by touch at 390 by 800.

**3. A double-tap does nothing where the knob is about to appear.**
- Input: in a fresh Constable 1 at 1280 by 800, double-click the buff ticket's scrap in the top left
  corner, near its top, at (86, 86).
- Right answer: it flips, as it does for a right-click there, or a double-click at (90, 100).
- What it did: the scrap was selected, its knob appeared under the pointer, and it didn't flip. This
  may be the double-tap that the first review couldn't explain.

**4. On a short screen, the help opens at its end.**
- Input: in a window of 390 by 664, about what a phone's browser leaves, tap the question mark.
- Right answer: it opens at its title and step 1, which tells a newcomer how to move and turn scraps.
- What it did: it opened scrolled to the bottom, starting in mid-sentence at "or right-click to flip
  it". It also opens at the bottom at 360 by 640 and 844 by 390, but not at 390 by 800.

### For the owner to decide

These may be deliberate, and I saw each one.

1. **Should a double-tap on a time flip the paper while the pencil is in hand?** It notes that time
   instead, over any that was in the blank, and puts the pencil away. In Constable 1, my 6.56 for
   "Out to Kingsholt" became 7.40, and Undo doesn't cover notes. The times fill the middle of the
   sheet, so a player who's told "It may be overleaf" is likely to do this.
2. **Should a Tidy that moves nothing be a move?** It is, so after three presses of T, U moves no
   piece.
3. **Is 568 by 320 too small to support?** A Superintendent's advice about the pencil is cut off
   there, at its top and bottom. It fits at 320 by 568 and 667 by 375.

### What I tried, and found sound

- All 99,999 Superintendent's cases, through a native build of the rules. None panics. Each has 44
  scraps, its seams link up every paper, and every time that can be noted is on some scrap. No
  alteration lasts over five days, and the suspect always arrives by 9.10, so "by ten" is true.
- The released site in Chromium, by mouse, keys and emulated touch: a right-click during a drag, the
  wheel on a held piece with the pencil in hand, Ctrl, Alt or Meta with a key, and keys after the
  focused button is disabled. Holding Enter on "New case" doesn't sweep the work away.
- Three fingers, two on one pixel, one on the knob and one on the desk, and turning the phone during
  a drag.
- A reload during a drag, and the Back button after another tab had played on. Blocked storage,
  which the page warns of. Dark mode and forced colours. Memory stayed level over 24 new cases.

I didn't try another browser, a real phone, a real graphics card or a screen reader.
