# Reviews

## 2027-01-08, of commit 7d1d777

There are two bugs, both in what Undo shows. Neither loses work or changes a case's answer.

### Bugs, worst first

**1. Undo hides loose scraps under a piece that has been taped since.**
- Input: in a fresh Constable 1, in a window of 1280 by 800, press N, T, H ten times, and U.
- Right answer: all eight ticket scraps still show. They were in plain sight before Tidy, and again
  just before U. After undoing Tidy "the view shows everything", and when a move or a hint lays a
  large piece over small ones, the page brings them up.
- What it did: the mended timetable jumped on top of four of them. One vanished wholly, and 6%, 9%
  and 29% of the others showed. Undo was then disabled, and a reload kept them hidden. Tidy finds
  them, but scatters the player's heaps.
- Undoing one scrap's move does it too, to scraps that the move never touched. Start afresh, press N
  15 times, tap the blue ticket's scrap at the bottom, and press F, Escape, H ten times, and U. A
  green ticket's scrap vanishes.

**2. On a widely spread desk, the piece that Undo brings back is off the screen.**
- Input: in a fresh Constable 1, at 1280 by 800, press N, the right arrow 600 times, 0, and U.
- Right answer: the scrap is in view, since README.md says that "the view pans to show it".
- What it did: the view zoomed in by half, and left the scrap about 400 pixels beyond the canvas's
  right edge. It had been in view before U.
- It takes less by hand. In Superintendent 1 at 390 by 800, zoom right out, and drag two scraps to
  opposite corners. Pan about half a screen up and left, drag the lower scrap to the bottom right
  corner again, and shift it once more. Press Tidy, Undo and Undo. That scrap ends about 150 pixels
  off the canvas.

### For the owner to decide

These look deliberate, and I saw each one.

1. **Should Undo take back a drag that taped its piece?** It doesn't, and without a word it takes
   back an earlier move instead, with no redo. In Constable 1 I dragged a ticket's scrap aside,
   dragged two timetable scraps together and pressed U. The tape stayed, and the ticket's scrap left
   its place. The ticket asks for "my last move", and the page's help doesn't give the exception.
2. **Should a held arrow be one move?** Each repeat is one, so holding it for 50 repeats, which is
   about two seconds, leaves an earlier Tidy beyond Undo.
3. **Should just selecting a piece in another tab empty this tab's Undo?** One press of N does.
4. **Should the timetable say why a time can't be noted, as the handbill does?** In Superintendent
   99999, train 361's 7.48 at Penworth is easy to read, but a lost edge nicked its box. A tap on it
   does nothing and says nothing. No such time is needed for the alibi.

### What I tried, and found sound

I played the built site in Chromium, by mouse, keys and emulated touch.

- About 1,200 random steps in eight cases of all four ranks, against a model of my own: drags, the
  knob, flips, nudges, Tidy, hints and zooms. All 294 undos gave the right places, angles, sides and
  tape, and a second tab agreed at the end of each case. One double-tap didn't flip its scrap, and I
  don't know why. That didn't recur when I double-tapped all 44 scraps of Superintendent 1.
- Superintendent 99999, solved by eye. It has stale tickets, and an alteration that begins on the
  night. I challenged with a time that wasn't in force, changed it, and checked the newspaper.
- Letting go outside the canvas, the newspaper arriving during a drag, U in a dialog or with Caps
  Lock, Enter held down on Hint and on Undo, and the toolbar at four sizes from 320 pixels wide.
- Full storage, which the page warns of, and a new case over saved work, which it warns of too.
- Edited saves. One with no tape loses its notes, and one can't join two papers. One can still set
  its own count of hints, as README.md says. Constable 16025 mends in spite of its speck.

I didn't try another browser, a real phone, or a browser that's killed.
