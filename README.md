# The Torn Timetable

The Torn Timetable is a detective's jigsaw that you play in a browser. The page invents a railway,
prints its timetable and a suspect's tickets on both sides, and rips them up. You tape them back
together, and find the one connection that the suspect couldn't have made.

It's written in Stet, whose pages are experimental, and it has only been tried in Chromium. You need
Stet and Node 22.15 or later. Run this command, and open http://127.0.0.1:8080.

    stet run --watch

## Solve your first case

A first visit opens Constable 1. To get it back later, choose New case, Constable and the number 1.

1. **Read the case file,** beside the desk. Letters vanished from Dunleigh on 14 November, and Canon
   Eustace Frayne says that he was on his way to Elmsfield, changing trains three times.
2. **Mend the papers.** His wastebasket had 14 scraps. You can drag a scrap to move it, drag its
   brass knob to turn it, and double-tap it to flip it. Edges that fit light up, and are taped when
   you let go. This time, let the hints do it. Press H 18 times, since one press lights a tear and
   the next tapes it, and then press T to tidy the desk. The page says "9 of 9 joins".
3. **Read the tickets.** Double-tap each one to see its other side. All four are dated 14 NOV 34.
   The pink one is from Quenfield to Thornbury by train 275, and the blue one goes on to Kingsholt
   by train 319.
4. **Note when train 319 left Thornbury.** Choose the blank "Out to Kingsholt" in the case file,
   which puts a pencil in your hand. Tap 6.56 in the timetable's Table 3.
5. **Note when train 275 got there.** Choose "In from Quenfield", double-tap the timetable to flip
   it, and tap 7.02 in Table 2.
6. **Press Challenge** beside "Change at Thornbury". The Canon says, "It left 6 minutes before I got
   in? I… should like my solicitor." The newspaper follows, with the headline "Alibi in Shreds". It
   says that you sifted 14 scraps, "with 9 hints and no failed challenges".

You can play with a mouse, fingers or keys, and the question mark lists the keys. The ranks of
Constable, Sergeant, Inspector and Superintendent have 14, 22, 38 and 44 scraps.

## The words used here

- A **paper** is the timetable, a ticket, or a Superintendent's **handbill** of altered trains.
- A **scrap** is one torn part of a paper. A **lost edge** is a part that never reached the desk.
- A **seam** is a tear that two scraps of one paper shared, along five or more points of their
  outlines.
- A **piece** is a loose scrap, or several that are taped together. The code calls it a **group**.
- A **ride** is one train of the suspect's journey, and a **connection** is a change between two.
- A word's **box** is the rectangle that it's printed in. The timetable is 680 by 900 **units**.
- A time's **headings** are its station, its train's number and, on the handbill, its dates.

## The rules, and how sure they are

A rule that's **proved** holds for every rank and number, unless the code panics. A rule that's
**only tested** holds for the examples that were tried, and that's so of every rule below that isn't
said to be proved. The proofs take each rule on its own, so it's only tested that a tap or a key
applies the right rule to the open case. They treat a paper as a list of words in boxes.

### The alibi

These rules are proved.

- The alibi is one unbroken journey. Each ride has a ticket of that night with its route and its
  train. Any ticket for another ride, such as the higher ranks add, has an earlier date.
- The timetable has every train's number, every station and every stop's time, and none is wrong.
- By the printed times, exactly one of the suspect's trains leaves before the previous one arrives.
  It's missed by at least three minutes, and the other connections have at least four to spare.
- No lost edge takes any part of the evidence, on either side. The evidence is each ticket's route,
  date and train, and each ride's train number, stations, "dep.", "arr." and times.

A connection is between the trains on that night's tickets, so a later train doesn't save the alibi.
It's only tested that no train's number or station's name is used twice, and that each time is under
its train and level with its station. One test solves cases from just the surviving words and their
positions.

### The handbill

A Superintendent has an Inspector's papers, and a handbill in six scraps. An alteration on it is
**in force** if its dates include the night of the crime, counting both ends, and its times then
replace the timetable's. A case is judged by the times in force. These rules are proved.

- The handbill alters four different trains, and no other rank has any altered. Each has its number,
  its dates, and every stop with a new time, 3 to 15 minutes earlier or later. None is misprinted.
- One or two of the suspect's trains have an alteration in force, and another has one that isn't.
  Some other train has one in force.
- The rule of one missed connection holds by the timetable alone, and again by the times in force.
- No lost edge takes an alteration's train or dates, or the journey's new times in force with their
  stations.

At least one of the two times that break the alibi is on the handbill. That, and the one missed
connection in force, are checked on every call, since alterations are drawn until both are so. A
test of all 99,999 cases shows that the drawing ends, and that every alteration lasts two to five
days of the crime's month.

It's only tested that just one of the suspect's trains has an alteration that isn't in force, and
that each side has two alterations, in any order. The true lie is drawn without regard to the
timetable's. A test solves cases 1 to 900, and finds that neither the timetable nor a place on the
handbill gives the answer away.

### Tape and flips

These rules are proved.

- Every scrap that was found is always in some piece on the desk. Every piece is held together by
  seams, none mixes two papers, and tape never comes off.
- Taping a seam, by hand or by a hint, joins the pieces on its two sides and moves no others.
- A seam fits when its edges are the same side up, within 15° of each other, and at most 30 units
  apart. A piece that you let go is taped at seams that fit until none is left, which always ends.
  The taping moves nothing if none fits.
- A flip shows the other side of every scrap in the piece, mirrors them all about one line, and
  moves no other scrap.

A small piece comes up when a move or a hint lays a large one over it. Small means under half the
area, and over means that its middle is covered.

The geometry is only tested. That covers whether the scraps and lost edges make up the whole paper,
whether every shared tear is a seam, and whether the seams link up each paper. It also covers what's
inside an outline, where an edge lies on the desk, and which of two pieces shifts to meet the other.

### Notes and challenges

These rules are proved.

- Until the case is solved, the case file takes any time that can be read, and no other. A time can
  be read when all the scraps with a part of it or its headings are taped together, and no lost edge
  took a part. No lost edge spoils the journey's eight times, in the timetable or in force.
- A challenge solves the case just when it has the true arrival and departure at the impossible
  connection. That connection is never said to hold.
- A time that isn't in force never breaks a connection or clears one, and the minutes that are
  missed or to spare go by the times in force.
- Once the case is solved, no note, challenge or hint changes the case file, or the counts of hints
  and failed challenges that the newspaper prints.

It's only tested which scraps have a part of a time, and which time you tapped. So are the words of
the case file and the newspaper, and these rules.

- A challenge checks the arrival and then the departure, each for its train, its station and being
  in force. The first fault gets the reply, and the challenge counts once as failed.
- A handbill time can be noted whether or not it's in force, and is marked "altered". Only a
  challenge says which it is.
- With the pencil in hand, a tap on a time that can't be read says why. But a tap on a timetable
  time that a lost edge spoiled says nothing.
- The pencil starts on the handbill if a piece of that is selected, and otherwise on the timetable.
  B goes from one to the other, and F flips it. The arrows reach every highlighted time on both.
- A hint counts once, when it's lit. After the confession, hints still light and tape tears.

### Undo

Undo, or the key U, takes back the last move, and there's no redo. These rules are proved.

- Each scrap gets back the place, angle and side that were recorded with the move.
- That step neither lifts nor lays tape, since a noted time may rest on it. A piece that has been
  taped since, by hand or by a hint, stays where it is while the others go back.
- The last 50 moves are kept. Undo takes back the latest that moved a piece which hasn't been taped
  since, and keeps the earlier ones. So it passes over a move that taped its piece, and the earlier
  moves of both halves, though they count among the 50. If there's no such move, nothing changes.

It's only tested that the page records the desk just before each move, and moves and tapes nothing
more after taking one back. So are these rules.

- A move is a drag of a piece or its knob, with any turns and flips on the way. So is any other flip
  or turn, a nudge by an arrow key, and each repeat of a held arrow. Tidy is a move even if it moves
  nothing. Holding U or T down counts as one press.
- Selecting, panning, zooming, hints, and holding a piece without shifting it aren't moves.
- Undo restores which piece lies on which. But it never leaves a small piece under a large one if
  either has been taped since.
- The piece that comes back is selected, and the view pans to it. It comes to the top, and small
  pieces come up from under it. After undoing Tidy, nothing is selected and everything is in view.
- Undo is disabled while a piece is held, or when there's nothing to undo. The moves are forgotten
  after a reload, a new case, or a change in another tab, even a selection that raises a piece.
- Undo isn't counted, and works after the confession. It leaves the case file, the newspaper, the
  pencil and a lit hint alone, and the desk that it leaves is saved.

### Taps and dialogs

These rules are only tested, as are the other gestures and the choice of hints. Double-taps are
tried at random places and paces, and on a stalled page.

- A double-tap is two taps within about a third of a second and 24 pixels, and either may land on
  the knob, which hides what's under it. It flips the piece that showed under the first tap, if any.
  A piece that's still gliding counts as being where it will land.
- A double-tap never changes the case file or the pencil, so a single tap waits 0.4 seconds to note
  its time. It's noted sooner if you go on to another tap, a key, a tool, a blank or a challenge, or
  leave the page. A change in another tab in that moment puts the pencil away with nothing noted.
- If a very busy browser reports the second tap late, the note shows briefly and is taken back.
- A dialog opens at its top, even if the control that has the focus is then out of view.
- Case numbers run from 1 to 99999, and New case says so whenever its field holds anything else.

### Saves

The browser keeps the open case, and all of its tabs play that one case.

It's proved that whatever a save says, the desk and the case file that come back keep the proved
rules above, and that a time which can't be read on that desk is dropped. So no save solves a
Superintendent's case without a handbill time that can be read. It's also proved that the counts of
hints and failed challenges come back as they were saved.

It's only tested that an honest save, even an old one, comes back as it was left, with the same
newspaper. So is the rule that a rank and a number always give the same case, for which nine cases
of each rank are pinned. Tests also show that tabs keep in step, that a frozen tab gives up its own
move for a newer save, and that a save with a scrap impossibly far off is tipped out afresh.

The ranges of a save's numbers are checked as the page runs. It also checks then that a scrap's
number is in range, that a seam which is taped in play was open, and that every paper can be
ripped.

### What the canvas shows

It's proved that if a side of a paper is printed, it gets all of its own words, unchanged and each
in its own box. It gets no others, but for a faint ghost of the other side's, and each scrap is cut
from its own paper. The proof ends at `write` in faces.stet, which hands the words to the browser.

The rest is only tested, including that each side is printed at all, that only `write` draws words,
and that a back reads the right way round. Tests read the evidence from the pixels of mended papers:
both sides of Constable 1, the backs of Inspector 7, and both sides of Superintendent 1's handbill.
Nothing reads the other times, or checks the titles, notices and advertisements.

The pixel reader tells a word from lookalikes with another figure, month or half of a station's
name. It may miss a wrong letter, or a character that's added or dropped. It has only been tried
with the Liberation fonts, and even then misreads a few good times, so check a misread by eye.

If the browser's graphics are reset, the desk comes back once the browser restores its canvases.
Until then, the line above the desk says to reload. That's only tested on a GPU drawn in software.

## Limits

- A new case in any tab sweeps away the work in all of them, after a warning. A browser that's
  killed may lose the last minute of play.
- Someone who edits a save can skip the work, by writing in tape and times that they could have
  reached by playing. Its counts are taken on trust.
- In 16 of the first three ranks' 299,997 cases, such as Constable 16025, a tear crosses the edge
  that it starts from, and leaves a speck of under 6 square units. The Superintendent's cases are
  torn in the same way, but their specks haven't been counted.
- A time can be noted without a scrap that has only the very tip of its box, or of a heading's. The
  most seen in the timetable was under 1% of a time's box.
- A small piece that comes up after a move may itself cover a smaller one. Tidy parts them.
- On a very widely spread desk, Undo can zoom in and leave the piece that comes back off the screen.
  The key 0, or Show everything, finds it.
- A window of 568 by 320 is too small, and cuts off a Superintendent's advice about the pencil. That
  fits at 667 by 375, and at 320 by 568.
- The keys don't pan the desk, though they zoom and can move any piece into view.

## Working on the code

    stet test       # needs Chromium, and --scripts runs test/ too
    stet prove      # proves the claims
    stet release    # writes the site to site/dist

- site/src/rules/ has the rules and their claims, with no vars or views. Start with mystery.stet,
  which makes a case, desk.stet, which moves and tapes its scraps, and notebook.stet, which judges a
  challenge. A `Sheet` is the timetable or the handbill, and a name that says `timetable` ignores
  the handbill, where one that says `in_force` doesn't.
- site/src/paint/ draws on the canvas.
- site/src/ has the views and the state. game.stet holds the desk, inquiry.stet holds the notebook
  and the pencil, and session.stet saves them.
- The page's tests share the player in player.tests, and the starting positions in fixtures.tests.
  example.tests plays the case above, so change the two together.
- test/ has scripts that drive a real Chromium, to reset its graphics, stall it and roll its wheel.

Some code looks like a copy but is an independent check, so don't merge it with what it checks. That
goes for the spec functions, proofreading.stet, reader.tests, lettering.tests, the models in
history.tests, and the player's own measurements of where a time is.

A save holds a case's number and not its scraps. So a change to how cases are invented or torn needs
a new storage key in session.stet, new digests in mystery.tests, and new expectations in the tests
that play particular cases.

The page uses Stet's look, icons, dialog, toasts, tooltips, shortcuts and extra/gestures. It leaves
out extra/data_table because the timetable is ink on torn paper, extra/zoomable because the desk has
no edges, and extra/panes because the case file has one good width and the desk zooms.
