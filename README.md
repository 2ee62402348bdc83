# The Torn Timetable

A detective's jigsaw, drawn on a canvas. The page invents a railway, prints its timetable and a
suspect's tickets on both sides, and rips them up. You tape them back together, and find the one
connection that the suspect couldn't have made.

1. **Mend the papers.** Drag a scrap to move it, drag its brass knob to turn it, and double-tap to
   flip it. Edges that fit light up, and are taped when you let go. Hint shows you a tear, and
   Undo takes back a slip.
2. **Read the tickets.** The front has the route and the date, and the back has the train.
3. **Note the times.** Choose a blank in the case file, and tap that time in the timetable. It has
   to be taped to its station's name and its train's number first, with no part of them lost.
4. **Challenge** the connection whose train had already left.

It takes a mouse, fingers or keys, which are listed under the question mark. There are four ranks,
of 14, 22, 38 and 44 scraps, and a rank and a number always give the same case. Numbers run from 1
to 99999, and the dialog says so whenever its field holds anything else. The open case is kept in
the browser, and all of its tabs play that one case, so a move in one shows in the others.

A dialog always opens at its top, even if the control that has the focus is then out of view.

It's written in Stet, whose pages are experimental, and it has only been tried in Chromium.

    stet run --watch    # serves the page
    stet test           # needs Node 22.15 or later, and Chromium; --scripts runs test/ too
    stet prove
    stet release        # writes the site to site/dist

## Taps

- A double-tap is two taps within about a third of a second and 24 pixels. It flips the piece that
  showed under its first tap, if any. It never changes the case file or the pencil, even on a time.
  Either tap may land on the knob, which hides what's under it. A piece that's still gliding counts
  as being where it will land.
- So a single tap notes its time after 0.4 seconds. It's noted sooner if you go on to another tap, a
  key, a tool, a blank or a challenge, or leave the page. A change in another tab in that moment
  puts the pencil away, with nothing noted.
- If the browser is so busy that it reports a second tap after that, the note shows for a moment and
  is then taken back.

## The Superintendent's handbill

A Superintendent has an Inspector's papers, and a handbill of altered trains in six scraps.

- It alters four different trains, two on each side and in any order. Each has its number, two to
  five days of the crime's month, and a new time at every stop, all 3 to 15 minutes earlier or later.
- An alteration is **in force** if its dates include the night of the crime, counting both ends. Its
  times then replace the timetable's. One or two of the suspect's trains have one in force, and just
  one other has one that isn't. The rest are for other trains, and at least one of them is in force.
- The case is judged by the times in force, and one of the two that break the alibi, or both, is on
  the handbill. The timetable alone also shows one missed connection, but the true one is drawn
  without regard to it.
- A handbill time can be noted, in force or not, once it's taped to its station, its train's number
  and its dates. The case file marks it "altered", and only a challenge says whether it's in force.
- A challenge checks the arrival and then the departure, each for its train, its station and being
  in force. The first fault gets the reply, and the challenge has failed.
- The pencil starts on the handbill if a piece of it is selected, and otherwise on the timetable. B
  goes from one to the other, and F flips it. The arrows also run on from one to the other.
- A tap on a handbill time that can't be noted says why, even if that's because of a lost edge. A
  tap on a timetable time that a lost edge spoiled says nothing.

## Undo

Undo, or the key U, puts the desk back as it was before the last move: each piece's place, angle and
side, and which lies on which. It goes back through the last 50 moves, and there's no redo.

- A move is a drag of a piece or its knob, with any turns and flips on the way, or any other flip,
  turn or nudge, or Tidy. Selecting, panning, zooming and hints aren't moves, and nor is holding a
  piece without shifting it. Holding U or T down counts as one press, but each repeat of a held
  arrow is a move. So is a Tidy that moves nothing.
- The piece that comes back is selected, which brings it to the top, and the view pans to show it.
  After undoing Tidy, nothing is selected and the view shows everything.
- **Tape never comes off, even by Undo,** since a noted time may rest on it. A piece that has been
  taped since a move, by hand or by a hint, stays where it is while the others go back. So Undo
  passes over a move that taped its piece, and over the earlier moves of both halves, though they
  count among the 50. Undo never puts tape on, either.
- Undo never leaves a small piece under a large one, if either has been taped since. It comes up, as
  when a move lays the large one over it. Small means under half the area, and under means that its
  middle is covered. Small pieces also come up from under the one that's selected.
- It's disabled while a piece is held, or when there's nothing to undo. The moves aren't saved, so
  there's nothing after a reload, a new case, or a change in another tab. Selecting a piece there is
  a change too, if that brings it to the top.
- It isn't counted, and works after the confession. It leaves the case file, the newspaper, the
  pencil and a lit hint as they are. The desk that it leaves is saved, like any other.

## Limits

- A browser keeps one case. A new case in any tab sweeps the work away in all of them, after a
  warning.
- In 16 of the first three ranks' 299,997 cases, such as Constable 16025, a tear crosses the edge
  that it starts from, and leaves a speck of under 6 square units (the timetable is 680 by 900). The
  Superintendent's cases are torn in the same way, but their specks haven't been counted.
- A time can be noted without a scrap that has only the very tip of its box, or of its station's or
  its train's or its dates'. The most seen in the timetable was under 1% of a time's box.
- If the browser's graphics are reset, the desk comes back by itself once the browser restores its
  canvases. Until then, or if it never does, the line above the desk says to reload.
- On a very widely spread desk, Undo can zoom in and leave the piece that comes back off the screen.
  The key 0, or Show everything, finds it.
- A window of 568 by 320 is too small, and cuts off a Superintendent's advice about the pencil. That
  fits at 667 by 375, and at 320 by 568.
- The keys don't pan the desk. They zoom, show everything, and move any piece to where it can be
  read.

## The rules that it keeps

The proofs cover every rank and number. They treat a paper as a list of words, each with the box
that it's printed in, and they stop short of the canvas's pixels. They say nothing of a call that
panics. They also cover each rule on its own, so it's only tested that the page applies the right
rule to the open case and desk when you tap or press a key.

**Exactly one connection is impossible, by the printed times.**
- Proved: the timetable has every train's number, every station and every stop's time, and none of
  them is wrong. The alibi is one unbroken journey. Each ride has a ticket of that night with its
  route and its train, and any ticket for another ride has an earlier date.
- Proved: when the printed figures are read back, exactly one train leaves before the previous one
  arrives. It's missed by at least three minutes, and the other connections have at least four to
  spare, so there are no ties. That's so by the timetable alone, and again by the times in force,
  which are the ones that the case is judged by.
- Proved: a Superintendent's case alters four different trains by 3 to 15 minutes, and no other case
  alters any. One or two of the suspect's trains have an alteration in force, and at least one has
  one that isn't. Some other train has one in force. The handbill has each one's train, dates,
  stations and new times, and none of them is wrong.
- Only tested: that just one of the suspect's trains has an alteration that isn't in force. A test of
  all 99,999 numbers shows that every alteration lasts two to five days.
- Checked on every call: that the alterations leave one clear lie, with a time on the handbill. They
  are drawn again until they do, and a test shows that this ends for all 99,999 numbers.
- Only tested: that you can't guess the answer from the timetable alone, or from where an alteration
  is on the handbill. A test solves Superintendent 1 to 900 from what survives, and looks for both.
- Only tested: where the words are, such as that a time is under its train and level with its
  station, or that each side of the handbill has two alterations. A test that sees just the words
  and their positions looks up every time, and works out the journey again.
- Only tested: that no train's number or station's name is used twice.

A connection is between the trains on that night's tickets, so a later train doesn't save the alibi.
The higher ranks add tickets from earlier days, which aren't part of it.

**The canvas prints the times, trains, stations and dates that the case is judged by.**
- Proved: if a side of a paper is printed, it gets all of its own words, unchanged and each in its
  own box. It gets no others, but for a faint ghost of the other side's. Each scrap is cut from the
  front and the back of its own paper. The proof ends at `write` in faces.stet, which hands the
  words to the browser.
- Only tested: that each side is printed at all, that only `write` draws words, and all that's done
  from `write` to the screen. The tests read the canvas's pixels, with the papers mended and
  straight. They read both sides of Constable 1, and the backs of Inspector 7: each ride's train,
  stations, "dep.", "arr." and times, and each ticket's route, date and train. They read both sides
  of Superintendent 1's handbill too: its trains and dates, and the journey's times in force with
  their stations. The other times aren't read.
- The pixel reader tells each word from its lookalikes, which have another figure, another half of a
  station's name, or another month. It may miss a wrong letter, or a character added or dropped.
  It has only been tried with the Liberation fonts, and may misread others. Even with those it
  misreads a few well-printed times that the tests don't read, so check a misread by eye.
- Only tested: that the desk comes back as it was after two resets of Chromium's graphics, on a GPU
  that's drawn in software, and that the page says to reload if a canvas is never restored.
- Not checked: what the titles, notices and advertisements say, since they aren't evidence.

**Lost scraps carry nothing that's needed.**
- Proved: each ride's train number, two stations, "dep.", "arr." and two times are printed, and no
  point of their boxes is inside a lost scrap, whichever side they're on. The same goes for every
  ticket's route, date and train, for every alteration's train and dates, and for each handbill time
  in force that the journey uses, with its station. Every piece that the tearing calls found is in
  the basket, and every scrap in the basket is always in one of the desk's groups.
- Only tested: that the found and the lost pieces make up the whole paper, that the found ones all
  link up, and `encloses`, which says what's inside an outline. A test also solves generated cases
  from what survives.

**Scraps are taped only along a tear that they shared.**
- Proved: tape goes only on a seam, which is five or more points that two scraps of one paper share.
  Every group of taped scraps is held together by seams, none mixes two papers, and tape never comes
  off. Taping a seam, by hand or by a hint, joins the groups on its two sides and moves no others.
- Proved: when you let go of a group, it's taped at seams that fit, until none of its open seams
  does. That always ends, and moves nothing if none fits. A seam fits when its edges are the same
  side up, within 15° of each other, and 30 units or less apart.
- Only tested: that the outlines tile the paper, that every shared tear becomes a seam, the
  arithmetic that places an edge on the desk, and which of two groups shifts to meet the other.

**Flipping keeps both sides aligned.**
- Proved: a flip shows the other side of every scrap in the group, mirrors all their points about
  one line, and moves no other scrap.
- Only tested: that the canvas draws it so, with the back reading the right way round.

**A time is noted only once it can be read.**
- Proved: until the case is solved, the notebook takes any time that can be read, and no other. That
  means that all the scraps with a part of the time, its station, its train's number or, on the
  handbill, its dates are taped together, and that no lost edge took a part. No lost edge ever
  spoils the journey's eight times, in the timetable or in force.
- Only tested: working out which scraps have a part of a time, which may miss the very tip of a
  corner, finding the time that you tapped, and that the arrow keys reach every highlighted time.

**A case is solved only by the right two times.**
- Proved: a solved notebook holds the true arrival and departure at the impossible connection, and
  challenging with those two always solves it. That connection is never said to hold.
- Proved: a time that wasn't in force that night never breaks a connection or clears one, and the
  minutes missed or to spare are by the times in force. A solved Superintendent's notebook has a
  handbill time in it.
- Only tested: which fault gets the reply, and the words of the case file and the newspaper.

**The newspaper says what it took to solve the case.** A hint counts once, when it's lit. After the
confession, Hint still lights and tapes tears, but isn't counted.
- Proved: once the case is solved, no note, challenge or hint changes the notebook, or its counts of
  hints and failed challenges. Opening a save gives those counts just as they were saved.
- Only tested: that each hint and each failed challenge is counted once, that the counts are saved
  and printed, and that the newspaper is the same in every tab and after a reload.

**Undo puts pieces back, and leaves the tape and the case file alone.**
- Proved: taking a move back gives each scrap just the place, angle and side that were recorded with
  that move. A piece that has been taped since doesn't stir. That step neither lifts nor lays tape.
- Proved: the last 50 recorded moves are kept. Undo takes back the latest one that moved a piece
  which hasn't been taped since, and keeps all the earlier ones. If there's none, nothing changes.
- Only tested: that the page records the desk just before each move, forgets the moves when it
  should, and moves and tapes nothing more after taking one back.
- Only tested: that Undo leaves the case file, the newspaper, the pencil and the hint alone, and
  that a reload or another tab shows the desk that it left.
- Only tested: which piece lies on which, the selection and the view. Random heaps are taped and
  undone, to see that no small piece is left under a large one if either has been taped since.

**A save can't get round those rules.**
- Proved: whatever a save says, the desk and the notebook that come back keep the rules above, and
  every time in the notebook can be read on that desk. Other times are dropped. So no save solves a
  Superintendent's case without a handbill time that can be read.
- Only tested: that an honest save comes back as it was left, that one with a scrap impossibly far
  off is tipped out afresh, and that a rank and a number give the case that they always have. For
  that, nine cases of each rank are pinned by a digest. A save from before the handbill is kept too.
- Only tested: that tabs keep in step, and that one which was frozen gives up its own move for a
  newer save. A browser that's killed may lose the last minute of play.

Someone who edits a save can still skip the work, by writing in tape and times that they could have
reached by playing. Its counts of hints and failed challenges are taken on trust.

**Checked at run time:** that a seam which is being closed is an open edge of its group, that a
scrap's number is in range, that every piece can be ripped, and the ranges of a save's numbers.

The gestures, the choice of hints, the dialogs and the rest of the drawing are only tested. That
includes double-taps, which are tried at random places and paces, and on a page that's stalled.

## The code

- site/src/rules/ has the rules and their claims, with no vars or views. mystery.stet makes a case,
  alterations.stet retimes its trains, desk.stet moves and tapes its scraps, history.stet takes
  moves back, and notebook.stet judges a challenge. proofreading.stet defines what the papers have
  to say, for the claims.
- site/src/paint/ draws on the canvas. All of its words go through `write` in faces.stet.
- site/src/ has the state (game, inquiry, camera, hand, taps and session) and the views.
  player.tests is the player that the page's tests share, and lettering.tests reads words from the
  canvas.
- test/ has scripts that drive a real Chromium, to reset its graphics and to stall the page.

A save holds a case's number and not its scraps. So a change to how cases are invented or torn
needs a new storage key in session.stet, new digests in mystery.tests, and new expectations in the
tests that play particular cases.

The page uses Stet's look, icons, dialog, toasts, tooltips, shortcuts and extra/gestures. It leaves
out extra/data_table because the timetable is ink on torn paper, extra/zoomable because the desk has
no edges, and extra/panes because the case file has one good width and the desk zooms.
