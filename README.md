# The Torn Timetable

A detective's jigsaw, drawn on a canvas. The page invents a railway, prints its timetable and a
suspect's tickets on both sides, and rips them up. You tape them back together, and find the one
connection that the suspect couldn't have made.

1. **Mend the papers.** Drag a scrap to move it, drag its brass knob to turn it, and double-tap to
   flip it. Edges that fit light up, and are taped when you let go. Hint shows you a tear.
2. **Read the tickets.** The front has the route and the date, and the back has the train.
3. **Note the times.** Choose a blank in the case file, and tap that time in the timetable. It has
   to be taped to its station's name and its train's number first.
4. **Challenge** the connection whose train had already left.

It takes a mouse, fingers or keys, which are listed under the question mark. There are three ranks,
of 14, 22 and 38 scraps, and a rank and a number always give the same case. The open case is kept in
the browser. With several tabs open, that's the one that was played last.

It's written in Stet, whose pages are experimental, and it has only been tried in Chromium.

    stet run --watch    # serves the page
    stet test           # needs Node 22.15 or later, and Chromium
    stet prove
    stet release        # writes the site to site/dist

## The rules that it keeps

**Exactly one connection is impossible.**
- Proved: in every alibi, exactly one train leaves before the previous one arrives. It's missed by
  at least three minutes, and the other connections have at least four to spare, so there are no
  ties. The verdict on a challenge is "impossible" for the right two times at that connection, and
  for nothing else.
- Only tested: that the papers print those times, and that the page passes on the times that you
  tapped. A reader that sees just the words and their positions works out the journey again.

A connection is between the trains on that night's tickets, so a later train doesn't save the alibi.
The higher ranks add tickets from earlier days, which aren't part of it.

**Lost scraps carry nothing that's needed.**
- Proved: every lost scrap lies clear of every mark that's counted as evidence, on either side.
- Only tested: that the right marks are counted and are where the proof takes them to be, that the
  geometry of "clear" is right, that nothing else goes missing, and that the scraps which are left
  all link up. The same reader solves generated cases from what survives.

**Scraps are taped only along a tear that they shared.**
- Proved: a seam is five or more points that are on the outlines of two scraps of one paper. Taping
  joins the groups on a seam's two sides and no others. Every group on the desk is held together by
  seams, and none mixes two papers.
- Only tested: that the outlines tile the paper, and that tape takes just when two edges are close,
  the same side up, and within 15° of each other.

**Flipping keeps both sides aligned.**
- Proved: a flip shows the other side of every scrap in the group, mirrors all their points about
  one line, and moves no other scrap.
- Only tested: that the canvas draws it so, with the back reading the right way round.

The gestures, the hints, the notebook, saving and all of the drawing are only tested.

## The code

- site/src/rules/ has the rules and their claims, with no vars or views. mystery.stet makes a case,
  desk.stet moves and tapes its scraps, and notebook.stet judges a challenge.
- site/src/paint/ draws on the canvas.
- site/src/ has the state (game, inquiry, camera, hand and session) and the views. player.tests is
  the player that the page's tests share.

A save holds a case's number and not its scraps. So a change to how cases are invented or torn
needs a new storage key in session.stet, and new expectations in the tests that play case 1.

The page uses Stet's look, icons, dialog, toasts, tooltips, shortcuts and extra/gestures. It leaves
out extra/data_table because the timetable is ink on torn paper, extra/zoomable because the desk has
no edges, and extra/panes because the case file has one good width and the desk zooms.
