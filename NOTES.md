# Notes

## Rules that must always hold
1. No hole holds two legs, and no leg sits on a cut. The end of a jumper counts as a leg.
2. My board is called finished only when every part is on it, and its connected groups match the
   required ones exactly.
3. The soldering view is an exact mirror of the top.
4. An accidental join is traced through copper and jumpers that really cause it.
5. A suggested or planned cut always lies between two nets on copper that joins them, so copper that's
   already right is never cut. It may not part them, since they may also meet where no cut can go.
6. I never lose my layout: a refused move changes nothing, and a file that I can't load is left alone.
7. A save never loses or repeats a comment of mine, and a push never changes what one is about.
8. Both ends of every missing connection are marked wherever they're in view.
9. An X on a hole is always a cut, from either side.
10. No two names in a picture touch along a line.
11. I get exactly the plan that was shown, and one undo takes it all back. It never joins two nets, and
    never moves or removes anything of mine. If it says that it would finish the board, it does.
12. A push moves all that it should or nothing, and one undo takes it all back. It never changes which
    legs are connected.
13. Every line of my files is read, whether it ends with a line feed, a carriage return or both.
14. No net is split by a character that I can't see.

## Other rules

### The board
- A hole has the same name from both sides. The soldering side shows the parts as if through the board. It
  can be edited, and there the arrow keys follow the screen.
- Jumpers are insulated, and may run at any angle. Parts and jumpers may cross, and a leg or a cut may
  lie under a part. A leg can be stretched any distance.
- Cuts are made only at holes, so two legs side by side on a strip can't be cut apart.
- A net names one leg of a resistor, so one that's the other way round doesn't match until it's turned.
- Spare jumpers and cuts don't stop a board from being finished.

### Editing
- While a piece is in hand, the problems shown are those of putting it down there, and the board isn't
  called finished. Saving and printing use the board as it was before the piece was picked up.
- Undo goes back to the start of the run.
- A push takes the cursor along, unless it's at that edge. A refusal names the chip or the header that
  would be split, or else the first thing that's stuck, in the top view's reading order. With nothing
  to take, both keys say "There's nothing to push".
- When a short runs through a jumper that two nets could use, the suggestions give it to the first leg,
  reading from the top left, whose shortest way to the rest of its net runs through it. So they needn't
  finish the board, even if other cuts would. The check then shows a missing connection.

### The picture and the sheet
- A name takes its next place, or is left out of the picture, if it would break rule 9 or 10, or hide a
  leg, a cut, a `◇` or the middle of a join. A capital X is kept off a hole even if that's under a part.
- A leg's name touches that leg. Along a strip it may also touch the next leg.
- A dotted line goes under parts, wires, traces and names, so it may be wholly hidden.
- A planned jumper has the color of a `?`. Its line goes over parts, wires and traces, and under names. It
  hides no leg, end, cut, `?` or `◇`, nor the middle of a join.
- A leg stays `◎` while another piece is held over it, and takes that piece's color.
- The sheet is plain text, and isn't drawn to scale. It explains `◎` only if it has one. An unfinished
  board's sheet lists the problems first.

### The files
- Case matters in names. A part is listed before a net uses it. A leg is in at most one net, and lines
  with the same net's name add to it.
- A form feed between words is a space, even in a value.
- A carriage return and then a line feed count once in line numbers. A save ends every line with a line feed.
- In both files, a comment begins at a word that starts with `#`. So `CS#` is a name, and `#CS` isn't.
- The circuit is read once, at the start. If the layout no longer suits it, the program names the line
  to mend or delete, and stops.
- If something else changes the layout during a run, it isn't overwritten. "Not saved" shows at the next
  command, and a run that still can't save at its end exits with 1.
- The printout after a failed save has the comments too. There, any control character but a tab is
  shown as U+FFFD, so that it can't wipe the printout off the terminal.

### Comments in a layout
- A jumper's comment stays with its two holes, whichever end comes first. A cut that was listed more
  than once is saved once for each comment that it had.
- A comment that's waiting at the top keeps its holes through a push. Once whatever was pushed into them has
  gone, it goes to a cut or a jumper that's put there by hand, or by `a`. It waits only for this run, since
  the next loads it as a comment with a line of its own.
- A jumper has at most one comment. If two are waiting for its holes, it gets the one that was there last. If
  a third jumper has been pushed through them since, it gets the one that was loaded first.

### The plan that `c` shows
- An **island** is a connected group of holes that has parts' legs, all of one net. A group with an
  accidental join gets no jumper, and nor does one that has only jumpers' ends.
- A hole is **under** a chip if it's within the rectangle of its legs. It's under another part, or a
  jumper, if it's exactly on the straight line between two successive legs or ends.
- An **open** hole has no leg, jumper's end or cut, and is under no part. It may be under a jumper.
- The board's **reach** is the most missing connections that could be made together, each by one jumper
  between open holes of two islands of its net.
- A **clear** jumper stays in one column. No hole along it, ends included, has a leg or another jumper's
  end, or is under a part or another jumper. It may pass over a cut.
- The plan starts from the cuts that `s` would suggest. In reading order, each slides along its strip,
  passing no leg or jumper's end, to the empty hole that gives the greatest reach. Ties go to the hole
  nearest where it was, and then to the left one. The cuts that haven't slid yet count as made.
- Then links are added one at a time, over all nets, until none is possible. Each counts what's already
  planned as being on the board. A link joins open holes of two islands of one net, and mustn't lower the
  reach by more than one. It's of the first kind that's possible: one clear jumper; two clear jumpers
  that end in different holes of one **spare** stretch of copper, which has no leg or jumper's end on it;
  any one jumper.
- Within a kind the shortest is taken, measuring straight and adding a pair's lengths. A tie goes to the
  link whose ends, listed in the top view's reading order, come first. A pair lists all four of its ends.
- The cursor goes to the plan's first hole in reading order. The problems that the hint counts are the
  accidental joins, missing connections and unplaced parts that would be left.
- `t` and the help count as looking around, so they keep the plan on show. A command that drops it does so
  even if it's then refused. `c` replaces what `s` showed, and is refused with a piece in hand.
- An empty plan says "There's nothing to wire" if there's no join or missing connection, and otherwise
  "There's no room for a cut or a jumper that would help".
