# Notes

## Open questions about the spec
None.

## Rules that must always hold
1. No hole holds two legs. The end of a jumper counts as a leg.
2. No leg sits on a cut.
3. My board is called finished only when every part is on it, and its connected groups match the
   required ones exactly.
4. The soldering view is an exact mirror of the top.
5. An accidental join is traced through copper and jumpers that really cause it.
6. A suggested cut is always needed to part two nets, so copper that's already right is never cut.
7. I never lose my layout: a refused move changes nothing, and a file that I can't load is left alone.
8. A save never loses or repeats a comment of mine.
9. Both ends of every missing connection are marked wherever they're in view.
10. An X on a hole is always a cut, from either side.

## Other rules
- A board has 1 to 1,000 holes each way. Strips are lettered from the top and columns are numbered
  from the left of the top view, and a hole has the same name from both sides.
- The board is turned over from left to right. The soldering side shows the parts too, as if through
  the board. It can be edited, and there the arrow keys follow the screen.
- Jumpers are insulated, and may run at any angle. Parts and jumpers may cross, and a leg or a cut may
  lie under a part. Only the holes are checked for room.
- A name takes its next place, or is left out of the picture, if it would hide a leg, a cut, another name
  or the middle of a join, or put a capital X on a hole on either side, even a hole under a part.
- A leg's name touches that leg. Along a strip it may also touch the next leg, or that leg's name.
- A dotted line goes under parts, wires, traces and names, so it may be wholly hidden.
- A leg stays `◎` while another piece is held over it, and takes that piece's color.
- Only a sheet that has a `◎` explains it.
- A leg can be stretched any distance.
- A leg that's in no net touches no other leg, not even another unused one.
- Cuts are made only at holes, so two legs side by side on a strip can't be cut apart.
- A net names one leg of a resistor, so one that's the other way round doesn't match until it's turned.
- Spare jumpers and cuts don't stop a board from being finished.
- While a piece is in hand, the problems shown are those of putting it down there, and the board isn't
  called finished. Saving and printing use the board as it was before the piece was picked up.
- When a short runs through a jumper that two nets could use, the suggestions give it to the first leg,
  reading from the top left, whose shortest way to the rest of its net runs through it. So they needn't
  finish the board, even if other cuts would. The check then shows a missing connection.
- A cut between two nets is suggested even if they're also joined somewhere that no cut can part.
- The names of parts and legs are ASCII with no dot, and case matters. A part is listed before a net
  uses it. A net's name has no dot either, so 3.3V is written 3V3. A leg is in at most one net, and
  lines with the same net's name add to it.
- In both files, a comment begins at a word that starts with `#`. So `CS#` is a name, and `#CS` isn't.
- A jumper's comment stays with its two holes, whichever end comes first. A cut that was listed more
  than once is saved once for each comment that it had.
- A comment that was saved at the top is loaded by the next run as one with a line of its own.
- The printout after a failed save has the comments too. There, any control character but a tab is
  shown as U+FFFD, so that it can't wipe the printout off the terminal.
- The circuit is read once, at the start. If the layout no longer suits it, the program names the line
  to mend or delete, and stops.
- If something else changes the layout during a run, it isn't overwritten. Once the run has changed the
  board, the screen says "Not saved" at the next command, and if it still can't be saved at the end,
  the layout is printed and the exit code is 1. A layout that was removed is written again.
- The sheet is plain text, and isn't drawn to scale.
- An unfinished board can be printed. Its sheet begins with NOT FINISHED and the problems.
- Undo goes back to the start of the run.
