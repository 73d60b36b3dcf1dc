# Stripboard Layout Planner

A full-screen terminal program for fitting parts, jumpers and cuts onto a stripboard. As you work, it
checks the board against your circuit. Dotted lines show the connections that are still missing, and
the leg at each end of one is drawn as `◎` in place of `●`. An accidental join is traced in red through
its copper. It suggests cuts, plans cuts and jumpers together, and prints both sides.

## Running it
`stet build` writes the program to tmp/main. It takes a circuit, and a file to keep the layout in,
which is saved after every change.

    tmp/main circuits/blinker.circuit /tmp/mine.layout                  # start from an empty board
    tmp/main circuits/blinker.circuit circuits/blinker.layout --print   # print a finished one

`--compact` draws the holes closer together. The `p` key prints to stripboard-sheet.txt, or to the
file that `--sheet` names. `--print` needs the layout to exist. If it doesn't, the program names it on
standard error, prints no sheet and exits with 1.

| Key | What it does |
|-|-|
| arrows or `hjkl`, `HJKL` | move one hole, or five |
| `n` or Tab | take the next part from the list |
| Enter or Space | pick up what's in this hole, or put it down |
| `r`, Esc | rotate what's in hand, cancel the move |
| `e` | stretch the leg under the cursor, or go back to moving them all |
| `w` | start a jumper, or finish it |
| `x`, `d` | cut or mend the strip, take a part or a jumper off |
| `>`, `<` | push all that's in this column or to its right one hole right, or left |
| `s`, `a` | suggest cuts, accept them all |
| `c`, `a` | plan cuts and jumpers, accept them all |
| `t` | go to the next accidental join or missing connection |
| `u`, `U` | undo, redo |
| `f`, `z`, `p` | flip to the soldering side, zoom, print |
| `?`, `q` | help, quit |

## Wiring up the parts
Place the parts, and press `c`. The plan's cuts are shown as `?`, and its jumpers as lines with `◇` at each
end. The hint line says whether they would finish the board, or how many problems they would leave.
Nothing changes until `a` accepts the whole plan, and one `u` takes it back. You can look around, flip,
zoom and print meanwhile, but any other command drops the plan.

It prefers short jumpers that run straight across the strips, clear of everything else, and may use an
empty stretch of copper to get two of those in place of one that slants. It chooses one link at a time,
so it can miss a way to finish that you'd find by hand. NOTES.md has its exact rules.

On 64 by 39 holes with 150 parts, `c` takes a few hundredths of a second. On 1,000 by 1,000 with 10,000
parts it takes about six seconds, or a minute and a half if they're all in five nets.

## Making room
When `c` finds no room, one more column is often enough. `>` pushes every leg, jumper's end and cut in the
cursor's column, or to the right of it, one hole to the right. `<` pushes the same things one hole to the
left, to take up slack. The cursor goes with them, left and right are the screen's, and one `u` takes a push back.

A jumper, or a part that stretches, gets longer or shorter if it has an end on each side. A push is refused,
and says why, if it would stretch or squeeze a chip or a header, take anything off the board, put two legs in
a hole, or bring a leg and a cut together.

A push takes each part's, cut's and jumper's comment along, even if only one end moves, and undo and redo put
the comments back too. A cut that's pushed onto another becomes one with it, and keeps the comments of both, in
the order loaded. A comment that's waiting at the top isn't given to whatever is pushed into its holes.

## Writing a circuit

    board 9 5                 # holes along a strip, and strips
    part J1 header2 battery   # a name, a shape, and a value if you like
    legs J1 + -               # your own names for a part's legs, if you like
    part R1 resistor 470R
    part D1 led red
    net VCC J1.+ R1.1         # a name, and the legs that have to be connected
    net LED R1.2 D1.A
    net GND D1.K J1.-

| Shape | Legs | Stretches |
|-|-|-|
| `resistor`, `inductor`, `capacitor` | 1, 2 | yes |
| `diode`, `led` | A, K | yes |
| `electrolytic` | +, - | yes |
| `transistor` | 1, 2, 3 | yes |
| `dip8`, `dip14` and so on, or `widedip24` for rows 0.6 inches apart | from 1, counterclockwise | no |
| `header1`, `header2` and so on | from 1, in a line | no |

A leg that's in no net has to be connected to no other leg.

The name of a part, a leg or a net is visible ASCII, with no dot, so 3.3V is written 3V3. A circuit with any
other is refused, and for a net the message gives the code of the first character that isn't ASCII, such as
U+00A0 for a no-break space. Values and comments needn't be ASCII.

## Comments in a layout
You can add notes to the layout file, as in `cut C1 # mounting hole`, and every save keeps them word for
word. One that ends a line stays with that part wherever it moves, with a jumper between the same two
holes, or with a cut in the same hole. Only a push takes it to other holes. While the board has no such thing,
it goes at the top of the file, with the comments that had lines of their own, all in the order loaded. Blank
lines aren't kept.

## Limits
- Only a line feed or a carriage return ends a line. Some editors also show a line break at U+0085, U+2028,
  U+2029, a form feed or a vertical tab, but the text after one of those in a comment is still comment.
- A part may lie under a chip. Only the holes are checked for room, so such a board can be called finished.
- A layout that's removed is written again only once the run has changed the board.
- Editing the layout's file during a run stops that run's saves. If you've changed the board, the screen says
  "Not saved", and `q` prints the layout.
- `p` can't print if the circuit came from the shell's `<(…)`.

## What's proved
The proofs are about the circuit and the board as the program holds them. Unless a rule says otherwise,
it's only tested that your files are read rightly, that each key gives the right command, and that the
screen and the sheet show the answer faithfully. A proof doesn't rule out a panic, or a search that never ends.

**The board**
- No hole holds two legs or jumper ends, and none sits on a cut or off the board. A piece whose holes are
  free is always accepted, even if it's under another part. A refused placement or cut changes nothing.
- Placing, removing, cutting and mending each leave all the other pieces and cuts alone.

**The check**
- It calls a board finished exactly when every leg of every part is on it, each net's legs are all
  connected by copper and jumpers, and no leg is connected to one outside its net. A leg that's in no net
  has to be connected to no other.
- Each leg that a `net` line names goes into that net, and no later `net` line takes it out. That the net
  gets no other legs is only tested, and so is refusing a name that isn't visible ASCII.
- Each accidental join that's reported is an unbroken path of copper and jumpers between legs of different
  nets. Wherever nets are joined, each of them is in at least one such report.
- Each missing connection that's reported is between two legs of one net that aren't connected. If a net's
  placed legs are in separate groups, a missing connection ends on each group. That they're the fewest
  and shortest that would complete the net is only tested.
- A board is unfinished exactly when it has a join, a missing connection or a leg that isn't placed.

**Suggested cuts**
- Each is in an empty hole, on copper that joins two nets, so copper that's already right is never cut.
  It has one net on its left and another on its right, whichever of the other suggestions you take.
- The suggestions are always for the current board. Accepting them makes them all, and changes nothing else.
- It isn't proved that they put the board right. That there are enough of them is only tested. Two nets
  stay joined if they also meet where no cut can go, and a net may be cut in two if another can use its jumper.

**The plan of cuts and jumpers**
- Making a plan leaves the board as it was. Accepting it adds all of its cuts and jumpers and nothing
  else, and moves or removes nothing.
- Accepting a plan connects no two legs of different nets that weren't connected before. This rule is
  checked each time a plan is made, by a check that's proved. That every plan passes it is only tested.
- A plan says that it would finish the board exactly when it would. Its count of problems is only tested.
- Each planned cut is in an empty hole, on copper that joins two nets. That it's still needed once the
  rest of the plan is made is only tested. The limits of suggested cuts apply here too.

**Pushing**
- A push moves every leg, jumper's end and cut in its columns by the same step, and changes nothing else on
  the board. That the step is one hole, that the columns and the direction are the screen's, and that the
  cursor follows are only tested.
- A push is refused in just these cases: your hand is full, there's nothing to push, something would leave the
  board, a leg would share a hole with a leg or a cut, or only some legs of a chip or a header would move.
  The board and the cursor then stay as they were. The reason that it gives is only tested.
- Neither `>` nor `<` ever changes which legs are connected.
- A push keeps every comment, word for word and in order. One that's about something on the board is then about
  that same thing in its new holes, and one that was waiting still waits. Telling which are waiting, the line that
  a save puts each on, and what moves by hand do to them are only tested.

**The editor, the screen and the sheet**
- The check is never out of date, and with an empty hand its verdict is the current board's. That a piece
  in hand is checked as if it were put down is only tested.
- The Check panel says "Finished!" only if the hand is empty and the board is finished, and then it
  lists nothing else.
- The sheet begins "Finished." if its board is finished, and "NOT FINISHED." if not. `p` prints the current
  board. `--print` gives no sheet unless it could read both files.
- A refused command leaves the board and the hand as they were.
- After a change, one undo brings back the board and its comments as they were before. Undoing further back
  is only tested.
- When `t` goes to a join, the message is about that join and the cursor is on it.
- The picture of the soldering side is the top's, mirrored cell for cell, with its words reading forward.
- In a picture of either side, at either zoom, any two names of parts or legs on one line have at least one
  cell between them. Which names get a place, and where, is only tested.
- Files are changed only by saving the layout, after one has loaded, and by printing the sheet.
- Before `p` prints, it checks that the sheet's file isn't the circuit or the layout. That the check sees
  through links, even to a file that doesn't exist yet, is only tested.

## What's only tested
Besides what's named above, and mostly on made-up circuits with parts of every shape:
- Each shape's measurements, and that a layout reads back as it was written.
- That every line of a file is read, whether it ends with a line feed, a carriage return or both.
- Drawing the top view. Tests read a scrolled screen by its rulers and compare each hole with the
  board, and compare the two sides in every cell and color.
- That every problem is counted and printed, that some of each join's trace shows, and that the sheet's
  lists rebuild the board.
- That both ends of each missing connection are marked, and no other leg. The dotted line between them
  is drawn only where there's room for it.
- That the name beside a leg is that leg's own, and that no name puts an X on a hole, where it would look
  like a cut.
- That the suggested cuts part all the nets that cuts can part, and that a net keeps the jumpers that it
  needs if no other net can use them.
- Which cuts and jumpers a plan has. Tests compare them with a slow model that tries every possibility.
- That a plan hides no leg, end or cut, that no name hides a `◇`, and which commands drop a plan. That the
  check, the saved layout and the sheet ignore it is tested through the screen and the files.
- That a pushed layout loads again, and that a push drops a plan or suggested cuts. Tests also compare pushes
  from every column, on both sides, with a slow model.
- That each save has every comment once, in its place, and that a failed save's printout has them too.
- Which key does what, and redo.
- Loading and saving, including an unreadable file, crashes, a full disk, two runs on one layout, and
  a layout that's replaced or removed during a run.

Indexes and arithmetic that aren't proved safe are checked at run time.
