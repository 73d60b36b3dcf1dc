# Stripboard Layout Planner

This is a full-screen terminal program for planning a circuit on stripboard, a perforated board whose holes
are joined in rows by strips of copper. You list your parts and the connections that they need, and then
place the parts, cut strips and add jumper wires. The program checks the board as you work, can plan the
cuts and jumpers for you, and prints both sides of the board for you to build from.

## A first board
The file circuits/lamp.circuit describes a battery, a resistor and an LED. Each *net* is a set of legs that
have to be connected to each other, and to nothing else.

```
board 9 3                 # holes along a strip, and strips
part J1 header2 battery   # a name, a shape, and a value if you like
legs J1 + -               # your own names for a part's legs, if you like
part R1 resistor 470R
part D1 led red
net VCC J1.+ R1.1         # a name, and the legs that have to be connected
net LED R1.2 D1.A
net GND D1.K J1.-
```

Build the program, and give it that circuit and the name of a new file to keep your layout in.

```
stet build
tmp/main circuits/lamp.circuit tmp/lamp.layout
```

Strips are lettered from the top, and columns are numbered from the left of the top view. The cursor starts
in hole A1. Type these keys, in which `L` is a capital.

| Keys | What happens |
|-|-|
| `n` Enter | You take the first part, J1, and put it down in A1 and B1. |
| `llnrrr` Enter | You move to A3, take R1, turn it to lie along the strip, and put it down. The copper between its legs turns red, because it joins two nets by accident. |
| `Ljjnrr` Enter | You move to C8, take D1, turn it round, and put it down. A dotted line between two `◎` shows the connection that's still missing. |
| `c` | The program shows a plan, and says that 1 cut and 1 jumper would finish the board. |
| `a` | You accept the plan, and the Check panel says "Finished!". |
| `pq` | You print the sheet, and quit. |

The sheet is now in stripboard-sheet.txt. If the board weren't finished, it would begin "NOT FINISHED."

```
Finished. The board has 3 strips of 9 holes.

Top view
      1   2   3   4   5   6   7   8   9
                     R1
  A ══●+══o═══●1────██X██────2●═══o═══◆══ A
      ▒J1                             │
  B ══●-══o═══o═══o═══o═══o═══o═══●K══│══ B
                                  █D1 │
  C ══o═══o═══o═══o═══o═══o═══o═══●A══◆══ C

Soldering side
      9   8   7   6   5   4   3   2   1
                      R1
  A ══◆═══o═══●2────██X██────1●═══o══+●══ A
      │                             J1▒
  B ══│══K●═══o═══o═══o═══o═══o═══o══-●══ B
      │ D1█
  C ══◆══A●═══o═══o═══o═══o═══o═══o═══o══ C

The soldering side is the board turned over from left to right.
X is a cut, ● a part's leg and ◆ a jumper's end.

Cuts
  A5

Jumpers
  A9 to C9

Parts
  J1 header2 battery: + at A1, - at B1
  R1 resistor 470R: 1 at A3, 2 at A7
  D1 led red: A at C8, K at B8
```

The layout was saved after every change, so the same command carries on where you stopped. This is
tmp/lamp.layout.

```
place J1 A1 B1
place R1 A3 A7
place D1 C8 B8
jumper A9 C9
cut A5
```

A `place` line names a part, and then the hole of each of its legs, in the order that the table of shapes
gives below. A `jumper` line gives the holes at the two ends of a wire, and a `cut` line gives a hole where
the strip is cut. For a larger example, see circuits/blinker.circuit and circuits/blinker.layout.

## Keys and options

| Key | What it does |
|-|-|
| arrows or `hjkl`, `HJKL` | move one hole, or five |
| `n` or Tab | take the next part from the list |
| Enter or Space | pick up what's in this hole, or put it down |
| `r`, Esc | rotate what's in hand, cancel the move |
| `e` | stretch the leg under the cursor, or go back to moving them all |
| `w` | start a jumper, or finish it |
| `x`, `d` | cut or mend the strip, take a part or a jumper off |
| `>`, `<` | push all that's in this column or to its right one hole right, or left |
| `s`, `a` | suggest cuts, accept them all |
| `c`, `a` | plan cuts and jumpers, accept them all |
| `t` | go to the next accidental join or missing connection |
| `u`, `U` | undo, redo |
| `f`, `z`, `p` | flip to the soldering side, zoom, print |
| `?`, `q` | help, quit |

`--compact` draws the holes closer together, and `--sheet FILE` makes `p` print to that file. `--print`
writes the sheet to standard output and stops. If the layout doesn't exist, it names the file on standard
error, prints no sheet and exits with 1.

**Planning.** `c` shows its cuts as `?`, and its jumpers as lines with `◇` at each end. Nothing changes until
you press `a`. You can look around, flip, zoom and print meanwhile, but any other command drops the plan.
The planner prefers short jumpers that run straight across the strips, and NOTES.md has its exact rules.

**Making room.** When `c` finds no room, one more column is often enough, and `>` makes one. `<` takes up
slack. Left and right are the screen's. A jumper, or a part that stretches, gets longer or shorter if it has
an end on each side of the push. A push is refused, and says why, if it would stretch or squeeze a chip or a
header, take anything off the board, put two legs in a hole, or bring a leg and a cut together.

## Writing the files
A circuit has the four kinds of line that the lamp shows. A part can have any of these shapes.

| Shape | Legs | Stretches |
|-|-|-|
| `resistor`, `inductor`, `capacitor` | 1, 2 | yes |
| `diode`, `led` | A, K | yes |
| `electrolytic` | +, - | yes |
| `transistor` | 1, 2, 3 | yes |
| `dip8`, `dip14` and so on, or `widedip24` for rows 0.6 inches apart | from 1, counterclockwise | no |
| `header1`, `header2` and so on | from 1, in a line | no |

A leg that's in no net has to be connected to no other leg. The name of a part, a leg or a net is visible
ASCII with no dot, so 3.3V is written 3V3. Any other name is refused, and for a net the message gives the
code of the first character that isn't ASCII, such as U+00A0. Values and comments needn't be ASCII.

You can add comments to a layout, as in `cut C1 # mounting hole`. Every save keeps them word for word, though
it drops blank lines. A comment that ends a line stays with that part, with a jumper between the same two
holes, or with a cut in the same hole. While the board has no such thing, the comment waits at the top of the
file, with those that had lines of their own, all in the order loaded. A push takes comments along, and undo
and redo put them back. A cut that's pushed onto another keeps the comments of both, in the order loaded.
A waiting comment isn't given to what's pushed into its holes.

## Limits
- A board has 1 to 1,000 holes each way.
- Only the holes are checked for room, so a board with a part under a chip can be called finished.
- `c` chooses one link at a time, so it can miss a way to finish that you'd find by hand. It takes a few
  hundredths of a second on 64 by 39 holes with 150 parts. On the largest board, with 10,000 parts, it takes
  about six seconds, or a minute and a half if they're all in five nets.
- Only a line feed or a carriage return ends a line. Some editors also show a line break at U+0085, U+2028,
  U+2029, a form feed or a vertical tab, but the text after one of those in a comment is still comment.
- Editing the layout's file during a run stops that run's saves. If you've changed the board, the screen says
  "Not saved", and `q` prints the layout. A layout that's removed is written again only once the run has
  changed the board.
- `p` can't print if the circuit came from the shell's `<(…)`.

## What's proved
`stet prove` proves these rules for every circuit and board, as the program holds them once they're loaded.
A proof doesn't rule out a panic, or a search that never ends.

- **The board.** No hole holds two legs or jumper's ends, and none is on a cut or off the board. A piece whose
  holes are free is always accepted. Placing, removing, cutting and mending leave everything else alone.
- **The verdict.** A board is called finished exactly when every leg is on it, each net's legs are connected,
  and no leg is connected to one outside its net. The Check panel says "Finished!" only of such a board, and
  with an empty hand. The sheet begins "Finished." exactly when its board is.
- **The problems.** Each accidental join that's reported is a real path between two nets, and every net that's
  joined to another is reported. Each missing connection is really missing, and one ends on each separate group
  of a net's placed legs. An unfinished board always has one of those problems, or a leg that isn't placed.
- **Cuts and plans.** A suggested or planned cut is in an empty hole, on copper that joins two nets. Accepting
  adds just what was proposed, and a plan says that it would finish the board exactly when it would. That a
  plan joins no more nets is checked each time one is made, by a check that's proved.
- **Pushing.** A push moves everything in its columns by the same step, and never changes which legs are
  connected. It's refused only for the reasons above, or if your hand is full or there's nothing to push.
  It keeps every comment, and one that was about something on the board is still about that thing.
- **Editing.** The check, the suggested cuts and the plan are never out of date. A refused command leaves the
  layout and the hand as they were. One undo takes back the last change, comments included.
- **Pictures.** The soldering side is the top view mirrored cell for cell, with its words reading forward.
  No two names touch along a line.
- **Files.** The program writes files only to save a layout that it has loaded, and to print the sheet.

## What's only tested
`stet test --scripts` tests the rest, mostly on made-up circuits with parts of every shape. The copper, the
plan, pushes and comments are compared with slow, plain models.

- **Reading your files** is only tested, apart from a proof that a net keeps each leg that its lines name.
  That covers line ends, names, each shape's measurements, and that a layout reads back as it was written.
- **What each key does** is only tested. That includes the columns, direction and size of a push, the check
  of a piece in hand, which commands drop a plan, redo, and undoing more than one change.
- **Showing the answer faithfully** is only tested. That covers the top view and its marks, where names go,
  that an X on a hole is always a cut, the messages and counts, and the sheet's lists.
- **How good the advice is** is only tested. Tests check that the missing connections are the fewest and
  shortest, that the suggested cuts part all the nets that cuts can part, and that a plan follows its rules,
  needs each of its cuts and passes its check. Neither `s` nor `c` is sure to finish a board.
- **Where a comment goes** is only tested, in a save or after a move by hand, and so is telling which comments
  are waiting.
- **Keeping your files safe** is only tested, through crashes, a full disk, two runs on one layout, and a layout
  that's replaced or removed during a run. It's proved that `p` first checks that the sheet isn't the circuit or
  the layout, but only tested that this check sees through links.
