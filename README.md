# Stripboard Layout Planner

A full-screen terminal program for fitting parts, jumpers and cuts onto a stripboard. As you work, it
checks the board against your circuit. Dotted lines show the connections that are still missing, and
an accidental join is traced in red through its copper. It suggests cuts, and prints both sides.

## Running it
`stet build` writes the program to tmp/main. It takes a circuit, and a file to keep the layout in,
which is saved after every change.

    tmp/main circuits/blinker.circuit /tmp/mine.layout                  # start from an empty board
    tmp/main circuits/blinker.circuit circuits/blinker.layout --print   # print a finished one

`--compact` draws the holes closer together. The `p` key prints to stripboard-sheet.txt, or to the
file that `--sheet` names.

| Key | What it does |
|-|-|
| arrows or `hjkl`, `HJKL` | move one hole, or five |
| `n` or Tab | take the next part from the list |
| Enter or Space | pick up what's in this hole, or put it down |
| `r`, Esc | rotate what's in hand, cancel the move |
| `e` | stretch the leg under the cursor, or go back to moving them all |
| `w` | start a jumper, or finish it |
| `x`, `d` | cut or mend the strip, take a part or a jumper off |
| `s`, `a` | suggest cuts, accept them all |
| `t` | go to the next accidental join or missing connection |
| `u`, `U` | undo, redo |
| `f`, `z`, `p` | flip to the soldering side, zoom, print |
| `?`, `q` | help, quit |

## Writing a circuit

    board 9 5                 # holes along a strip, and strips
    part J1 header2 battery   # a name, a shape, and a value if you like
    legs J1 + -               # your own names for a part's legs, if you like
    part R1 resistor 470R
    part D1 led red
    net VCC J1.+ R1.1         # a name, and the legs that have to be connected
    net LED R1.2 D1.A
    net GND D1.K J1.-

| Shape | Legs | Stretches |
|-|-|-|
| `resistor`, `inductor`, `capacitor` | 1, 2 | yes |
| `diode`, `led` | A, K | yes |
| `electrolytic` | +, - | yes |
| `transistor` | 1, 2, 3 | yes |
| `dip8`, `dip14` and so on, or `widedip24` for rows 0.6 inches apart | from 1, counterclockwise | no |
| `header1`, `header2` and so on | from 1, in a line | no |

A leg that's in no net has to be connected to no other leg.

## What's proved
- No hole holds two legs or jumper ends, and none sits on a cut or off the board. A piece that fits is
  always accepted, and a placement or a cut that's refused leaves the board as it was.
- The check calls a board finished exactly when every leg is on it, and any two legs are joined by
  copper and jumpers if and only if they're in the same net.
- The picture of the soldering side is the top's, mirrored cell for cell, with its words reading forward.
- Each accidental join that's found is an unbroken path of copper and jumpers between legs of
  different nets, and a finished board has none.

## What's only tested
- Reading the circuit, and that the screen and the sheet show the check of the current board.
- Drawing the top view, and turning either picture into characters.
- That every short is traced and every missing connection is found, against a plain model.
- That the suggested cuts part all the nets that cuts can part, and that each of them is needed.
- The keys, undo, and saving, including crashes, a full disk and two runs on one layout.

Indexes and arithmetic that aren't proved safe are checked at run time.
