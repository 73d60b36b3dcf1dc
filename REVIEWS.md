# Reviews

## 2027-01-07, of 7d08ef5
All of this was seen in the built program, on a terminal or by `--print`. A slash separates a file's lines.
P, Q, R and S are `header1` parts, and a circuit has just those that its case names.

### Bugs
1. **An invisible character in a net's name splits the net, and a wrong board is called finished.**
   - Input: `board 5 2 / net GND P.1 / net GND<U+00A0> Q.1`, with `place P A1 / place Q B1`. That's a
     no-break space before the ordinary one, as in lined-up text that's pasted from a web page. U+200B,
     U+3000 and U+FEFF do the same.
   - Right answer: GND is missing from P.1 to Q.1, or else the line is refused. Both lines read as GND,
     and NOTES.md says that lines with the same net's name add to it. Without the character, the sheet
     begins "NOT FINISHED."
   - What it did: the sheet begins "Finished.", with no warning, though the two grounds aren't connected.
     With `place Q A5`, which is right, it reports an accidental join between GND and GND. `c` then says
     that one cut "would finish the board", and `a` cuts the ground at A3 and shows "Finished!".
2. **`p` can print the sheet into the layout's file through a link.** This one is minor.
   - Input: `ln -s target mine.layout`, where `target` doesn't exist yet. Run with the layout `mine.layout`
     and `--sheet target`, and press `p`, `x` and `q`. It's the same if the sheet is the link.
   - Right answer: "Not printed: the sheet would overwrite the circuit or the layout", as it says for
     `--sheet ./mine.layout` when that doesn't exist yet. The cut is then saved.
   - What it did: "Printed both sides to target". The cut then gave "Not saved: something else has changed
     mine.layout", `q` printed the layout and exited with 1, and the next run refused the file at line 1.
     No saved work is lost, since the layout wasn't there yet.

### For the owner to decide
These follow the notes or look deliberate, but each could hurt.
- **A push can put a comment on the wrong cut, with no warning.** On `board 8 3`, with
  `cut B3 # drill here / cut B4 # parts 9V from GND`, `>` at A1 saves
  `# drill here / cut B4 # parts 9V from GND / cut B5`. The hole to drill now has the other cut's note.
  Should comments move with a push?
- **A board can be "Finished!" with other parts under a chip.** A `dip8` at `A1 B1 C1 D1 D4 C4 B4 A4`, a
  resistor at `A2 B2` and a capacitor at `C2 D2` pass, since only holes are checked for room. Should it warn?
- **A removed layout isn't written again if the run hasn't changed the board.** Load one, delete the file,
  move the cursor and quit. It exits with 0, and the last copy is gone. NOTES.md can be read either way.
- **A lone carriage return doesn't end a comment, so the line after it is skipped.** A circuit with
  `# ground<CR>net GND P.1 Q.1` is "Finished." with P at A1 and Q at B1. A layout that has only such line
  ends, and begins with a comment, loads as an empty board. Should those files be refused?
- **`s` and `c` can cut a net in two where other cuts would finish the board.** Take
  `board 7 3 / net A P.1 R.1 / net B Q.1 S.1`, with `place P A3 / place Q A7 / place R C3 / place S C7 /
  jumper A5 C5 / jumper A1 B1 / jumper B2 C1`. Both cut A6 and C6, which leaves B missing, though A4 and C4
  would finish it. The check does show the missing connection.
- **They can also make a cut that parts nothing.** With the same nets on `board 5 2`, and
  `place P A1 / place Q A5 / place R B2 / place S B3 / jumper A2 B1 / jumper A4 B4`, both cut A3, and the
  nets are still joined at B2-B3. NOTES.md allows that further down, but its rule 6 reads as if it didn't.

### Tried, with nothing else found
- 700 runs of 350 random keys, pushes and undo among them, on both sides. The saved layout, the cursor and
  the verdict were compared with a separate model.
- `c` and `a` after each of those, and on 1,500 crowded boards. No plan joined two nets, was wrong about
  finishing, or left a second `c` anything to plan. On the crowded boards, the hint's count was the sheet's.
- Two runs on one layout, one replaced during a run, a missing folder, hard links and links to files that
  exist, three signals and Ctrl-C with unsaved work, pasted keys, and quitting with a piece in hand.
- CR LF, a byte-order mark, names such as `a#b`, `cut` and `?`, and values that aren't ASCII.
- Terminals from 0 by 0 to 500 by 200. On 1,000 by 1,000 with a `widedip2000` and a `header1000`, no command
  that was tried took 2 s. On 200 by 200 with 3,000 parts in two nets, `c` took 1.6 s.
