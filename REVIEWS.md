# Reviews

## 2027-01-07, of 7d08ef5
All of this was seen in the built program, on a terminal or by `--print`. A slash separates a file's lines.
P, Q, R and S are `header1` parts, and a circuit has just those that its case names.

### Bugs
1. **An invisible character in a net's name splits the net, and a wrong board is called finished.**
   - Input: `board 5 2 / net GND P.1 / net GND<U+00A0> Q.1`, with `place P A1 / place Q B1`. That's a
     no-break space before the ordinary one, as in lined-up text that's pasted from a web page. U+200B,
     U+3000 and U+FEFF do the same.
   - Right answer: GND is missing from P.1 to Q.1, or else the line is refused. Both lines read as GND,
     and NOTES.md says that lines with the same net's name add to it. Without the character, the sheet
     begins "NOT FINISHED."
   - What it did: the sheet begins "Finished.", with no warning, though the two grounds aren't connected.
     With `place Q A5`, which is right, it reports an accidental join between GND and GND. `c` then says
     that one cut "would finish the board", and `a` cuts the ground at A3 and shows "Finished!".
2. **`p` can print the sheet into the layout's file through a link.** This one is minor.
   - Input: `ln -s target mine.layout`, where `target` doesn't exist yet. Run with the layout `mine.layout`
     and `--sheet target`, and press `p`, `x` and `q`. It's the same if the sheet is the link.
   - Right answer: "Not printed: the sheet would overwrite the circuit or the layout", as it says for
     `--sheet ./mine.layout` when that doesn't exist yet. The cut is then saved.
   - What it did: "Printed both sides to target". The cut then gave "Not saved: something else has changed
     mine.layout", `q` printed the layout and exited with 1, and the next run refused the file at line 1.
     No saved work is lost, since the layout wasn't there yet.

### For the owner to decide
These follow the notes or look deliberate, but each could hurt.
- **A push can put a comment on the wrong cut, with no warning.** On `board 8 3`, with
  `cut B3 # drill here / cut B4 # parts 9V from GND`, `>` at A1 saves
  `# drill here / cut B4 # parts 9V from GND / cut B5`. The hole to drill now has the other cut's note.
  Should comments move with a push?
- **A board can be "Finished!" with other parts under a chip.** A `dip8` at `A1 B1 C1 D1 D4 C4 B4 A4`, a
  resistor at `A2 B2` and a capacitor at `C2 D2` pass, since only holes are checked for room. Should it warn?
- **A removed layout isn't written again if the run hasn't changed the board.** Load one, delete the file,
  move the cursor and quit. It exits with 0, and the last copy is gone. NOTES.md can be read either way.
- **A lone carriage return doesn't end a comment, so the line after it is skipped.** A circuit with
  `# ground<CR>net GND P.1 Q.1` is "Finished." with P at A1 and Q at B1. A layout that has only such line
  ends, and begins with a comment, loads as an empty board. Should those files be refused?
- **`s` and `c` can cut a net in two where other cuts would finish the board.** Take
  `board 7 3 / net A P.1 R.1 / net B Q.1 S.1`, with `place P A3 / place Q A7 / place R C3 / place S C7 /
  jumper A5 C5 / jumper A1 B1 / jumper B2 C1`. Both cut A6 and C6, which leaves B missing, though A4 and C4
  would finish it. The check does show the missing connection.
- **They can also make a cut that parts nothing.** With the same nets on `board 5 2`, and
  `place P A1 / place Q A5 / place R B2 / place S B3 / jumper A2 B1 / jumper A4 B4`, both cut A3, and the
  nets are still joined at B2-B3. NOTES.md allows that further down, but its rule 6 reads as if it didn't.

### Tried, with nothing else found
- 700 runs of 350 random keys, pushes and undo among them, on both sides. The saved layout, the cursor and
  the verdict were compared with a separate model.
- `c` and `a` after each of those, and on 1,500 crowded boards. No plan joined two nets, was wrong about
  finishing, or left a second `c` anything to plan. On the crowded boards, the hint's count was the sheet's.
- Two runs on one layout, one replaced during a run, a missing folder, hard links and links to files that
  exist, three signals and Ctrl-C with unsaved work, pasted keys, and quitting with a piece in hand.
- CR LF, a byte-order mark, names such as `a#b`, `cut` and `?`, and values that aren't ASCII.
- Terminals from 0 by 0 to 500 by 200. On 1,000 by 1,000 with a `widedip2000` and a `header1000`, no command
  that was tried took 2 s. On 200 by 200 with 3,000 parts in two nets, `c` took 1.6 s.

## 2027-01-07, of 2ee9095
A second look at the same code, at what the review above didn't try. Its notation is used here too. Its two bugs
still stand. All of this was seen in the built program, and none of it is a wrong verdict or a wrong plan.

### Bugs
Both are minor.
1. **A part's name can run into another part's leg number, and read as a different part.**
   - Input: `board 4 4 / part Q1 transistor / part Q2 transistor / net A Q1.2 Q2.1 / net B Q1.3 Q2.2`, with
     `place Q1 A2 B2 C2 / place Q2 B3 C3 D3`, and `--print`. The board is finished.
   - Right answer: both sides call the part Q2, and Q1's last leg 3, since someone builds from these pictures
     and one is the other's mirror. A name that can't be read there could take its next place.
   - What it did: strip C has `●3Q2●2` on top, and `2●Q23●` on the soldering side.
   - It can give a name that a pedal really has. Take `board 5 4 / part Q1 transistor / part C1 electrolytic /
     net N Q1.1 C1.+`, with `place Q1 C2 B2 A2 / place C1 C4 D4`. With `--compact`, the soldering side has
     `+●C11●`. Of 1,500 random boards whose parts didn't overlap, 77 had such a name, and 80 with `--compact`.
     The list of parts is right.
2. **`p` can't print if the circuit came from the shell's `<(…)`.**
   - Input: `tmp/main <(cat circuits/blinker.circuit) mine.layout`, and then `p`.
   - Right answer: the sheet is printed, as it is when the circuit is a named pipe. The circuit was read,
     the layout is saved, and stripboard-sheet.txt is neither of them.
   - What it did: `Not printed: "/dev/fd/63": access is denied`, and it wrote no sheet.

### For the owner to decide
- **Adding a comment during a run stops all its saves, and closing the window then loses the work.** Press
  Ctrl-Z, add `# small box` to the layout, and `fg`. Each later edit says "Not saved", as NOTES.md has it, and no
  key saves elsewhere. `q` would print the layout, but closing the terminal left no copy of a new cut and jumper.
  Should unsaved work go to a second file?
- **"Not saved" hides every other command's message.** In that same run, `c` showed its plan without saying
  whether it would finish the board, `t` named no problem, and a refused `<` gave no reason.
- **The compact view can put a part's name against another part's leg.** Take `board 5 4 / part L1 led /
  part L2 led / part P header1 / net N P.1 L2.A`, with `place L1 A3 B3 / place L2 C3 D3 / place P C2`. Strip B
  reads `P═●L2`, but that leg is L1's cathode, and L2 is on C and D. NOTES.md only says where a leg's name goes.
- **`--sheet /dev/stdout` or `/dev/tty` prints over the screen.** `p` says "Printed", and the board stays
  garbled after more keys. Should it be refused?

### Tried, with nothing else found
- The exact cuts and jumpers of `c`, on 6,000 random boards, against a separate model of the rules in NOTES.md.
  It starts from the program's `s`, tries every link, and works out the reach by search. They agreed on all, with
  some 11,000 links of the three kinds and 128 cuts that slid. `s` left no join where cuts could part all the nets.
- `c` on 64 by 39 with up to 150 parts, including long headers, chips, 195 jumpers and a cut at every third
  hole. It took 0.01 s at most. 400 edits and 400 undos there took under 5 s and 70 MB.
- During a run: the layout's folder moved, copied back or remade, the layout turned into a link, its link
  pointed elsewhere, and the circuit deleted or replaced. Each edit was saved under the name given, or reported.
- A private layout, one with a 250-letter name, a Latin-1 circuit, the files given the wrong way round, a sheet
  piped in as the layout, a full standard output, no terminal, and a sheet that's a folder or a pipe.
- Suspending, resizing and resuming, function keys, Alt with a letter, and fifteen keys on the open help.
  Of those, only Shift-Tab and Ctrl-L didn't close it.
