// These tests run the real main on a simulated machine.
import file_details
import tasks
import extra/tui
import server/scenarios {
  CommandResult, HostProcess, becomes_true, main_host, read_file, write_file, run_command,
  start_command,
}
import ./helpers { blinker, blinker_layout, circuit_text, pair, unfold_lines }

const lamp = "board 6 4\npart D1 led red\npart J1 header2\nnet A D1.A J1.1\nnet K D1.K J1.2\n"

fn with_machine(scene: fn()) {
  scenarios.run(
    main,
    autostart: false,
    files: [("lamp", lamp), ("pair", pair), ("bad", "board 6 4\npart R1 valve")],
    scene,
  )
}

fn screen(app: HostProcess) -> Text {
  var pane = tui.Pane.new(80, 24, 0)
  _ = pane.push(app.terminal_output().bytes)
  pane.frame(0).text()
}

// Types the keys, and waits for the screen to show the text.
fn press(app: HostProcess, keys: Str, expected: Str) {
  app.type_text(keys)
  expect becomes_true(5s, () => screen(app).contains(expected))
}

// Types the keys, and waits for the layout to have just these lines.
fn expect_saved(app: HostProcess, keys: Str, lines: [Str]) {
  app.type_text(keys)
  expect becomes_true(5s, () => read_file("plan") == "{lines.join("\n")}\n")
}

// Runs the program on a terminal, and waits for its first screen.
fn start(arguments: Str) -> HostProcess {
  app = start_command(arguments, has_terminal: true)
  press(app, "", "Parts")
  app
}

// Writes the files that the arguments "circuit plan" name. Both may have a slash between lines.
fn write_files(circuit_lines: Str, layout_lines: Str) {
  write_file("circuit", circuit_text(circuit_lines))
  write_file("plan", unfold_lines(layout_lines))
}

fn print_files(circuit_lines: Str, layout_lines: Str) -> CommandResult {
  write_files(circuit_lines, layout_lines)
  run_command("circuit plan --print")
}

const two_parts = "board 5 2\npart P header1\npart Q header1\n"

test "q quits, and Ctrl-C isn't a success" with scenarios {
  (key, code) = each(("q", 0), ("\x03", 130))
  with_machine(() => {
    app = start("lamp plan")
    app.type_text(key)
    expect app.wait_for_exit(5s) == code
  })
}

test "a new layout shows its parts and hints, and isn't written until it changes" with scenarios {
  idle = "n next part  Enter pick up  w jumper  x cut  s suggest  f flip  ? help  q quit"
  (no_part, no_leg) = ("Pick up a part first", "There's no leg in this hole")
  with_machine(() => {
    write_file("circuit", "board 5 3\npart D1 led red\npart R1 resistor\n")
    app = start("circuit plan")
    for text in ["D1 red", "R1 resistor", idle] { press(app, "", text) }
    press(app, "r", no_part)
    for key in ["\r", "e", "d"] {
      press(app, key, no_leg)
      press(app, "a", "Press s first, to see the suggested cuts")
    }

    press(app, "n", "arrows move  Enter put down  r rotate  e stretch  n other part  Esc cancel")
    press(app, "e", "arrows move this leg  Enter put down  e move all legs  Esc cancel")
    press(app, "\x1b", idle)
    app.type_text("q")
    expect app.wait_for_exit(5s) == 0 and read_file("plan") is none
  })
}

test "the program says why it can't start" with scenarios {
  with_machine(() => {
    expect run_command("none plan")
      == CommandResult { exit_code: 1, stderr: "stripboard: \"none\": no such file or folder\n" }
    expect run_command("bad plan").stderr
      .starts_with(`stripboard: "bad": line 2: valve isn't a shape`)
    expect run_command("lamp plan").stderr.contains("can't use the terminal")
  })
}

test "a net's name that isn't ASCII is refused, with its line and the character" with scenarios {
  (name, code) = each(("GND\u{a0}", "U+00A0"), ("GND\u{200b}", "U+200B"), ("µC", "U+00B5"))
  with_machine(() => {
    printed = print_files("{two_parts}net GND P.1\nnet {name} Q.1", "place P A1\nplace Q B1")
    expect printed.exit_code == 1 and printed.stdout == ""
    expect printed.stderr.contains("line 5") and printed.stderr.contains(code)
  })
}

test "a value or a comment needn't be ASCII" with scenarios {
  with_machine(() => {
    printed = print_files(
      "board 5 2\npart P header1 4.7µF\npart Q header1\nnet GND P.1 # to\u{a0}Q\nnet GND Q.1",
      "place P A1 # 5\u{a0}mm\nplace Q B1",
    )
    expect printed.stdout.starts_with("NOT FINISHED.") and printed.stdout.contains("4.7µF")
  })
}

test "each change is saved at once, and the next run carries on from it" with scenarios {
  with_machine(() => {
    first = start("lamp plan")
    press(first, "n\rlx", "A2  cut")
    first.signal(:kill)
    expect read_file("plan") == "place D1 A1 B1\ncut A2\n"
    press(start("lamp plan"), "", "✓ D1")
  })
}

test "a layout that can't be loaded is left alone" with scenarios {
  with_machine(() => {
    write_file("plan", "place D9 A1 B1\n")
    expect run_command("lamp plan") == CommandResult {
      exit_code: 1,
      stderr: "stripboard: \"plan\": line 1: the circuit has no part D9\n",
    }

    expect run_command("lamp lamp").exit_code == 1
    expect read_file("plan") == "place D9 A1 B1\n" and read_file("lamp") == lamp
  })
}

test "of two runs on one layout, neither's work is lost" with scenarios {
  with_machine(() => {
    runs = [start("lamp plan"), start("lamp plan")]
    runs[0].type_text("xq")
    runs[1].type_text("lxq")
    codes = runs.map(app => app.wait_for_exit(10s))
    (winner, loser) = if codes == [0, 1] { (0, 1) } else { (1, 0) }
    expect codes[winner] == 0 and codes[loser] == 1
    expect read_file("plan") == "cut A{winner + 1}\n"
    expect runs[loser].terminal_output().contains("cut A{loser + 1}")
  })
}

test "work that something else saves over is printed, even if q is the next key" with scenarios {
  with_machine(() => {
    app = start("lamp plan")
    press(app, "lx", "A2  cut")
    write_file("plan", "cut D6\n")
    app.type_text("q")
    expect app.wait_for_exit(5s) == 1 and app.terminal_output().contains("cut A2")
    expect read_file("plan") == "cut D6\n"
  })
}

test "a full disk is reported, and the save is tried again" with scenarios {
  with_machine(() => {
    app = start("lamp plan")
    main_host().edit_disk(disk => disk.free_bytes = 0)
    press(app, "x", "Not saved")
    main_host().edit_disk(disk => disk.free_bytes = 1 << 20)
    app.type_text("q")
    expect app.wait_for_exit(5s) == 0 and read_file("plan") == "cut A1\n"
  })
}

test "a crash or a fault during the saves leaves a layout that was on the screen" with scenarios {
  with_machine(() => {
    write_file("plan", "cut D6\n")

    // This doesn't wait for the first screen, so that the faults can strike while it loads.
    app = start_command("lamp plan", has_terminal: true)
    simulate(() => {
      app.type_text("xlxq")
      _ = tasks.sleep(10s)
    })

    found = read_file("plan") else panic("the layout is gone")

    // A panic undoes just its own key, so A2 may be cut without A1.
    expect found is "cut D6\n" | "cut A2\ncut D6\n" | "cut A1\ncut D6\n"
      | "cut A1\ncut A2\ncut D6\n"
  })
}

const commented =
  "place P A1 # red wire\n# fits the small box\nplace Q A3\ncut C1 # mounting hole\n"

test "a save keeps my comments, in this run and the next" with scenarios {
  with_machine(() => {
    write_file("plan", commented)
    for keys in ["jxq", "jxxq"] {
      app = start("pair plan")
      app.type_text(keys)
      expect app.wait_for_exit(5s) == 0
      expect read_file("plan")
        == "# fits the small box\nplace P A1 # red wire\nplace Q A3\ncut B1\ncut C1 # mounting hole\n"
    }
  })
}

test "a comment follows its part, and waits at the top while that's off the board" with scenarios {
  (box, rest) = ("# fits the small box", "place Q A3\ncut C1 # mounting hole")
  with_machine(() => {
    write_file("plan", commented)
    app = start("pair plan")
    expect_saved(app, "\rl\r", [box, "place P A2 # red wire", rest])
    expect_saved(app, "d", ["# red wire", box, rest])
    expect_saved(app, "u", [box, "place P A2 # red wire", rest])
  })
}

test "a mended cut's comment comes back with the cut, but only in the same run" with scenarios {
  (parts, propose) = ("place P A1\nplace Q A5", each("s", "c"))
  with_machine(() => {
    write_files("board 5 1 / header1 P Q", "{parts} / cut A3 # drill")
    app = start("circuit plan")
    expect_saved(app, "llx", ["# drill", parts])
    expect_saved(app, "{propose}a", [parts, "cut A3 # drill"])
    expect_saved(app, "xq", ["# drill", parts])
    expect app.wait_for_exit(5s) == 0
    expect_saved(start("circuit plan"), "llx", ["# drill", parts, "cut A3"])
  })
}

test "only a line feed or a carriage return ends a comment" with scenarios {
  line = "place P A1 # a{each("\u{2028}", "\u{2029}", "\u{85}", "\x0c", "\x0b")}cut A3"
  with_machine(() => {
    write_files("board 5 2 / header1 P", line)
    expect_saved(start("circuit plan"), "jx", [line, "cut B1"])
  })
}

test "a form feed in a value is a space" with scenarios {
  with_machine(() => {
    printed = print_files("board 5 2 / part P header1 9V\x0cbattery", "place P A1")
    expect printed.stdout.contains("  P header1 9V battery: 1 at A1\n")
  })
}

const grounded = "{two_parts}# ground\rnet GND P.1 Q.1"

test "a carriage return ends a comment in the circuit" with scenarios {
  with_machine(() => {
    sheet = print_files(grounded, "place P A1\nplace Q B1").stdout
    expect sheet.starts_with("NOT FINISHED.")
    expect sheet.contains("GND is missing from P.1 at A1 to Q.1 at B1")
  })
}

test "a layout's lines may end in carriage returns, which aren't saved" with scenarios {
  with_machine(() => {
    expect print_files(grounded, "# mine\rplace P A1\rplace Q A3\r").stdout.starts_with("Finished.")
    app = start("circuit plan")
    expect_saved(app, "jx", ["# mine", "place P A1", "place Q A3", "cut B1"])
  })
}

test "a carriage return counts in line numbers, once with a line feed" with scenarios {
  end = each("\r", "\r\n")
  with_machine(() => {
    printed = print_files(grounded, "# mine{end}place P A1{end}oops")
    expect printed.exit_code == 1 and printed.stderr.contains("line 3")
  })
}

test "a push is saved at once, and a comment follows a part or a cut" with scenarios {
  with_machine(() => {
    write_files("board 6 3 / header1 P", "place P A2 # input / cut B3 # spare")
    app = start("circuit plan")
    expect_saved(app, ">", ["place P A3 # input", "cut B4 # spare"])
    expect_saved(app, "u", ["place P A2 # input", "cut B3 # spare"])
    expect_saved(app, "<", ["place P A1 # input", "cut B2 # spare"])
  })
}

test "a push takes each jumper's and cut's comment along, and so do u and U" with scenarios {
  first: List<Str> = ["jumper A1 C3 # red", "cut B3 # drill here", "cut B4 # parts 9V from GND"]
  pushed: List<Str> = ["jumper A1 C4 # red", "cut B4 # drill here", "cut B5 # parts 9V from GND"]
  with_machine(() => {
    write_files("board 8 3 / header1 P", first.join("\n"))
    app = start("circuit plan")
    expect_saved(app, "l>", pushed)
    expect_saved(app, "u", first)
    expect_saved(app, "U", pushed)
  })
}

test "two cuts that become one keep both comments, and a waiting one stays on top" with scenarios {
  first: List<Str> = ["cut B2 # one", "cut B3 # two"]
  with_machine(() => {
    write_files("board 6 3 / header1 P", first.join("\n"))
    app = start("circuit plan")
    expect_saved(app, "ll<", ["cut B2 # one", "cut B2 # two"])
    expect_saved(app, "u", first)
    expect_saved(app, "jlx", ["# two", "cut B2 # one"])
    expect_saved(app, "hh>", ["# two", "cut B3 # one"])
    expect_saved(app, "uu", first)
  })
}

test "the printout after a failed save has my comments" with scenarios {
  with_machine(() => {
    write_file("plan", commented)
    app = start("pair plan")
    write_file("plan", "cut C5\n")
    press(app, "jx", "Not saved")
    app.type_text("q")
    expect app.wait_for_exit(5s) == 1
    for line in commented.lines() { expect app.terminal_output().count(line) == 1 }
  })
}

test "a comment can't wipe the printout off the terminal" with scenarios {
  with_machine(() => {
    write_file("plan", "cut C1 # 3\tmm Ø \x1b[2J\n")
    app = start("pair plan")
    write_file("plan", "cut C5\n")
    app.type_text("xq")
    expect app.wait_for_exit(5s) == 1
    expect app.terminal_output().contains("cut C1 # 3\tmm Ø \u{fffd}[2J")
  })
}

const readme: Str = embed "../README.md"
const readme_circuit: Str = embed "../circuits/lamp.circuit"

test "the README's first board comes out as it's shown there" with scenarios {
  with_machine(() => {
    write_file("circuit", readme_circuit)
    app = start("circuit plan")
    press(app, "n\rllnrrr\r", "1 accidental join")
    press(app, "Ljjnrr\r", "1 missing")
    expect screen(app).count("◎") == 2 and screen(app).contains("·")
    press(app, "c", "1 cut and 1 jumper would finish the board")
    press(app, "a", "Finished!")
    app.type_text("pq")
    expect app.wait_for_exit(5s) == 0
    for name in ["circuit", "plan", "stripboard-sheet.txt"] {
      expect read_file(name) is some(text) and readme.contains("```\n{text}```")
    }
  })
}

test "p and --print give the same sheet" with scenarios {
  with_machine(() => {
    app = start("lamp plan")
    press(app, "n\rlllln\rp", "Printed both sides")
    printed = run_command("lamp plan --print")
    expect printed.exit_code == 0 and printed.stdout.starts_with("Finished.")
    expect read_file("stripboard-sheet.txt") == printed.stdout
  })
}

test "with a part in hand, p prints the board as it was, at the screen's zoom" with scenarios {
  placed = "place P A1\nplace Q A3\n"
  with_machine(() => {
    write_file("plan", placed)
    app = start("pair plan")
    press(app, "z\rjp", "Printed both sides")
    expect screen(app).contains("1 missing") and read_file("plan") == placed
    printed = run_command("pair plan --print --compact").stdout
    expect read_file("stripboard-sheet.txt") == printed and printed.starts_with("Finished.")
  })
}

test "a plan is neither saved nor printed until it's accepted" with scenarios {
  placed = "place P A2\nplace Q C2\n"
  with_machine(() => {
    write_file("plan", placed)
    app = start("pair plan")
    press(app, "c", "0 cuts and 1 jumper would finish the board")
    press(app, "fzjp", "Printed both sides")
    expect screen(app).count("◇") == 2 and read_file("plan") == placed
    printed = read_file("stripboard-sheet.txt") else panic("there's no sheet")
    expect printed.starts_with("NOT FINISHED.") and not printed.contains("◇")

    press(app, "a", "Finished!")
    expect_saved(app, "", [placed.trim_end(), "jumper A1 C1"])
    press(app, "c", "There's nothing to wire")
    expect_saved(app, "u", [placed.trim_end()])
  })
}

test "c and a finish the blinker from its parts alone" with scenarios {
  with_machine(() => {
    write_files(
      blinker,
      blinker_layout.lines().filter(line => line.starts_with("place")).join("\n"),
    )
    app = start("circuit plan")
    press(app, "c", "4 cuts and 6 jumpers would finish the board")
    app.type_text("aq")
    expect app.wait_for_exit(5s) == 0
    expect run_command("circuit plan --print").stdout.starts_with("Finished.")
  })
}

test "--print refuses a layout that doesn't exist, but prints an empty one" with scenarios {
  with_machine(() => {
    expect run_command("pair nonesuch.layout --print") == CommandResult {
      exit_code: 1,
      stderr: "stripboard: \"nonesuch.layout\": no such file or folder\n",
    }

    expect read_file("nonesuch.layout") is none

    write_file("plan", "")
    printed = run_command("pair plan --print")
    expect printed.exit_code == 0 and printed.stdout.starts_with("NOT FINISHED.")
    expect printed.stdout.contains("  P isn't placed\n  Q isn't placed\n")
  })
}

test "--compact prints the holes closer together" with scenarios {
  with_machine(() => {
    write_file("plan", "")
    expect run_command("lamp plan --print --compact").stdout.contains("A ══o═o═o═o═o═o══ A")
  })
}

test "the sheet never overwrites the circuit or the layout" with scenarios {
  name = each("lamp", "plan")
  with_machine(() => {
    app = start("lamp plan --sheet ./{name}")
    press(app, "p", "Not printed")
    press(app, "x", "A1  cut")
    press(app, "p", "Not printed")
    expect read_file("lamp") == lamp and read_file("plan") == "cut A1\n"
  })
}

fn link(at: Path, target: Path) {
  main_host().edit_disk(disk => with Fs, Disk, FileInfo, FileControl = edit disk {
    file_details.make_symlink(target, at) catch e { panic("{e}") }
  })
}

const not_printed = "Not printed: the sheet would overwrite the circuit or the layout"

test "p doesn't print through a link to a layout that doesn't exist yet" with scenarios {
  names = each("mine.layout --sheet target", "target --sheet mine.layout")
  with_machine(() => {
    link("mine.layout", "target")
    app = start("pair {names}")
    press(app, "p", not_printed)
    expect read_file("target") is none
    app.type_text("xq")
    expect app.wait_for_exit(5s) == 0 and read_file("target") == "cut A1\n"
  })
}

// Names that a user might give, and the file that each leads to.
const ways_to_files: List<(Text, Text)> = [
  ("target", "target"),
  ("link", "target"),
  ("link_to_link", "target"),
  ("sub/link", "target"),
  ("link_to_folder/target", "target"),
  ("sub/target", "sub/target"),
  ("other_link", "other"),
]

test "p prints exactly when the sheet's file isn't the layout's, by any names" with scenarios {
  ((layout_name, layout_file), (sheet_name, sheet_file)) =
    (each(ways_to_files), each(ways_to_files))
  had: Text? = each(none, some("cut A1\n"))
  with_machine(() => {
    write_file("sub/readme", "")
    link("link", "target")
    link("link_to_link", "link")
    link("sub/link", "../target")
    link("link_to_folder", ".")
    link("other_link", "other")
    if had is some(text) { write_file(layout_file, text) }
    app = start("pair {layout_name} --sheet {sheet_name}")
    if sheet_file == layout_file {
      press(app, "p", not_printed)
    } else {
      press(app, "p", "Printed both sides")
      expect read_file(sheet_file) is some(printed) and printed.starts_with("NOT FINISHED.")
    }

    expect read_file(layout_file) == had
  })
}

test "p doesn't print through a link to a circuit that's been removed" with scenarios {
  names = each("link plan --sheet pair", "pair plan --sheet link")
  with_machine(() => {
    link("link", "pair")
    app = start(names)
    main_host().edit_disk(disk => _ = disk.files.swap_remove("pair"))
    press(app, "p", not_printed)
    expect read_file("pair") is none
  })
}
