// These tests run the real main on a simulated machine.
import extra/tui
import server/scenarios { CommandResult, HostProcess, becomes_true, run_command, start_command }

const lamp = "board 6 4\npart D1 led red\npart J1 header2\nnet A D1.A J1.1\nnet K D1.K J1.2\n"

fn with_machine(scene: fn()) {
  scenarios.run(
    main,
    autostart: false,
    files: [("lamp", lamp), ("bad", "board 6 4\npart R1 valve")],
    scene,
  )
}

fn screen(app: HostProcess) -> Text {
  var pane = tui.Pane.new(80, 24, 0)
  _ = pane.push(app.terminal_output().bytes)
  pane.frame(0).text()
}

// Types the keys, and waits for the screen to show the text.
fn press(app: HostProcess, keys: Str, expected: Str) {
  app.type_text(keys)
  expect becomes_true(5s, () => screen(app).contains(expected))
}

fn start() -> HostProcess {
  app = start_command("lamp", has_terminal: true)
  press(app, "", "D1")
  app
}

test "q quits, and Ctrl-C isn't a success" with scenarios {
  (key, code) = each(("q", 0), ("\x03", 130))
  with_machine(() => {
    app = start()
    app.type_text(key)
    expect app.wait_for_exit(5s) == code
  })
}

test "it says why it can't start" with scenarios {
  with_machine(() => {
    expect run_command("none")
      == CommandResult { exit_code: 1, stderr: "stripboard: \"none\": no such file or folder\n" }
    expect run_command("bad").stderr.starts_with(`stripboard: "bad": line 2: valve isn't a shape`)
    expect run_command("lamp").stderr.contains("can't use the terminal")
  })
}
