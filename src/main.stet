// stripboard CIRCUIT
//
// Plans a stripboard layout on the terminal.
import cli
import error
import io
import screen_io { ScreenIo }
import system
import terminal
import extra/term_ui as ui
import ./board { Board }
import ./circuit { Circuit }
import ./editor { Editor }
import ./view

// Fits a circuit's parts, jumpers and cuts onto a stripboard.
data Options {
  circuit: cli.File,  // the parts and the connections that they need
  compact: Bool,      // draw the holes closer together
}

Options is cli.Cli { circuit as "CIRCUIT" }

// How long the program has to finish after a signal such as SIGTERM.
const time_to_stop = 5s

fn load_circuit(path: Path) -> Circuit {
  text = io.read_text(path)
  circuit.parse(text) catch e {
    fail error.other("{path.display()}: {system.unquoted_line(e.text())}")
  }
}

// Takes over the terminal, runs the view until it ends, and then puts the terminal back.
fn run_on_screen(edit editor: Editor) -> ui.Ending {
  (ending, received) = terminal.full_screen(time_to_stop, screen => with ScreenIo = screen.io() {
    options = ui.Options { uses_mouse: false, uses_alt: false }
    ui.run(edit editor, options, (edit draft, edit provider) => with ui.View = edit provider {
      view.show(edit draft)
    })
  }) catch e {
    fail error.other("can't use the terminal: {e}")
  }

  // If a signal stopped the program, it exits by that signal once main has returned.
  if received is some(signal) { Signals.exit_with_signal(signal) }
  ending
}

fn run(options: Options) -> u8 {
  loaded = load_circuit(options.circuit.path())
  var editor = Editor.new(
    loaded,
    Board.new(loaded.columns, loaded.rows),
    if options.compact { :compact } else { :large },
  )
  match run_on_screen(edit editor) {
    :quit => 0
    :interrupted => 130  // as a shell reports Ctrl-C
  }
}

fn main() -> u8 {
  options = cli.read<Options>("stripboard") catch e { return cli.report(e) }
  run(options) catch e { io.report(1, "stripboard: {e}") }
}
