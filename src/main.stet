// stripboard CIRCUIT LAYOUT
//
// Plans a stripboard layout on the terminal.
import cli
import error
import io
import screen_io { ScreenIo }
import terminal
import extra/term_ui as ui
import ./editor { Editor }
import ./files { LayoutFile }
import ./layout
import ./view

// Fits a circuit's parts, jumpers and cuts onto a stripboard.
data Options {
  circuit: cli.File,  // the parts and the connections that they need
  layout: cli.File,   // where the layout is kept. It's saved after every change
  compact: Bool,      // draw the holes closer together
}

Options is cli.Cli { circuit as "CIRCUIT", layout as "LAYOUT" }

// How long the program has to finish after a signal such as SIGTERM.
const time_to_stop = 5s

type State { editor: Editor, file: LayoutFile }

fn State.save(edit self, path: Path) { @file.save(path, @editor.circuit.value, @editor.board) }

// A save that fails is tried again at the next key.
fn show(edit state: State, layout_path: Path) {
  if view.show(edit state.editor) {
    state.save(layout_path) catch e { state.editor.notice = "Not saved: {e}" }
  }
}

// Takes over the terminal, runs the view until it ends, and then puts the terminal back.
fn run_on_screen(edit state: State, layout_path: Path) -> ui.Ending {
  (ending, received) = terminal.full_screen(time_to_stop, screen => with ScreenIo = screen.io() {
    options = ui.Options { uses_mouse: false, uses_alt: false }
    ui.run(edit state, options, (edit draft, edit provider) => with ui.View = edit provider {
      show(edit draft, layout_path)
    })
  }) catch e {
    fail error.other("can't use the terminal: {e}")
  }

  // If a signal stopped the program, it exits by that signal once main has returned.
  if received is some(signal) { Signals.exit_with_signal(signal) }
  ending
}

fn run(options: Options) -> u8 {
  layout_path = options.layout.path()
  circuit = files.load_circuit(options.circuit.path())
  file = files.load_layout(layout_path, circuit)
  editor = Editor.new(circuit, file.saved.value, if options.compact { :compact } else { :large })
  var state = State { editor, file }
  ending = run_on_screen(edit state, layout_path)
  state.save(layout_path) catch e {
    Console.print(layout.to_text(circuit, state.editor.board.value).trim_end())
    fail error.other("can't save the layout, so it's printed above: {e}")
  }

  match ending {
    :quit => 0
    :interrupted => 130  // as a shell reports Ctrl-C
  }
}

fn main() -> u8 {
  options = cli.read<Options>("stripboard") catch e { return cli.report(e) }
  run(options) catch e { io.report(1, "stripboard: {e}") }
}
