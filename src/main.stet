// stripboard CIRCUIT LAYOUT
//
// Plans a stripboard layout on the terminal.
import cli
import error
import file_details
import io
import printf
import screen_io { ScreenIo }
import terminal
import extra/term_ui as ui
import ./drawing { Zoom }
import ./editor { Editor }
import ./files { LayoutFile }
import ./layout
import ./sheet
import ./view

// A file is only ever written by saving a layout that was loaded, or by printing the sheet.
claim never uses files except [files.read, LayoutFile.save, print_sheet]
claim before LayoutFile.save(_, _, _, _) { files.load_layout returned _ }

// Fits a circuit's parts, jumpers and cuts onto a stripboard.
data Options {
  circuit: cli.File,  // the parts and the connections that they need
  layout: cli.File,   // where the layout is kept. It's saved after every change
  print: Bool,        // print both sides of the board, and stop
  sheet: cli.File?,   // the file that the p key prints to, if not stripboard-sheet.txt
  compact: Bool,      // draw the holes closer together
}

Options is cli.Cli { circuit as "CIRCUIT", layout as "LAYOUT" }

// How long the program has to finish after a signal such as SIGTERM.
const time_to_stop = 5s

type Paths { circuit: Path, layout: Path, sheet: Path }
type State { editor: Editor, file: LayoutFile }

fn State.save(edit self, path: Path) { @file.save(path, @editor.circuit.value, @editor.layout) }

// Returns the file that a save to this path would write, which needn't exist. A link that no save
// may follow, such as one to the circuit, is left as it is.
fn destination(path: Path) -> Path {
  file_details.resolve_link(path) catch io.Error { reason: :denied, .. } { path }
}

// Unlike `is_same_file`, `is_within` recognizes a file that doesn't exist yet, but not through a
// link to it.
fn would_replace(saved: Path, other: Path) -> Bool {
  claim if succeeds { io.is_within returned result }
  claim before io.is_within(inner, outer) {
    destination(saved) returned inner and destination(other) returned outer
  }

  io.is_within(destination(saved), destination(other))
}

fn print_sheet(editor: Editor, paths: Paths) {
  claim before io.save(_, text, _) {
    text == sheet.to_text(editor.circuit.value, editor.layout.board, editor.zoom).bytes
  }

  claim before io.save(path, _, _) {
    would_replace(path, paths.circuit) returned false
      and would_replace(path, paths.layout) returned false
  }

  claim never uses files except [files.read, io.save]

  if would_replace(paths.sheet, paths.circuit) or would_replace(paths.sheet, paths.layout) {
    fail error.other("the sheet would overwrite the circuit or the layout")
  }

  io.save(paths.sheet, sheet.to_text(editor.circuit.value, editor.layout.board, editor.zoom))
}

// A save that fails is tried again at the next command.
fn show(edit state: State, paths: Paths) {
  request = view.show(edit state.editor) else return
  match request {
    :save => state.save(paths.layout) catch e { state.editor.notice = "Not saved: {e}" }
    :print => {
      state.editor.notice = "Printed both sides to {paths.sheet.display()}"
      print_sheet(state.editor, paths) catch e { state.editor.notice = "Not printed: {e}" }
    }
  }
}

// Takes over the terminal, runs the view until it ends, and then puts the terminal back.
fn run_on_screen(edit state: State, paths: Paths) -> ui.Ending {
  (ending, received) = terminal.full_screen(time_to_stop, screen => with ScreenIo = screen.io() {
    options = ui.Options { uses_mouse: false, uses_alt: false }
    ui.run(edit state, options, (edit draft, edit provider) => with ui.View = edit provider {
      show(edit draft, paths)
    })
  }) catch e {
    fail error.other("can't use the terminal: {e}")
  }

  // If a signal stopped the program, it exits by that signal once main has returned.
  if received is some(signal) { Signals.exit_with_signal(signal) }
  ending
}

// A comment may hold any character, and a control character could wipe the printout off the
// terminal. Tabs are harmless.
fn print_layout(text: Str) {
  for line in text.lines() {
    Console.print(line.split('\t').map(piece => printf.replace_control_chars(piece)).join("\t"))
  }
}

fn run(options: Options) -> u8 {
  // `--print` gives a sheet only after reading both of the files that it was given.
  claim before io.write_stdout(_) {
    io.read_text(options.circuit.path()) returned _
      and io.read_text(options.layout.path()) returned _
  }

  paths = Paths {
    circuit: options.circuit.path(),
    layout: options.layout.path(),
    sheet: if options.sheet is some(named) { named.path() } else { "stripboard-sheet.txt" },
  }

  circuit = files.load_circuit(paths.circuit)
  file = files.load_layout(paths.layout, circuit, must_exist: options.print)
  zoom: Zoom = if options.compact { :compact } else { :large }
  if options.print {
    io.write_stdout(sheet.to_text(circuit, file.saved.board, zoom))
    return 0
  }

  var state = State { editor: Editor.new(circuit, file.saved, zoom), file }

  ending = run_on_screen(edit state, paths)
  state.save(paths.layout) catch e {
    print_layout(layout.to_text(circuit, state.editor.layout.value))
    fail error.other("can't save the layout, so it's printed above: {e}")
  }

  match ending {
    :quit => 0
    :interrupted => 130  // as a shell reports Ctrl-C
  }
}

fn main() -> u8 {
  options = cli.read<Options>("stripboard") catch e { return cli.report(e) }
  run(options) catch e { io.report(1, "stripboard: {e}") }
}
