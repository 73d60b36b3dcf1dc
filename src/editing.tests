// Opens an editor for a test, types into it, and reads what it would save.
import ./circuit
import ./drawing { Zoom }
import ./editor { Command, Editor }
import ./helpers { circuit_text, unfold_lines }
import ./keys
import ./layout { Layout }
import ./projects { Project }

pub fn editor_of(project: Project, zoom: Zoom = :large) -> Editor {
  Editor.new(project.circuit, Frozen.of(Layout { board: project.board }), zoom)
}

// Loads a layout file, which may have comments. Both texts may have a slash between lines.
pub fn load_editor(circuit_lines: Str, layout_lines: Str) -> Editor {
  parsed = circuit.parse(circuit_text(circuit_lines))
  loaded = layout.parse(parsed, unfold_lines(layout_lines))
  Editor.new(parsed, Frozen.of(loaded), :large)
}

// A space does what Enter does, and ! stands for Esc.
pub fn command_for(key: Char) -> Command {
  keys.command(if key == '!' { :escape } else { :char(key) }) else panic("not a key")
}

pub fn press(edit editor: Editor, typed: Str) {
  for key in typed.chars { editor.run(command_for(key)) }
}

// Returns the file that a save would write.
pub fn saved_text(editor: Editor) -> Text {
  layout.to_text(editor.circuit.value, editor.layout.value)
}

// Returns that file on one line, with a slash between its lines.
pub fn saved_lines(editor: Editor) -> Text { saved_text(editor).lines().join(" / ") }
