// Loads the circuit, and loads and saves the layout.
import error
import io
import system
import ./board { Board }
import ./circuit { Circuit }
import ./layout
import ./lines { Mistake }

fn blame(path: Path, mistake: Mistake) -> error.Error {
  error.other("{path.display()}: {system.unquoted_line(mistake.text())}")
}

pub fn load_circuit(path: Path) -> Circuit {
  text = io.read_text(path)
  circuit.parse(text) catch e { fail blame(path, e) }
}

// `saved` is the board that the file is known to hold. `ours` has the texts that may be
// overwritten: the last that was read or saved, and those of any failed saves since, which may have
// got through.
pub type LayoutFile {
  pub readonly saved: Frozen<Board>,
  is_in_doubt: Bool = false,
  ours: List<Text>,
}

// A missing file is an empty board.
pub fn load_layout(path: Path, circuit: Circuit) -> LayoutFile {
  text = io.read_text(path) catch io.Error { reason: :missing, .. } { "" }
  board = layout.parse(circuit, text) catch e { fail blame(path, e) }
  LayoutFile { saved: Frozen.of(board), ours: [text] }
}

// Saves the board unless the file already holds it.
pub fn LayoutFile.save(edit self, path: Path, circuit: Circuit, board: Frozen<Board>) {
  if not @is_in_doubt and board.value == @saved.value { return }
  text = layout.to_text(circuit, board.value)
  @ours.push_unique(text)
  @is_in_doubt = true
  io.update(path, wait: 2s, contents => {
    if contents is some(found) and not @ours.any(known => known.bytes == found) {
      fail error.other("something else has changed {path.display()}")
    }

    copy text.bytes
  })

  self = LayoutFile { saved: board, ours: [text] }
}
