// Loads the circuit, and loads and saves the layout.
import error
import io
import system
import ./circuit { Circuit }
import ./layout { Layout }
import ./lines { Mistake }

fn blame(path: Path, mistake: Mistake) -> error.Error {
  error.other("{path.display()}: {system.unquoted_line(mistake.text())}")
}

pub fn load_circuit(path: Path) -> Circuit {
  text = io.read_text(path)
  circuit.parse(text) catch e { fail blame(path, e) }
}

// `saved` is what was last read or saved. `ours` has the texts that may be overwritten: that
// file's, and then those of any failed saves since, which may have got through.
pub type LayoutFile { pub readonly saved: Frozen<Layout>, stage: Stage = :loaded, ours: List<Text> }

type Stage = loaded | written | in_doubt

// A missing file is an empty board, unless it has to exist.
pub fn load_layout(path: Path, circuit: Circuit, must_exist: Bool = false) -> LayoutFile {
  text = io.read_text(path) catch e {
    if must_exist or e.reason is not :missing { fail e }
    ""
  }

  loaded = layout.parse(circuit, text) catch e { fail blame(path, e) }
  LayoutFile { saved: Frozen.of(loaded), ours: [text] }
}

// Until this run has written the file, there's no work in it to lose. From then on, it's read back,
// since something else may have replaced it.
fn LayoutFile.is_up_to_date(self, path: Path, current: Layout) -> Bool {
  current == @saved.value and match @stage {
    :loaded => true
    :written => (io.read_text(path) catch _ { return false }) == @ours[0]
    :in_doubt => false
  }
}

pub fn LayoutFile.save(edit self, path: Path, circuit: Circuit, current: Frozen<Layout>) {
  if @is_up_to_date(path, current.value) { return }
  text = layout.to_text(circuit, current.value)
  @ours.push_unique(text)
  @stage = :in_doubt
  io.update(path, wait: 2s, contents => {
    if contents is some(found) and not @ours.any(known => known.bytes == found) {
      fail error.other("something else has changed {path.display()}")
    }

    copy text.bytes
  })

  self = LayoutFile { saved: current, stage: :written, ours: [text] }
}
