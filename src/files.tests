import system { FakeDisk }
import ./helpers { build }

with Fs, Disk, FileInfo, FileControl = FakeDisk.new()

fn lamp() -> Circuit { circuit.parse("board 6 4\npart D1 led") }

fn LayoutFile.save_pieces(edit self, pieces: Str) {
  @save("plan", lamp(), Frozen.of(build(lamp(), pieces)))
}

test "a layout that can't be read isn't taken for an empty one" {
  io.save("latin1", [u8('#'), 0xe9])
  io.make_folders("folder")
  expect load_layout("latin1", lamp()) fails io.Error { reason: :not_utf8, .. }
  expect load_layout("folder", lamp()) fails io.Error { reason: :is_folder, .. }
}

test "a save that failed may have got through, and the next one still leaves the right board" {
  io.save("plan", "cut D6\n")
  var file = load_layout("plan", lamp())
  simulate(() => file.save_pieces("cut A1 D6") catch _ {})

  // The change is undone, kept or added to.
  next = each("cut D6", "cut A1\ncut D6", "cut A1\ncut A2\ncut D6")
  file.save_pieces(next)
  expect io.read_text("plan") == "{next}\n"
}

test "someone else's change is never saved over, even if it restores an earlier layout" {
  io.save("plan", "cut D6\n")
  var file = load_layout("plan", lamp())
  file.save_pieces("cut A1")
  theirs = each("cut D6\n", "", "cut A1\n# checked\n")
  io.save("plan", theirs)
  for pieces in ["cut A2", "cut A3"] { expect file.save_pieces(pieces) fails error.Error { .. } }
  expect io.read_text("plan") == theirs
}
