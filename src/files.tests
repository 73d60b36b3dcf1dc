import system { FakeDisk }
import ./helpers { build }

with Fs, Disk, FileInfo, FileControl = FakeDisk.new()

fn lamp() -> Circuit { circuit.parse("board 6 4\npart D1 led") }

fn LayoutFile.save_pieces(edit self, pieces: Str) {
  @save("plan", lamp(), Frozen.of(@saved.with_board(build(lamp(), pieces))))
}

test "a layout that can't be read isn't taken for an empty one" {
  io.save("latin1", [u8('#'), 0xe9])
  io.make_folders("folder")
  expect load_layout("latin1", lamp()) fails io.Error { reason: :not_utf8, .. }
  expect load_layout("folder", lamp()) fails io.Error { reason: :is_folder, .. }
}

test "a save that failed may have got through, and the next one still leaves the right board" {
  io.save("plan", "cut D6\n")
  var file = load_layout("plan", lamp())
  simulate(() => file.save_pieces("cut A1 D6") catch _ {})

  // The change is undone, kept or added to.
  next = each("cut D6", "cut A1\ncut D6", "cut A1\ncut A2\ncut D6")
  file.save_pieces(next)
  expect io.read_text("plan") == "{next}\n"
}

test "someone else's change is never saved over, even if it restores an earlier layout" {
  io.save("plan", "cut D6\n")
  var file = load_layout("plan", lamp())
  file.save_pieces("cut A1")
  theirs = each("cut D6\n", "", "cut A1\n# checked\n")
  io.save("plan", theirs)
  for pieces in ["cut A2", "cut A3"] { expect file.save_pieces(pieces) fails error.Error { .. } }
  expect io.read_text("plan") == theirs
}

// The board that's saved has one cut, in this column. It was loaded with the cut in the first.
type CutColumn = Int where 1 <= it <= 3
type Event = save(CutColumn) | overwrite | remove

test "whatever happens to the file, a save either leaves my work in it or fails" (
  events: List<Event>,
) {
  theirs = "cut D6\n"
  io.save("plan", "cut A1\n")
  var file = load_layout("plan", lamp()), has_work = false
  for event in events + [Event.save(each(1..=3))] {
    match event {
      :overwrite => io.save("plan", theirs)
      :remove => io.remove("plan")
      :save(column) => {
        has_work = has_work or column != 1
        before = contents_of_plan()
        if not has_work {
          file.save_pieces("cut A{column}")
          expect contents_of_plan() == before
        } else if before == theirs {
          expect file.save_pieces("cut A{column}") fails error.Error { .. }
          expect contents_of_plan() == theirs
        } else {
          file.save_pieces("cut A{column}")
          expect contents_of_plan() == "cut A{column}\n"
        }
      }
    }
  }
}

fn contents_of_plan() -> Text? {
  if io.exists("plan") { io.read_text("plan") } else { none }
}
