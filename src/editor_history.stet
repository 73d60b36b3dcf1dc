// Undo and redo. Every other change to the layout goes through `commit`.
part of editor

// Either the layout is as it was, or the old one has been added to what can be undone.
spec fn can_undo_to(after: Editor, before: Editor) -> Bool {
  if after.earlier.size == before.earlier.size {
    identical(after.layout, before.layout) and identical(after.earlier, before.earlier)
  } else {
    after.earlier.size == before.earlier.size + 1
      and identical(after.earlier[before.earlier.size], before.layout)
      and every i, kept in before.earlier { identical(after.earlier[i], kept) }
  }
}

// Makes this the layout, as one step that can be undone, and empties the hand.
fn Editor.commit(edit self, take next: Layout) {
  claim can_undo_to(self, old self)

  if next == @layout.value { return @hold(none) }
  @earlier.push(@layout)
  @undone.clear()
  @update(Frozen.of(next), none)
}

fn Editor.undo(edit self) {
  @check_hand_is_empty()
  previous = @earlier.pop() else fail Objection.nothing_to_undo
  @undone.push(@layout)
  @update(previous, none)
}

fn Editor.redo(edit self) {
  @check_hand_is_empty()
  next = @undone.pop() else fail Objection.nothing_to_redo
  @earlier.push(@layout)
  @update(next, none)
}
