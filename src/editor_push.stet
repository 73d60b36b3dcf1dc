// Pushes from the cursor's column, whichever side is on the screen.
part of editor

spec fn can_push(editor: Editor, way: Way) -> Bool {
  editor.hand is none
    and push.can_be_made(editor.circuit.value, editor.layout.board, editor.push_at_cursor(way))
}

spec fn has_pushed(after: Editor, before: Editor, way: Way) -> Bool {
  after.hand is none
    and is_after_push(after.layout.value, before.layout.value, before.push_at_cursor(way))
}

// Either way, a push takes the columns from the cursor to the right edge of the screen's board.
fn Editor.push_at_cursor(self, way: Way) -> Push {
  step = @column_step(way.direction)
  match @side {
    :top => Push { first: @cursor.column, last: @layout.board.columns - 1, step }
    :solder => Push { first: 0, last: @cursor.column, step }
  }
}

fn Editor.push_sideways(edit self, way: Way) {
  claim succeeds == can_push(old self, way)
  claim if succeeds { has_pushed(self, old self, way) } else { identical(self, old self) }
  claim can_undo_to(self, old self)

  @check_hand_is_empty()
  @commit(@layout.after_push(@circuit.value, @push_at_cursor(way)))
  @move(way.direction, 1)
}
