// Compares > and < with a slow, plain model, which edits the board's rows as the screen shows them.
import ./board { Board, Leg }
import ./circuit { Circuit }
import ./editing { editor_of, saved_text }
import ./editor { Editor, Way }
import ./helpers { contents, plain_groups }
import ./hole { Hole, Length }
import ./layout
import ./projects { Project, random_project, unwired_project }

type Cell = empty | cut | leg(Leg)

// Returns each strip's holes from the left of the screen to its right.
fn as_seen(board: Board, is_flipped: Bool) -> List<List<Cell>> {
  List.filled_by(board.rows, row => {
    cells = List.filled_by(board.columns, column => cell_at(board, Hole { column, row }))
    if is_flipped { cells.reversed() } else { cells }
  })
}

fn cell_at(board: Board, at: Hole) -> Cell {
  if board.occupants.get(at) is some(leg) { return :leg(leg) }
  if board.cuts.has(at) { :cut } else { :empty }
}

// Returns what's in a hole that gets both of these, or none if they can't share it.
fn together(a: Cell, b: Cell) -> Cell? {
  if a is :empty { b } else if b is :empty or (a is :cut and b is :cut) { a } else { none }
}

// Returns none if the push is refused.
fn plain_push(circuit: Circuit, seen: [List<Cell>], x: Int, way: Way) -> List<List<Cell>>? {
  (staying, moving) = (seen.flat_map(row => copy row[..x]), seen.flat_map(row => copy row[x..]))
  if moving.all(cell => cell is :empty) { return none }
  for number, part in circuit.parts {
    is_on_both_sides = [staying, moving].all(
      cells => cells.any(cell => cell is :leg(leg) and leg.piece == :part(number))
    )
    name = part.shape.name()
    if is_on_both_sides and (name.contains("dip") or name.contains("header")) { return none }
  }

  var rows = copy seen
  for edit row in rows {
    if way is :right {
      row.insert(x, :empty)
      if row.pop() != some(:empty) { return none }
    } else {
      first = row.remove(x)
      row.push(:empty)
      if x == 0 and first is not :empty { return none }
      if x > 0 { row[x - 1] = try together(row[x - 1], first) }
    }
  }

  rows
}

// Returns every two legs or jumper's ends that are connected.
fn connections(board: Board) -> Set<(Leg, Leg)> {
  groups = plain_groups(board)
  var found = Set<(Leg, Leg)>()
  for a, leg in board.occupants {
    for b, other in board.occupants {
      if groups[a] == groups[b] { found.add((leg, other)) }
    }
  }

  found
}

// Takes off all that reaches the edge columns, which would get most pushes refused.
fn with_margins(board: Board) -> Board {
  var next = copy board
  for row in 0..board.rows {
    for column in [0, board.columns - 1] {
      next.mend(Hole { column, row })
      if next.occupants.get(Hole { column, row })?.piece is some(piece) { next.remove(piece) }
    }
  }

  next
}

fn expect_plain_push(start: Editor, way: Way) {
  (circuit, board, is_flipped) = (start.circuit.value, start.layout.board, start.side is :solder)
  last = board.columns - 1
  x = if is_flipped { last - start.cursor.column } else { start.cursor.column }
  var editor = copy start
  editor.run(:push(way))
  expected = plain_push(circuit, as_seen(board, is_flipped), x, way) else {
    expect not editor.notice.is_empty()
    editor.notice = ""
    expect editor == start
    return
  }

  pushed = copy editor.layout.board
  expect as_seen(pushed, is_flipped) == expected and editor.notice.is_empty()
  next_x = if way is :right { min(x + 1, last) } else { max(x - 1, 0) }
  expect editor.cursor
    == Hole { ..start.cursor, column: if is_flipped { last - next_x } else { next_x } }

  // It harms no connection, the next run can load it, and one undo takes it back.
  expect connections(pushed) == connections(board)
  saved = saved_text(editor)
  expect contents(layout.parse(circuit, saved).board) == contents(pushed)
  editor.run(:undo)
  expect editor.layout.board == board
}

type Columns = Length where it <= 12
type Rows = Length where it <= 6

test "a push from any column does what the model does, on either side" (
  seed: u64,
  size: (Columns, Rows),
  is_wired: Bool,
  has_margins: Bool,
) {
  Project { circuit, board, .. } = if is_wired {
    random_project(seed, size.0, size.1)
  } else {
    unwired_project(seed, size.0, size.1)
  }

  var editor =
    editor_of(Project.new(circuit, if has_margins { with_margins(board) } else { board }))
  editor.run(:step(:down))
  for _ in 0..2 {
    for _ in 0..board.columns {
      for way in Way.all { expect_plain_push(editor, way) }
      editor.run(:step(:right))
    }

    editor.run(:flip)
  }
}
