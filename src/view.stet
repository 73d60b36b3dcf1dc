// What the screen shows.
import extra/term_ui as ui
import extra/tui { Frame, Style }
import ./board { Leg }
import ./circuit { Circuit }
import ./drawing { Scene }
import ./editor { Editor }
import ./hole { Hole }
import ./keys
import ./proposal { Proposal }
import ./render
import ./verdict { matches }
import ./wording

const sidebar_width = 24

// What a key has left for the caller to do with files.
pub type Request = save | print

// This runs again after every key, so it changes the state only inside a handler.
pub fn show(edit editor: Editor) -> Request? {
  // The title says how far the board goes, since only a part of it may be in view.
  far_corner = Hole { column: editor.layout.board.columns - 1, row: editor.layout.board.rows - 1 }
  ui.row(height: :fill, () => {
    ui.panel(
      "{editor.side.title}, A1 to {far_corner}",
      width: :fill,
      () => ui.canvas((edit frame) => draw_board(editor, edit frame)),
    )
    ui.column(width: :fixed(sidebar_width), () => {
      parts_panel(editor)
      check_panel(editor)
    })
  })

  ui.label(status(editor))
  if editor.notice.is_empty() {
    ui.label(hints(editor), style: Style { dim: true })
  } else {
    ui.text(editor.notice, style: Style { color: :yellow, bold: true })
  }

  if editor.shows_help { help_dialog(edit editor) }
  if ui.is_pressed(:char('?')) { editor.shows_help = true }
  if ui.is_pressed(:char('q')) { ui.quit() }
  var request: Request? = none
  if ui.is_pressed(:char('p')) { request = :print }
  ui.on_event(event => {
    :key(key, :plain) = event else return false
    editor.run(keys.command(key) else return false)
    request = :save
    true
  })

  request
}

fn help_dialog(edit editor: Editor) {
  ui.dialog("help", "Keys", width: :fixed(62), () => {
    for (key, action) in keys.help { ui.label("{key.pad_end(14)}{action}") }
    ui.label("")
    ui.label("● leg  ◆ jumper's end  X cut  ·· missing  ━━ joined")
    ui.label("◎ leg at one end of a missing connection")
    ui.label("◇ planned jumper's end  ? suggested or planned cut")
    ui.label("Press any key to go back.", style: Style { dim: true })
    ui.on_event(event => {
      :key(_, :plain) = event else return false
      editor.shows_help = false
      true
    })
  })
}

fn draw_board(editor: Editor, edit frame: Frame) {
  window =
    drawing.around(editor.layout.board, editor.cursor, editor.zoom, frame.columns, frame.rows)
  scene = Scene {
    circuit: editor.circuit.value,
    board: editor.layout.board,
    report: editor.report.value,
    held: editor.hand?.held,
    probe: editor.cursor,
    traced: editor.traced_join(),
    proposed_cuts: editor.proposal?.cuts() else [],
    proposed_jumpers: editor.proposal?.jumpers() else [],
  }

  picture = drawing.draw(scene, window, editor.side)
  frame.put_frame(0, 0, render.to_frame(picture))
  frame.cursor = render.position(window.point_from(editor.side, editor.cursor))
}

// Says what's under the cursor, or in hand.
fn status(editor: Editor) -> Text {
  here = editor.cursor
  if editor.hand is some(hand) {
    refusal = editor.layout.board.refusal(hand.held.piece, hand.held.holes)
    warning = if refusal is some(reason) { "  It doesn't fit: {reason}" } else { "" }
    verb = if hand.is_stretching { "Stretching" } else { "Holding" }
    return "{here}  {verb} {describe_leg(editor.circuit.value, hand.leg())}{warning}"
  }

  if editor.layout.board.occupants.get(here) is some(leg) {
    "{here}  {describe_leg(editor.circuit.value, leg)}"
  } else {
    "{here}  {if editor.layout.board.cuts.has(here) { "cut" } else { "empty" }}"
  }
}

fn describe_leg(circuit: Circuit, leg: Leg) -> Text {
  :part(number) = leg.piece else return "a jumper's end"
  wording.pin(circuit, circuit.pin_at(number, leg.index))
}

fn hints(editor: Editor) -> Text {
  if editor.proposal is some(shown) { return proposal_hint(shown) }
  hand = editor.hand
    else return "n next part  Enter pick up  w jumper  x cut  s suggest  f flip  ? help  q quit"
  if hand.is_stretching {
    "arrows move this leg  Enter put down  e move all legs  Esc cancel"
  } else {
    "arrows move  Enter put down  r rotate  e stretch  n other part  Esc cancel"
  }
}

fn proposal_hint(shown: Proposal) -> Text {
  cuts = shown.cuts().size.with_noun("cut", "cuts")
  match shown {
    :suggestion(_) => "{cuts} suggested at ?  a accept all  x cut here  Esc dismiss"
    :plan(found) => {
      jumpers = found.jumpers.size.with_noun("jumper", "jumpers")
      "{cuts} and {jumpers} would {wording.outcome(found.outcome)}  a accept all  Esc dismiss"
    }
  }
}

// Lists the parts that are still to be placed first, beginning with the one in hand.
fn parts_panel(editor: Editor) {
  parts = editor.circuit.parts
  waiting = editor.waiting_parts()
  placed: List<Size> = List
    .filled_by(parts.size, number => Size(number))
    .filter(number => editor.layout.board.pieces.has(:part(number)))
  order = waiting + placed
  ui.panel("Parts {placed.size}/{parts.size}", height: :fill, () => ui.with_size((_, rows) => {
    for number in order.first_items(rows) {
      part = parts[number]
      is_held = editor.hand?.held.piece == :part(number)
      is_placed = editor.layout.board.pieces.has(:part(number))
      value: Text = if part.value.is_empty() { part.shape.name() } else { part.value }
      ui.label("{if is_placed { "✓" } else { " " }} {part.name} {value}", style: Style {
        dim: is_placed and not is_held,
        reverse: is_held,
      })
    }
  }))
}

fn check_panel(editor: Editor) {
  spec is_done = editor.hand is none and matches(editor.circuit.value, editor.layout.board)
  claim before ui.label(text, _, _, _, _) { (text == "Finished!") == is_done }

  circuit = editor.circuit.value
  (joins, gaps) = (editor.report.joins, editor.report.gaps)
  ui.panel("Check", height: :fill, () => ui.with_size((_, rows) => {
    if editor.is_finished() {
      return ui.label("Finished!", style: Style { color: :green, bold: true })
    }

    ui.label("Not finished")
    unplaced = editor.waiting_parts().size
    if unplaced > 0 { ui.label("{unplaced.with_noun("part", "parts")} to place") }
    if not joins.is_empty() {
      ui.label(
        joins.size.with_noun("accidental join", "accidental joins"),
        style: render.style(:fault),
      )
    }

    for join in joins.first_items(if gaps.is_empty() { rows } else { rows / 4 }) {
      ui.label(" {circuit.pin_name(join.from.pin)} and {circuit.pin_name(join.to.pin)}")
    }

    if not gaps.is_empty() { ui.label("{gaps.size} missing", style: Style { bold: true }) }
    for gap in gaps.first_items(rows) {
      ui.label(" {circuit.pin_name(gap.from.pin)} to {circuit.pin_name(gap.to.pin)}")
    }
  }))
}
