// What the screen shows.
import extra/term_ui as ui
import extra/tui { Frame, Style }
import ./drawing { Scene }
import ./editor { Editor }
import ./keys
import ./render

const sidebar_width = 24

// This runs again after every key, so it changes the state only inside a handler.
pub fn show(edit editor: Editor) {
  ui.row(height: :fill, () => {
    ui.panel(
      editor.side.title,
      width: :fill,
      () => ui.canvas((edit frame) => draw_board(editor, edit frame)),
    )
    ui.column(width: :fixed(sidebar_width), () => parts_panel(editor))
  })

  ui.label("{editor.cursor}")
  if editor.notice.is_empty() {
    ui.label("x cut  f flip  z zoom  u undo  q quit", style: Style { dim: true })
  } else {
    ui.label(editor.notice, style: Style { color: :yellow, bold: true })
  }

  if ui.is_pressed(:char('q')) { ui.quit() }
  ui.on_event(event => {
    :key(key, :plain) = event else return false
    editor.run(keys.command(key) else return false)
    true
  })
}

fn draw_board(editor: Editor, edit frame: Frame) {
  window = drawing.around(editor.board.value, editor.cursor, editor.zoom, frame.columns, frame.rows)
  picture = drawing.draw(
    Scene { circuit: editor.circuit.value, board: editor.board.value },
    window,
    editor.side,
  )
  frame.put_frame(0, 0, render.to_frame(picture))
  frame.cursor = render.position(window.point_from(editor.side, editor.cursor))
}

fn parts_panel(editor: Editor) {
  ui.panel("Parts", height: :fill, () => {
    for part in editor.circuit.parts { ui.label("{part.name} {part.shape.name()} {part.value}") }
  })
}
