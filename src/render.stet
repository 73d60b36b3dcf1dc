// Turns a picture into colored characters, for the screen or for paper.
import extra/tui { Frame, Style }
import ./drawing { side_ruler_width, top_ruler_height }
import ./picture { Ink, Picture, Point }

pub table style(ink: Ink) -> Style {
  :plain     => Style {}
  :ruler     => Style { dim: true }
  :copper    => Style { color: :numbered(130) }
  :lit       => Style { color: :numbered(214), bold: true }
  :faint     => Style { color: :numbered(246) }
  :fault     => Style { color: :red, bold: true }
  :traced    => Style { color: :numbered(15), background: :red, bold: true }
  :suggested => Style { color: :black, background: :yellow, bold: true }
  :cut       => Style { color: :numbered(15), bold: true }
  :part      => Style { color: :cyan }
  :jumper    => Style { color: :green }
  :name      => Style { bold: true }
  :held      => Style { color: :yellow, bold: true }
  :refused   => Style { color: :red, bold: true }
}

// Where a picture's point lands in its frame, which has room for the rulers.
pub fn position(at: Point) -> (Int, Int) { (at.x + side_ruler_width, at.y + top_ruler_height) }

pub fn to_frame(picture: Picture) -> Frame {
  var frame =
    Frame.new((picture.width + 2 * side_ruler_width, picture.rows.size + top_ruler_height))
  for y, cells in picture.rows {
    for x, cell in cells {
      (column, row) = position(Point { x, y })
      frame.put(column, row, "{cell.mark.symbol}", style(cell.ink))
    }
  }

  for label in picture.labels {
    (column, row) = position(label.at)
    frame.put(column, row, label.text, style(label.ink))
  }

  frame
}
