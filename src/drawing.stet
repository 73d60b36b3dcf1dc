// Draws a board as a picture. Everything is drawn from the top, and the soldering side is that
// picture's mirror image, so the two can't disagree.
import ./board { Board, Piece }
import ./circuit { Circuit, Part }
import ./hole { Hole, Length, row_name }
import ./picture { Cell, Ink, Label, Mark, Picture, Point, is_mirror, stroke }
import ./report { Gap, Report }
import ./survey { Jumper }

part drawing_pieces

pub table Side | title: Str {
  top          | "Top view"
  solder       | "Soldering side"
}

// How many cells apart the holes are. A cell is about twice as tall as it's wide.
pub table Zoom | across: Size | down: Size | ruler_step: Int {
  large        | 4            | 2          | 1
  compact      | 2            | 1          | 5
}

// The holes that a picture shows.
pub data Window { first: Hole, columns: Length, rows: Length, zoom: Zoom }

pub fn whole(board: Board, zoom: Zoom) -> Window {
  Window { first: Hole { column: 0, row: 0 }, columns: board.columns, rows: board.rows, zoom }
}

// The cells of copper to the left of the first hole, and to the right of the last.
const overhang = 2

// The cells that the rulers need outside the picture, on either side and above it.
pub const side_ruler_width = 4
pub const top_ruler_height = 1

fn Window.width(self) -> Size { (@columns - 1) * @zoom.across + 1 + 2 * overhang }

fn Window.height(self) -> Size { @rows * @zoom.down + @zoom.down - 1 }

// Returns the window around `center` that fits in so many cells, with its rulers. It has at least
// one hole, however small the room is.
pub fn around(board: Board, center: Hole, zoom: Zoom, width: Size, height: Size) -> Window {
  claim 0 <= result.first.column and result.first.column + result.columns <= board.columns
  claim 0 <= result.first.row and result.first.row + result.rows <= board.rows
  claim if board.contains(center) {
    0 <= center.column - result.first.column < result.columns
      and 0 <= center.row - result.first.row < result.rows
  }

  columns =
    ((width - 2 * (side_ruler_width + overhang) - 1) / zoom.across + 1).clamp(1, board.columns)
  rows = ((height - top_ruler_height - zoom.down + 1) / zoom.down).clamp(1, board.rows)
  first = Hole {
    column: (center.column - columns / 2).clamp(0, board.columns - columns),
    row: (center.row - rows / 2).clamp(0, board.rows - rows),
  }

  Window { first, columns, rows, zoom }
}

// Where a hole is in the top view.
fn Window.point(self, at: Hole) -> Point {
  Point {
    x: (at.column - @first.column) * @zoom.across + overhang,
    y: (at.row - @first.row) * @zoom.down + @zoom.down - 1,
  }
}

// Which hole is at a point of the top view, if any. It may be off the board.
fn Window.hole_at(self, point: Point) -> Hole? {
  origin = @point(@first)
  (x, y) = (point.x - origin.x, point.y - origin.y)
  if x % @zoom.across != 0 or y % @zoom.down != 0 { return none }
  @first.plus(Hole { column: x / @zoom.across, row: y / @zoom.down })
}

// Returns a cell of copper near the middle of a join's path.
fn Window.middle_of(self, path: [Hole]) -> Point {
  // A hole holds just one jumper's end, so no two steps in a row are jumpers.
  middle = path.size / 2
  step = if path[middle - 1].is_beside(path[middle]) { middle } else { middle + 1 }
  (from, to) = (@point(path[step - 1]), @point(path[step]))
  Point { ..from, x: (from.x + to.x) / 2 }
}

pub fn Window.point_from(self, side: Side, at: Hole) -> Point {
  point = @point(at)
  if side is :top { point } else { Point { x: @width() - 1 - point.x, y: point.y } }
}

// A piece that's being moved, and where its legs would go.
pub data Held { piece: Piece, holes: List<Hole> }

// The copper that's connected to `probe` is lit up, and `traced` picks out one of the joins.
// The proposed cuts and jumpers, from a suggestion or a plan, aren't on the board yet.
pub data Scene {
  circuit: read Circuit,
  board: read Board,
  report: read Report,
  held: Held? = none,
  probe: Hole? = none,
  traced: Size? = none,
  proposed_cuts: [Hole] = [],
  proposed_jumpers: [Jumper] = [],
}

spec fn is_name(label: Label) -> Bool { label.ink is not :ruler and not label.text.is_empty() }

// Any two names on a line, of parts or of legs, have at least one cell between them.
spec fn are_apart(labels: [Label]) -> Bool {
  every i, a in labels {
    every b in labels[..i] {
      if is_name(a) and is_name(b) and a.at.y == b.at.y {
        a.at.x + a.text.size < b.at.x or b.at.x + b.text.size < a.at.x
      }
    }
  }
}

pub fn draw(scene: Scene, window: Window, side: Side) -> Picture {
  claim are_apart(result.labels)
  claim match side {
    :top => result == top_view(scene, window)
    :solder => is_mirror(result, top_view(scene, window))
  }

  top = top_view(scene, window)
  if side is :top { top } else { top.mirrored() }
}

// The cell is under the label, or next to it on its line.
spec fn touches(label: Label, at: Point) -> Bool {
  at.y == label.at.y and label.at.x - 1 <= at.x <= label.at.x + label.text.size
}

// A picture that's being drawn.
type Sketch {
  picture: Picture,
  window: Window,
  board: read Board,
  // A name or a planned jumper could cover the whole of a short trace, so neither may cover these.
  join_middles: Set<Point>,
  // The cells of the names so far, with one more at either end. No other name may use them.
  name_cells: Set<Point> = Set(),
}
  claim are_apart(@picture.labels)
  claim every label in @picture.labels {
    every at: Point {
      if is_name(label) and touches(label, at) { @name_cells.has(at) }
    }
  }

// Each layer is painted over those before it.
fn top_view(scene: Scene, window: Window) -> Picture {
  claim are_apart(result.labels)

  var sketch = Sketch {
    picture: Picture.new(window.width(), window.height()),
    window,
    board: scene.board,
    join_middles: Set.of(scene.report.joins.map(join => window.middle_of(join.path))),
  }

  sketch.strips(scene)
  sketch.breaks()
  figures = scene.figures()
  for figure in figures { sketch.body(scene.circuit, figure) }
  for gap in scene.report.gaps { sketch.faint_line(gap) }
  for join in scene.report.joins { sketch.trace(join.path, :fault) }
  if scene.traced is some(number) { sketch.trace(scene.report.joins[number].path, :traced) }

  // Parts may cross, but nothing may hide a cut or a leg.
  for at in scene.board.cuts { sketch.paint_hole(at, Cell { mark: :cut, ink: :cut }) }
  for at in scene.proposed_cuts {
    sketch.paint_hole(at, Cell { mark: :query, ink: :suggested })
  }

  loose = Set.of(scene.report.gaps.flat_map(gap => [gap.from.at, gap.to.at]))
  for figure in figures { sketch.legs(figure, loose) }

  // These go around the marks that `may_cover` finds, so they come last. Names also avoid a ◇.
  for jumper in scene.proposed_jumpers { sketch.planned_jumper(jumper) }

  // The first name to want a place gets it, so they begin with the piece that's on top.
  for figure in reverse figures {
    :part(number) = figure.piece else continue
    points = figure.holes.map(at => window.point(at))
    sketch.leg_names(scene.circuit.parts[number], points, figure.ink)
    sketch.part_name(scene.circuit.parts[number], points)
  }

  sketch.rulers()
  sketch.picture
}

fn Sketch.paint_hole(edit self, at: Hole, cell: Cell) { @picture.paint(@window.point(at), cell) }

fn Sketch.strips(edit self, scene: Scene) {
  groups = scene.report.groups
  probed = if scene.probe is some(at) { groups.get(at) } else { none }
  for row in 0..@window.rows {
    for column in 0..@window.columns {
      at = @window.first.plus(Hole { column, row })
      ink: Ink = if probed is not none and groups.get(at) == probed { :lit } else { :copper }
      point = @window.point(at)

      // Each hole paints the copper on both sides of it, but the one before it is already drawn.
      for x in point.x - (if column == 0 { overhang } else { 1 })..=point.x + overhang {
        @picture.paint(
          Point { ..point, x },
          Cell { mark: if x == point.x { :hole } else { :copper }, ink },
        )
      }
    }
  }
}

// A dotted line, which goes over chips and under wires. It leaves the holes that it crosses in
// sight if there's room between them.
fn Sketch.faint_line(edit self, gap: Gap) {
  for (at, _) in stroke(@window.point(gap.from.at), @window.point(gap.to.at)) {
    below = @picture.get(at)?.mark else continue
    if below is :blank | :copper | :chip or (below is :hole and @window.zoom is :compact) {
      @picture.paint(at, Cell { mark: :dot, ink: :faint })
    }
  }
}

// Goes over the parts, since the commonest join is by the copper under a chip.
fn Sketch.trace(edit self, path: [Hole], ink: Ink) {
  for i in 1..path.size {
    is_copper = path[i - 1].is_beside(path[i])
    for (at, mark) in stroke(@window.point(path[i - 1]), @window.point(path[i])) {
      @picture.paint(at, Cell { mark: if is_copper { :short } else { mark }, ink })
    }

    @paint_hole(path[i], Cell { mark: :hole, ink })
  }
}

fn Sketch.breaks(edit self) {
  for at in @board.cuts {
    point = @window.point(at)
    for step in [-1, 1] {
      @picture.paint(Point { x: point.x + step, y: point.y }, Cell {})
    }
  }
}

fn Sketch.rulers(edit self) {
  first = @window.first
  for column in first.column..first.column + @window.columns {
    if column > 0 and (column + 1) % @window.zoom.ruler_step != 0 { continue }
    text = "{column + 1}"

    // If 1000 were centered, it would touch 999.
    x = @window.point(Hole { ..first, column }).x - min(text.size / 2, 1)
    @picture.write(Label { at: Point { x, y: -top_ruler_height }, text, ink: :ruler })
  }

  for row in first.row..first.row + @window.rows {
    text = row_name(row)
    y = @window.point(Hole { ..first, row }).y
    for x in [-1 - text.size, @picture.width + 1] {
      @picture.write(Label { at: Point { x, y }, text, ink: :ruler })
    }
  }
}
