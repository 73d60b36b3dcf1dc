// Draws the jumpers, the parts and their names.
part of drawing

data Figure { piece: Piece, holes: [Hole], ink: Ink }

// The held piece comes last, so that it's drawn on top.
fn Scene.figures(self) -> List<Figure> {
  var figures = List<Figure>()
  for piece, holes in @board.pieces {
    ink: Ink = if piece is :part(_) { :part } else { :jumper }
    if @held?.piece != piece { figures.push(Figure { piece, holes, ink }) }
  }

  if @held is some(held) {
    ink: Ink = if @board.refusal(held.piece, held.holes) is none { :held } else { :refused }
    figures.push(Figure { piece: held.piece, holes: held.holes, ink })
  }

  figures
}

fn Sketch.body(edit self, circuit: Circuit, figure: Figure) {
  points = figure.holes.map(at => @window.point(at))
  :part(number) = figure.piece else {
    for (at, mark) in stroke(points[0], points[1]) {
      @picture.paint(at, Cell { mark, ink: figure.ink })
    }

    return
  }

  match circuit.parts[number].shape {
    :leaded(_) => for i in 1..points.size { @leads(points[i - 1], points[i], figure.ink) }
    :dip(_, _) | :header(_) => @block(points, figure.ink)
  }
}

// Draws a wire that has a body in its middle third.
fn Sketch.leads(edit self, from: Point, to: Point, ink: Ink) {
  cells = stroke(from, to)
  lead = cells.size / 3
  for i, (at, mark) in cells {
    @picture.paint(at, Cell { mark: if lead <= i < cells.size - lead { :body } else { mark }, ink })
  }
}

// Returns the top left and bottom right corners of the rectangle around a piece's legs.
fn corners(points: [Point]) -> (Point, Point) {
  var low = points[0], high = points[0]
  for point in points {
    low = Point { x: min(low.x, point.x), y: min(low.y, point.y) }
    high = Point { x: max(high.x, point.x), y: max(high.y, point.y) }
  }

  (low, high)
}

fn center(points: [Point]) -> Point {
  (low, high) = corners(points)
  Point { x: (low.x + high.x).floor_div(2), y: (low.y + high.y).floor_div(2) }
}

fn Sketch.block(edit self, points: [Point], ink: Ink) {
  (low, high) = corners(points)
  for y in low.y..=high.y {
    for x in low.x..=high.x { @picture.paint(Point { x, y }, Cell { mark: :chip, ink }) }
  }
}

// `loose` has the ends of the missing connections. One stays marked while a piece is held over it.
fn Sketch.legs(edit self, figure: Figure, loose: Set<Hole>) {
  usual: Mark = if figure.piece is :part(_) { :leg } else { :end }
  for at in figure.holes {
    @paint_hole(at, Cell { mark: if loose.has(at) { :loose_leg } else { usual }, ink: figure.ink })
  }
}

// Goes over the traces, since it may run along the very copper that the plan's cuts will part.
fn Sketch.planned_jumper(edit self, jumper: Jumper) {
  for (at, mark) in stroke(@window.point(jumper.from), @window.point(jumper.to)) {
    if @may_cover(at) { @picture.paint(at, Cell { mark, ink: :suggested }) }
  }

  for at in [jumper.from, jumper.to] {
    @paint_hole(at, Cell { mark: :planned_end, ink: :suggested })
  }
}

// Writes each leg's name beside it, toward the part's middle if there's room.
fn Sketch.leg_names(edit self, component: Part, points: [Point], ink: Ink) {
  middle = center(points)
  for leg, point in points {
    // There's little room in the compact view, and the first leg shows which way round a part is.
    if leg > 0 and @window.zoom is :compact { break }
    name = component.leg_names[leg]
    (left, right) = (Point { ..point, x: point.x - name.size }, Point { ..point, x: point.x + 1 })
    @letter(name, ink, if point.x > middle.x { [left, right] } else { [right, left] })
  }
}

// Writes a part's name across its middle if that suits the part, or else to one side of it.
fn Sketch.part_name(edit self, component: Part, points: [Point]) {
  is_along_strip = points.all(point => point.y == points[0].y)
  centered_on: List<Int> = if is_along_strip and @window.zoom is :large {
    [-1, 1, 0]  // The large view has a gap on either side of a strip.
  } else if is_along_strip or component.shape is :dip(_, _) {
    [0, -1, 1]
  } else {
    []
  }

  (middle, size) = (center(points), component.name.size)
  var places = centered_on.map(down => Point { x: middle.x - size / 2, y: middle.y + down })
  for y in [middle.y, middle.y - 1, middle.y + 1] {
    for x in [middle.x + 1, middle.x - size] { places.push(Point { x, y }) }
  }

  @letter(component.name, :name, places)
}

// Writes a word at the first of these places where it hides nothing that matters, touches
// no other word, and can't be taken for a cut. If there's no such place, it's left out.
fn Sketch.letter(edit self, text: Str, ink: Ink, places: [Point]) {
  at = places.first_where(place => @has_room_for(text, place) and not @passes_for_cut(text, place))
    else return

  prove every other in @picture.labels {
    if is_name(other) and not text.is_empty() and other.at.y == at.y {
      at.x + text.size < other.at.x or other.at.x + other.text.size < at.x
    }
  }

  // The cell at either end is kept clear too, or the next name could run into this one.
  for x in at.x - 1..at.x + text.size + 1 {
    invariant every cell: Point {
      if (old @name_cells).has(cell) or (cell.y == at.y and at.x - 1 <= cell.x < x) {
        @name_cells.has(cell)
      }
    }

    @name_cells.add(Point { ..at, x })
  }

  @picture.write(Label { at, text, ink })
}

// A word reads forward on the soldering side too, so there its letters cover its cells in reverse.
fn Sketch.passes_for_cut(self, text: Str, start: Point) -> Bool {
  any i in 0..text.size {
    [text[i], text[text.size - 1 - i]].any(letter => Char(letter) == Mark.cut.symbol)
      and @window.hole_at(Point { ..start, x: start.x + i }) is some(at)
      and @board.contains(at)
  }
}

// The cell is in the picture, and has nothing that has to stay in sight.
fn Sketch.may_cover(self, at: Point) -> Bool {
  cell = @picture.get(at) else return false
  cell.mark is not :leg | :loose_leg | :end | :planned_end | :cut | :query
    and not @join_middles.has(at)
}

fn Sketch.has_room_for(self, text: Str, start: Point) -> Bool {
  claim every at: Point {
    if result and at.y == start.y and start.x <= at.x < start.x + text.size {
      not @name_cells.has(at)
    }
  }

  every x in start.x..start.x + text.size {
    @may_cover(Point { ..start, x }) and not @name_cells.has(Point { ..start, x })
  }
}
