// A grid of symbols with words on top, and its mirror image. It knows nothing about boards.

// What a symbol stands for, which decides its color.
pub type Ink =
  | plain
  | ruler
  | copper
  | lit
  | cut
  | faint
  | fault
  | traced
  | suggested
  | part
  | jumper
  | name
  | held
  | refused

pub table Mark | symbol: Char {
  blank        | ' '
  copper       | '═'
  hole         | 'o'
  cut          | 'X'
  leg          | '●'
  loose_leg    | '◎'
  end          | '◆'
  planned_end  | '◇'
  body         | '█'
  chip         | '▒'
  level        | '─'
  upright      | '│'
  dot          | '·'
  short        | '━'
  query        | '?'
  rising       | '\u{2571}'
  falling      | '\u{2572}'
}

// Only the slanted marks look different in a mirror.
pub fn Mark.mirrored(self) -> Mark {
  claim result.symbol == match @symbol {
    '\u{2571}' => '\u{2572}'
    '\u{2572}' => '\u{2571}'
    else => @symbol
  }

  match self {
    :rising => :falling
    :falling => :rising
    :blank | :copper | :hole | :cut | :leg | :loose_leg | :end | :body | :chip | :level | :upright
      | :dot | :short | :query | :planned_end => self
  }
}

pub data Cell { mark: Mark = :blank, ink: Ink = :plain }

// A position in a picture, in character cells from its top left.
pub data Point { x: Int, y: Int }

// A word in ASCII, which begins at `at`. It may lie outside the grid, as a ruler does.
pub data Label { at: Point, text: Text, ink: Ink }

pub type Picture {
  pub readonly width: Size,
  pub readonly rows: List<List<Cell>>,
  pub readonly labels: List<Label> = [],
}
  claim every row in @rows { row.size == @width }

pub fn Picture.new(width: Size, height: Size) -> Picture {
  Picture { width, rows: List.filled(height, List.filled(width, Cell {})) }
}

pub fn Picture.get(self, at: Point) -> Cell? { (try @rows.get(at.y)).get(at.x) }

// A picture may show only a part of something, so what falls outside it is left out.
pub fn Picture.paint(edit self, at: Point, cell: Cell) {
  if 0 <= at.y < @rows.size and 0 <= at.x < @width { @rows[at.y][at.x] = cell }
}

pub fn Picture.write(edit self, take label: Label) { @labels.push(label) }

// Each cell of `image` is as far from the right edge as the original's is from the left. A word
// covers the mirror image of the cells that it did, and still reads from left to right.
pub spec fn is_mirror(image: Picture, original: Picture) -> Bool {
  image.width == original.width
    and image.rows.size == original.rows.size
    and (every y, row in original.rows {
      every x, cell in row {
        image.rows[y].get(original.width - 1 - x) == Cell { ..cell, mark: cell.mark.mirrored() }
      }
    })
    and image.labels.size == original.labels.size
    and every i, label in original.labels {
      image.labels[i].text == label.text
        and image.labels[i].ink == label.ink
        and image.labels[i].at.y == label.at.y
        and image.labels[i].at.x + label.text.size == original.width - label.at.x
    }
}

pub fn Picture.mirrored(self) -> Picture {
  claim is_mirror(result, self)

  Picture {
    width: @width,
    rows: @rows.map(row => row.reversed().map(cell => Cell { ..cell, mark: cell.mark.mirrored() })),
    labels: @labels.map(label => {
      Label { ..label, at: Point { x: @width - label.at.x - label.text.size, y: label.at.y } }
    }),
  }
}

// Returns the cells of a straight line, without its ends, and the mark that follows it in each.
pub fn stroke(from: Point, to: Point) -> List<(Point, Mark)> {
  (across, down) = (to.x - from.x, to.y - from.y)
  slant: Mark = if (across > 0) == (down > 0) { :falling } else { :rising }

  // A cell is twice as tall as it's wide, so a line of 45 degrees takes one mark in each row.
  is_steep = across.abs() <= 2 * down.abs()
  steps = if is_steep { down.abs() } else { across.abs() }
  var cells = List<(Point, Mark)>(), previous = from
  for step in 1..steps {
    at = Point { x: from.x + share(across, step, steps), y: from.y + share(down, step, steps) }
    mark: Mark = if at.x == previous.x {
      :upright
    } else if at.y == previous.y {
      :level
    } else {
      slant
    }

    cells.push((at, mark))
    previous = at
  }

  cells
}

// Returns step / steps of a distance, to the nearest whole number.
fn share(distance: Int, step: Int, steps: Int) -> Int {
  (2 * distance * step + steps).floor_div(2 * steps)
}

test "a stroke follows its line" {
  origin = Point { x: 0, y: 0 }
  expect stroke(origin, origin).is_empty()
  expect stroke(origin, Point { x: 0, y: -2 }) == [(Point { x: 0, y: -1 }, :upright)]
  expect stroke(origin, Point { x: -4, y: 2 }) == [(Point { x: -2, y: 1 }, :rising)]
  expect stroke(origin, Point { x: 4, y: 1 }).map(cell => cell.1) == [:level, :falling, :level]
}
