// A grid of symbols with words on top, and its mirror image. It knows nothing about boards.

// What a symbol stands for, which decides its color.
pub type Ink = plain | ruler | copper | cut

pub table Mark | symbol: Char {
  blank        | ' '
  copper       | '═'
  hole         | 'o'
  cut          | 'X'
}

pub data Cell { mark: Mark = :blank, ink: Ink = :plain }

// A position in a picture, in character cells from its top left.
pub data Point { x: Int, y: Int }

// A word in ASCII, which begins at `at`. It may lie outside the grid, as a ruler does.
pub data Label { at: Point, text: Text, ink: Ink }

pub type Picture {
  pub readonly width: Size,
  pub readonly rows: List<List<Cell>>,
  pub readonly labels: List<Label> = [],
}
  claim every row in @rows { row.size == @width }

pub fn Picture.new(width: Size, height: Size) -> Picture {
  Picture { width, rows: List.filled(height, List.filled(width, Cell {})) }
}

pub fn Picture.get(self, at: Point) -> Cell? { (try @rows.get(at.y)).get(at.x) }

// A picture may show only a part of something, so what falls outside it is left out.
pub fn Picture.paint(edit self, at: Point, cell: Cell) {
  if 0 <= at.y < @rows.size and 0 <= at.x < @width { @rows[at.y][at.x] = cell }
}

pub fn Picture.write(edit self, take label: Label) { @labels.push(label) }

// Each cell of `image` is as far from the right edge as the original's is from the left. A word
// covers the mirror image of the cells that it did, and still reads from left to right.
pub spec fn is_mirror(image: Picture, original: Picture) -> Bool {
  image.width == original.width
    and image.rows.size == original.rows.size
    and (every y, row in original.rows {
      every x, cell in row { image.rows[y].get(original.width - 1 - x) == cell }
    })
    and image.labels.size == original.labels.size
    and every i, label in original.labels {
      image.labels[i].text == label.text
        and image.labels[i].at.y == label.at.y
        and image.labels[i].at.x + label.text.size == original.width - label.at.x
    }
}

pub fn Picture.mirrored(self) -> Picture {
  claim is_mirror(result, self)

  Picture {
    width: @width,
    rows: @rows.map(row => row.reversed()),
    labels: @labels.map(label => {
      Label { ..label, at: Point { x: @width - label.at.x - label.text.size, y: label.at.y } }
    }),
  }
}
