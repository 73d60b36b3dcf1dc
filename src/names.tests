// Reads the legs' names off the picture, as a person would before soldering.
import random
import ./circuit
import ./drawing { Side, Zoom }
import ./hole { Hole }
import ./layout
import ./picture { Label, Point }
import ./projects { Project, random_project }
import ./render
import ./screens { glyphs, words }
import ./shape

fn touches(label: Label, leg: Point) -> Bool {
  label.at.y == leg.y and (label.at.x == leg.x + 1 or label.at.x + label.text.size == leg.x)
}

// Returns, for each leg's hole, the legs' names that touch it.
fn names_beside(project: Project, zoom: Zoom, side: Side) -> Map<Hole, List<Text>> {
  window = drawing.whole(project.board, zoom)
  picture = drawing.draw(project.scene(), window, side)
  lines = render.to_frame(picture).text().lines().map(line => line.char_list())
  names = picture.labels.filter(label => label.ink is :part)
  for label in names {
    (x, y) = render.position(label.at)
    expect lines[y][x..x + label.text.size] == label.text.char_list()
  }

  Map.of(project.board.occupants.keys(), at => {
    (
      at,
      names.filter(label => touches(label, window.point_from(side, at))).map(label => label.text),
    )
  })
}

fn numbers(count: Size) -> Text { List.filled_by(count, i => "{i + 1}").join(" ") }

// Each shape's legs, as README.md names them.
const shapes: List<(Text, Text)> = [
  ("resistor", "1 2"),
  ("inductor", "1 2"),
  ("capacitor", "1 2"),
  ("diode", "A K"),
  ("led", "A K"),
  ("electrolytic", "+ -"),
  ("transistor", "1 2 3"),
  ("header1", "1"),
  ("header2", "1 2"),
  ("header3", "1 2 3"),
  ("header5", numbers(5)),
  ("header13", numbers(13)),
  ("dip2", "1 2"),
  ("dip4", numbers(4)),
  ("dip8", numbers(8)),
  ("dip14", numbers(14)),
  ("widedip6", numbers(6)),
  ("widedip40", numbers(40)),
]

test "each leg of each shape has its own name beside it, whichever way it's turned" {
  (kind, usual) = each(shapes)
  var names = usual.words().map(name => Text(name)), legs_line = ""
  if each(false, true) {
    names = List.filled_by(names.size, i => hole.row_name(names.size - 1 - i).lower_ascii())
    legs_line = "legs P {names.join(" ")}"
  }

  var offsets = (shape.parse(kind) else panic("not a shape")).footprint()
  for _ in 0..each(0..4) { offsets = offsets.map(offset => offset.turned()) }

  // There's a spare hole on every side, and the legs share a net so that no join displaces a name.
  (columns, rows) = (offsets.map(at => at.column).sorted(), offsets.map(at => at.row).sorted())
  holes = offsets.map(at => at.minus(Hole { column: columns[0] - 1, row: rows[0] - 1 }))
  last = holes.size - 1
  parsed = circuit.parse("""
    board {columns[last] - columns[0] + 3} {rows[last] - rows[0] + 3}
    part P {kind}
    {legs_line}
    net N {names.map(name => "P.{name}").join(" ")}
    """)
  project = Project.new(parsed, layout.parse(parsed, "place P {layout.names(holes)}").board)
  for side in Side.all {
    beside = names_beside(project, :large, side)
    for leg, at in holes { expect beside[at] == [names[leg]] }
    expect names_beside(project, :compact, side)[holes[0]] == [names[0]]
  }
}

// The names are in capitals, as the strips' are. None has an X, which is a cut.
test "each word in a picture is one whole name, in any view" (seed: u64) {
  var rng = random.new(seed)
  project = random_project(seed, 14, 8)
    .renamed(() => hole.row_name(rng.below([26, 100, 2000][rng.below(3)])).replace("X", "Y"))
  (board, zoom, side) = (project.board, each(Zoom.all), each(Side.all))
  center = Hole { column: rng.below(14), row: rng.below(8) }
  for window in [drawing.whole(board, zoom), drawing.around(board, center, zoom, 36, 9)] {
    picture = drawing.draw(project.scene(), window, side)
    found = glyphs(render.to_frame(picture))
      .flat_map(line => words(line, glyph => glyph.symbol is 'A'..='W' | 'Y' | 'Z'))
    written = picture.labels.filter(label => label.at.y >= 0).map(label => label.text)
    expect found.map(word => word.text).sorted() == written.sorted()
  }
}

test "on a crowded board, a leg's name is beside that leg or left out" (seed: u64) {
  var rng = random.new(seed)
  project = random_project(seed, 14, 8).renamed(() => "{rng.below(200)}")
  (named, board) = (project.circuit, project.board)
  (window, side) = (drawing.whole(board, each(Zoom.all)), each(Side.all))
  for label in drawing.draw(project.scene(), window, side).labels {
    if label.ink is not :part { continue }
    owner = named.pins.first_where(pin => named.pin_name(pin).ends_with(".{label.text}"))
      else panic("no leg has this name")
    leg = window.point_from(side, board.pieces[:part(owner.part)][owner.leg])
    expect touches(label, leg)
  }
}
