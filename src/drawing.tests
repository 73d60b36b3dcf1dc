import random
import ./helpers { plain_groups }
import ./plan
import ./projects { example, random_project, unwired_project }
import ./render
import ./screens { glyphs }

const parts = "board 8 4\npart U1 dip4\npart R1 resistor\npart D1 led\nnet X U1.2 R1.1"
const layout = "U1 A1 B1 B4 A4\nR1 D1 D5\nD1 A6 D8\ncut A2 D3"

fn drawn(side: Side, zoom: Zoom) -> Text {
  project = example(parts, layout)
  frame = render.to_frame(draw(project.scene(), whole(project.board, zoom), side))
  frame.text().lines().map(line => line.trim_end()).join("\n")
}

test "parts are drawn with their names and their problems, and hide no cut" {
  expect drawn(:top, :large) == """
          1   2   3   4   5   6   7   8

      A ══●1▒▒X▒▒▒▒▒▒4●━━━o━━━●A══o═══o══ A
          ▒▒▒▒▒U1▒▒▒▒▒▒        \u{2572}
      B ══◎2━━o━━━o━━3●═══o═══o══█o═══o══ B
          ·                       █D1
      C ══o═══o═══o═══o═══o═══o═══o█══o══ C
          ·      R1                  \u{2572}
      D ══◎1────██X██────2●━━━o━━━o━━K●══ D
    """
}

test "the soldering side is mirrored, and its words read forward" {
  expect drawn(:solder, :large) == """
          8   7   6   5   4   3   2   1

      A ══o═══o══A●━━━o━━━●4▒▒▒▒▒▒X▒▒1●══ A
                 \u{2571}        ▒▒▒▒▒▒U1▒▒▒▒▒
      B ══o═══o█══o═══o═══●3━━o━━━o━━2◎══ B
            D1█                       ·
      C ══o══█o═══o═══o═══o═══o═══o═══o══ C
           \u{2571}                  R1      ·
      D ══●K━━o━━━o━━━●2────██X██────1◎══ D
    """
}

test "the compact view names only each part's first leg" {
  expect drawn(:top, :compact).lines()[1] == "  A ══●1X▒U1●━o━●Ao═o══ A"
}

test "each leg of a chip has its own number beside it" {
  project = example("board 4 4 / part U1 dip8", "U1 A1 B1 C1 D1 D4 C4 B4 A4 / cut A2 B2 C2 D2")
  lines = render.to_frame(draw(project.scene(), whole(project.board, :large), :top)).text().lines()
  for row in 0..4 {
    expect lines[2 + 2 * row].contains("●{1 + row}") and lines[2 + 2 * row].contains("{8 - row}●")
  }
}

test "every problem is drawn, and only the probed copper is lit" (seed: u64) {
  project = random_project(seed, 14, 8)
  (board, checked) = (project.board, project.report)
  (window, numbers) = (whole(board, :large), plain_groups(board))
  probe = board.pieces.get(:part(0))?.first() else return
  top = draw(Scene { ..project.scene(), probe }, window, :top)

  // A dotted line may pass under something, but it has no other breaks.
  for gap in checked.gaps {
    for (at, _) in stroke(window.point(gap.from.at), window.point(gap.to.at)) {
      expect top.get(at)?.mark is some(mark) and mark is not :blank | :copper
    }
  }

  for at, number in numbers {
    some(Cell { mark: :hole, ink }) = top.get(window.point(at)) else continue
    expect ink
      == if checked.joins.any(join => join.path.has(at)) {
        :fault
      } else if number == numbers[probe] {
        :lit
      } else {
        :copper
      }
  }
}

test "some of each join shows in the finished frame, whatever the names and the plan" (seed: u64) {
  project = random_project(seed, 14, 8)
  (board, checked) = (project.board, project.report)
  (window, side) = (whole(board, each(Zoom.all)), each(Side.all))
  planned: List<Jumper> = if each(false, true) {
    plan.make(project.circuit, board).jumpers
  } else {
    []
  }

  scene = Scene { ..project.scene(), proposed_jumpers: planned }
  lines = glyphs(render.to_frame(draw(scene, window, side)))
  for join in checked.joins {
    points = join.path.map(at => window.point_from(side, at))
    expect any i in 1..points.size {
      stroke(points[i - 1], points[i]).any(((at, _)) => {
        (x, y) = render.position(at)
        lines[y][x].style == render.style(:fault)
      })
    }
  }
}

test "a planned jumper's line is whole, but for what it mustn't hide, and there's no other" (
  seed: u64,
) {
  project = unwired_project(seed, 14, 8)
  found = plan.make(project.circuit, project.board)
  window = whole(project.board, each(Zoom.all))
  scene = Scene { ..project.scene(), proposed_cuts: found.cuts }
  without = draw(scene, window, :top)
  top = draw(Scene { ..scene, proposed_jumpers: found.jumpers }, window, :top)
  ends = found.jumpers.map(jumper => (window.point(jumper.from), window.point(jumper.to)))
  cells = Set.of(ends.flat_map(((from, to)) => stroke(from, to).map(cell => cell.0) + [from, to]))
  var breaks = 0
  for y, row in top.rows {
    for x, cell in row {
      below = without.rows[y][x]
      if not cells.has(Point { x, y }) or below.mark is :leg | :loose_leg | :end | :cut | :query {
        expect cell == below
      } else if cell.ink is not :suggested {
        expect cell.ink is :fault
        breaks += 1
      }
    }
  }

  expect breaks <= project.report.joins.size
}

// Returns the holes that show this symbol. A scrolled picture's edge may have some that aren't in
// its window.
fn holes_showing(symbol: Char, scene: Scene, window: Window, side: Side) -> List<Hole> {
  image = draw(scene, window, side)
  lines = glyphs(render.to_frame(image))
  var found = List<Hole>()
  for row in 0..scene.board.rows {
    for column in 0..scene.board.columns {
      point = window.point_from(side, Hole { column, row })
      (x, y) = render.position(point)
      if image.get(point) is not none and lines[y][x].symbol == symbol {
        found.push(Hole { column, row })
      }
    }
  }

  found
}

test "an X on a hole is always a cut, whatever the names and the view" (seed: u64) {
  var rng = random.new(seed)
  project = random_project(seed, 14, 8).renamed(() => {
    List.filled_by(rng.between(1, 6), _ => ["X", "X", "T", "R"][rng.below(4)]).join("")
  })

  (board, scene) = (project.board, project.scene())
  (zoom, side) = (each(Zoom.all), each(Side.all))
  center = Hole { column: rng.below(14), row: rng.below(8) }
  for window in [whole(board, zoom), around(board, center, zoom, 28, 7)] {
    expect holes_showing('X', scene, window, side).all(at => board.cuts.has(at))
  }
}

test "a name with an X is drawn as any other is, unless that puts the X on a hole" {
  (before, after, column, zoom) = (each(0..5), each(0..5), each(1..=4), each(Zoom.all))
  [with_x, with_z] = ["X", "Z"].map(letter => {
    name = "{"x".repeat(before)}{letter}{"x".repeat(after)}"
    example("board 4 2 / header1 {name} / legs {name} {name}", "{name} B{column}")
  }) else panic("not two projects")

  window = whole(with_x.board, zoom)
  labels = draw(with_x.scene(), window, :top).labels
    .map(label => Label { ..label, text: label.text.replace("X", "Z") })
  expect (labels == draw(with_z.scene(), window, :top).labels)
    == Side.all.all(side => holes_showing('Z', with_z.scene(), window, side).is_empty())
}
