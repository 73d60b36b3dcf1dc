// The printed sheet: both sides of the board, and a list to build it from.
import ./board { Board }
import ./circuit { Circuit }
import ./drawing { Scene, Side, Zoom }
import ./layout
import ./render
import ./report { Report }
import ./verdict { matches, unplaced_parts }
import ./wording

const cuts_per_line = 10

pub fn to_text(circuit: Circuit, board: Board, zoom: Zoom) -> Text {
  claim result.starts_with(if matches(circuit, board) { "Finished." } else { "NOT FINISHED." })

  checked = report.check(circuit, board)
  heading = if checked.is_finished { "Finished" } else { "NOT FINISHED" }
  size = "{board.rows.with_noun("strip", "strips")} of {board.columns.with_noun("hole", "holes")}"
  var text = "{heading}. The board has {size}.\n"
  text += section("Problems", problems(circuit, board, checked))
  scene = Scene { circuit, board, report: checked }
  for side in Side.all {
    frame = render.to_frame(drawing.draw(scene, drawing.whole(board, zoom), side))
    text += section(side.title, frame.text().lines().map(line => Text(line.trim_end())))
  }

  text += "\nThe soldering side is the board turned over from left to right.\n"
  text += "X is a cut, ● a part's leg and ◆ a jumper's end.\n"
  if not checked.gaps.is_empty() { text += "◎ is a leg at one end of a missing connection.\n" }
  text += section(
    "Cuts",
    board.sorted_cuts().chunks(cuts_per_line).map(holes => "  {layout.names(holes)}"),
  )
  text += section("Jumpers", board.jumpers().map(ends => "  {ends[0]} to {ends[1]}"))
  text + section("Parts", parts(circuit, board))
}

// A section with no lines is left out.
fn section(title: Str, lines: [Text]) -> Text {
  if lines.is_empty() { "" } else { "\n{title}\n{lines.join("\n")}\n" }
}

fn problems(circuit: Circuit, board: Board, checked: Report) -> List<Text> {
  var lines =
    unplaced_parts(circuit, board).map(number => "  {circuit.parts[number].name} isn't placed")
  for join in checked.joins { lines.push("  {wording.join(circuit, join)}") }
  for gap in checked.gaps { lines.push("  {wording.gap(circuit, gap)}") }
  lines
}

fn parts(circuit: Circuit, board: Board) -> List<Text> {
  var lines = List<Text>()
  for number, part in circuit.parts {
    holes = board.pieces.get(:part(number)) else continue
    legs = List.filled_by(holes.size, leg => "{part.leg_names[leg]} at {holes[leg]}")
    title = "{part.name} {part.shape.name()} {part.value}"
    lines.push("  {title.trim_end()}: {legs.join(", ")}")
  }

  lines
}
