// Reads the board off the screen, as a person would.
import extra/term_ui as ui
import extra/tui { Frame, Style }
import ./drawing { Zoom }
import ./editor { Editor }
import ./hole { Hole }
import ./view

pub fn frame_of(edit editor: Editor, typed: Str, size: (Int, Int) = (80, 24)) -> Frame {
  var session = ui.Session.new(size)
  session.send_keys(typed, uses_alt: false)
  session.render((edit provider) => with ui.View = edit provider { _ = view.show(edit editor) })
}

pub data Glyph { symbol: Char, style: Style }

pub fn glyphs(frame: Frame) -> List<List<Glyph>> {
  frame.runs().map(runs => runs.flat_map(run => run.text.chars.map(symbol => Glyph {
    symbol,
    style: run.style,
  })))
}

// What's inside the border of the board's panel, and where the cursor is in that.
pub data Pane { lines: List<List<Glyph>>, cursor: (Int, Int) }

pub fn board_pane(frame: Frame) -> Pane {
  lines = glyphs(frame)
  right = lines[0].find_where(glyph => glyph.symbol is '┐' | '╮') else panic("no border")
  bottom = lines.find_where(line => line[0].symbol is '└' | '╰') else panic("no border")
  (x, y) = frame.cursor else panic("the cursor is hidden")
  Pane { lines: lines[1..bottom].map(line => copy line[1..right]), cursor: (x - 1, y - 1) }
}

pub data Word { x: Int, text: Text }

// Returns each run of glyphs that are wanted, with where it begins.
pub fn words(line: [Glyph], is_wanted: fn(Glyph) -> Bool) -> List<Word> {
  var found = List<Word>()
  for x, glyph in line {
    if not is_wanted(glyph) { continue }
    if x == 0 or not is_wanted(line[x - 1]) { found.push(Word { x, text: "" }) }
    found[found.size - 1].text.push_char(glyph.symbol)
  }

  found
}

// Returns where each hole is in the pane, going only by the rulers. Every number has to be over a
// hole, and they have to agree.
pub fn Pane.holes(self, zoom: Zoom, is_flipped: Bool) -> Map<Hole, (Int, Int)> {
  numbers = words(@lines[0], glyph => glyph.symbol != ' ')
  var found = Map<Hole, (Int, Int)>()
  for y in zoom.down..@lines.size by zoom.down {
    [left, .., right] = words(@lines[y], glyph => glyph.symbol != ' ') else continue
    expect left.text == right.text

    // A strip is a space away from its names, and goes on for two cells past its outer holes.
    (first, last) = (left.x + left.text.size + 3, right.x - 4)
    for x in first..=last by zoom.across {
      var columns = Set<Int>()
      for number in numbers {
        under = first + max(number.x - first, 0).round_up(zoom.across)
        expect under <= last and under < number.x + number.text.size
        holes_away = (x - under) / zoom.across
        named = number.text.to_int() else panic("not a number")
        columns.add(if is_flipped { named - holes_away } else { named + holes_away })
      }

      expect columns.size == 1
      found[hole.parse("{left.text}{columns.keys()[0]}") else panic("not a hole")] = (x, y)
    }
  }

  found
}
