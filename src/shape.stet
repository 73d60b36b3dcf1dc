// The kinds of part, and where their legs are.
import ./hole { Hole, Length }

// A part whose legs can be stretched to any holes. `span` is how far apart they are at first.
pub table Leaded | span: Int | leg_names: Str {
  resistor       | 4         | "1 2"
  inductor       | 4         | "1 2"
  diode          | 3         | "A K"
  capacitor      | 2         | "1 2"
  electrolytic   | 1         | "+ -"
  led            | 1         | "A K"
  transistor     | 1         | "1 2 3"
}

pub type Shape = leaded(Leaded) | dip(per_side: Length, width: Length) | header(pins: Length)

// The rows of a chip are 0.3 inches apart, or 0.6 for a wide one.
const narrow_dip = 3
const wide_dip = 6

// Reads a name such as resistor, dip8, widedip40 or header3.
pub fn parse(word: Str) -> Shape? {
  if Leaded.from_name(word) is some(kind) { return :leaded(kind) }
  if word.strip_prefix("header") is some(pins) {
    return :header(try Length.of(try pins.parse_digits(10)))
  }

  width = if word.starts_with("wide") { wide_dip } else { narrow_dip }
  digits = try word.trim_prefix("wide").strip_prefix("dip")
  pins = try digits.parse_digits(10)
  if pins % 2 != 0 { return none }
  :dip(try Length.of(pins / 2), width)
}

pub fn Shape.name(self) -> Text {
  match self {
    :leaded(kind) => kind.name
    :dip(per_side, width) => "{if width == wide_dip { "wide" } else { "" }}dip{2 * per_side}"
    :header(pins) => "header{pins}"
  }
}

pub spec fn leg_count(shape: Shape) -> Int {
  match shape {
    :leaded(kind) => if kind is :transistor { 3 } else { 2 }
    :dip(per_side, _) => 2 * per_side
    :header(pins) => pins
  }
}

// Each leg's position relative to the first. Parts start out across the strips, and a chip's pins
// are numbered counterclockwise.
pub fn Shape.footprint(self) -> List<Hole> {
  claim result.size == leg_count(self)

  match self {
    :leaded(kind) =>
      List.filled_by(kind.leg_names.words().count(), i => Hole { column: 0, row: i * kind.span })
    :dip(per_side, width) => List.filled_by(per_side, i => Hole { column: 0, row: i })
      + List.filled_by(per_side, i => Hole { column: width, row: per_side - 1 - i })
    :header(pins) => List.filled_by(pins, i => Hole { column: 0, row: i })
  }
}

// A chip or a header can't be stretched.
pub fn Shape.can_stretch(self) -> Bool { self is :leaded(_) }

// Returns whether a part of this shape can have its legs in these holes. One that's rigid can be
// turned, but not flipped over.
pub fn Shape.allows(self, holes: [Hole]) -> Bool {
  var offsets = @footprint()
  if holes.size != offsets.size { return false }
  if @can_stretch() { return true }
  for _ in 0..4 {
    if offsets.map(offset => holes[0].plus(offset)) == holes { return true }
    for edit offset in offsets { offset = offset.turned() }
  }

  false
}

pub fn Shape.leg_names(self) -> List<Text> {
  claim result.size == leg_count(self)

  if self is :leaded(kind) { return kind.leg_names.words().map(name => Text(name)) }
  List.filled_by(@footprint().size, i => "{i + 1}")
}

test "a shape reads back from its name" {
  name = each("resistor", "led", "dip8", "widedip40", "header1")
  expect parse(name).map(shape => shape.name()) == name
}

test "a chip needs an even number of pins" {
  expect parse(each("dip7", "dip0", "dip", "header0", "wideheader2", "dip99999999999999999999"))
    is none
}

test "a chip's pins go down the left side and up the right" {
  expect Shape.dip(2, 3).footprint().map(hole => (hole.column, hole.row))
    == [(0, 0), (0, 1), (3, 1), (3, 0)]
}
