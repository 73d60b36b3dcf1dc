// The parts and the connections that they need, as read from a circuit file.
import ./hole { Length, max_length }
import ./lines { Line, Mistake }
import ./shape { Shape }

// `first_pin` is where its legs begin in the circuit's `pins`.
pub data Part { name: Text, shape: Shape, value: Text, leg_names: List<Text>, first_pin: Size }

// One leg of one part. Two pins have to be connected exactly when they have the same `net`.
pub data Pin { part: Size, leg: Size, net: Size }

// The nets are numbered from 0. A pin that the file leaves out has a net of its own, with no name.
pub data Circuit {
  columns: Length,
  rows: Length,
  parts: List<Part>,
  pins: List<Pin>,
  net_names: List<Text>,
}

pub fn Circuit.pin_at(self, part: Size, leg: Size) -> Pin { @pins[@parts[part].first_pin + leg] }

pub fn Circuit.pin_name(self, pin: Pin) -> Text {
  part = @parts[pin.part]
  "{part.name}.{part.leg_names[pin.leg]}"
}

pub fn Circuit.net_name(self, net: Size) -> Str {
  if net < @net_names.size { @net_names[net] } else { "unused" }
}

// What has been read so far. `nets` has the net of each (part, leg) that has been given one.
type Draft {
  size: (Length, Length)? = none,
  parts: List<Part> = [],
  part_numbers: Map<Text, Size> = Map(),
  net_numbers: Map<Text, Size> = Map(),
  nets: Map<(Size, Size), Size> = Map(),
}

pub fn parse(text: Str) -> Circuit {
  var draft = Draft {}
  for line in lines.split(text) {
    match line.words[0] {
      "board" => draft.read_board(line)
      "part" => draft.read_part(line)
      "legs" => draft.read_legs(line)
      "net" => draft.read_net(line)
      else => fail line.mistake("a line begins with board, part, legs or net")
    }
  }

  draft.finish()
}

fn Draft.read_board(edit self, line: Line) {
  if @size is not none { fail line.mistake("the board already has a size") }
  [_, columns, rows] = line.words else fail line.mistake("write: board COLUMNS STRIPS")
  @size = (read_length(line, columns), read_length(line, rows))
}

fn read_length(line: Line, word: Str) -> Length {
  if word.to_int() is some(number) and Length.of(number) is some(length) { return length }
  fail line.mistake("{word} isn't a number of holes from 1 to {max_length}")
}

fn Draft.read_part(edit self, line: Line) {
  [_, name, kind, ..] = line.words else fail line.mistake("write: part NAME SHAPE [VALUE]")
  check_name(line, name)
  if @part_numbers.has(name) { fail line.mistake("there's already a part {name}") }
  found = shape.parse(kind) else {
    known = shape.Leaded.all.map(leaded => leaded.name).join(", ")
    fail line.mistake("{kind} isn't a shape. Use {known}, dip8, widedip24, header3 or the like")
  }

  first_pin = if @parts.last() is some(last) { last.first_pin + last.leg_names.size } else { 0 }
  value = line.words[3..].join(" ")
  @part_numbers[name] = @parts.size
  @parts.push(Part { name, shape: found, value, leg_names: found.leg_names(), first_pin })
}

// Names are drawn on the board a byte to a cell, and a dot separates a part's name from its leg's.
fn check_name(line: Line, name: Str) {
  if not name.is_ascii() or name.has('.') {
    fail line.mistake("the name {name} has to be ASCII, with no dot")
  }
}

fn Draft.part_number(self, line: Line, name: Str) -> Size {
  @part_numbers.get(name) else fail line.mistake("there's no part {name} above this line")
}

fn Draft.read_legs(edit self, line: Line) {
  [_, name, ..] = line.words else fail line.mistake("write: legs PART NAME...")
  number = @part_number(line, name)
  names = line.words[2..]
  count = @parts[number].leg_names.size
  if names.size != count or Set.of(names).size != count {
    fail line.mistake("{name} needs {count} different names for its legs")
  }

  if any leg in 0..count { @nets.has((number, leg)) } {
    fail line.mistake("name the legs of {name} before a net uses them")
  }

  for leg_name in names { check_name(line, leg_name) }
  @parts[number].leg_names = copy names
}

fn Draft.read_net(edit self, line: Line) {
  if line.words.size < 3 or line.words[1].has('.') {
    fail line.mistake("write: net NAME PART.LEG...")
  }

  next = @net_numbers.size
  net: Size = @net_numbers.get_or_insert(line.words[1], next)
  for word in line.words[2..] {
    (name, some(leg_name)) = word.cut('.') else fail line.mistake("write {word} as PART.LEG")
    number = @part_number(line, name)
    names = @parts[number].leg_names
    leg = names.find_where(each_name => each_name == leg_name)
      else fail line.mistake("{name} has no leg {leg_name}. Its legs are {names.join(" ")}")

    if @nets.has((number, leg)) { fail line.mistake("{word} is already in a net") }
    @nets[(number, leg)] = net
  }
}

fn Draft.finish(self) -> Circuit {
  (columns, rows) = @size
    else fail Mistake { line: none, message: "it needs a line: board COLUMNS STRIPS" }
  if @parts.is_empty() { fail Mistake { line: none, message: "it has no parts" } }

  var pins = List<Pin>()
  for number, part in @parts {
    for leg in 0..part.leg_names.size {
      own_net = @net_numbers.size + pins.size
      pins.push(Pin { part: number, leg, net: @nets.get((number, leg)) else own_net })
    }
  }

  Circuit { columns, rows, parts: @parts, pins, net_names: @net_numbers.keys() }
}
