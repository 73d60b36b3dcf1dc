// The parts and the connections that they need, as read from a circuit file.
import ./hole { Length, max_length }
import ./lines { Line, Mistake }
import ./shape { Shape, leg_count }

// `first_pin` is where its legs begin in the circuit's `pins`.
pub data Part { name: Text, shape: Shape, value: Text, leg_names: List<Text>, first_pin: Size }

// One leg of one part. Two pins have to be connected exactly when they have the same `net`.
pub data Pin { part: Size, leg: Size, net: Size }

// The nets are numbered from 0. A pin that the file leaves out has a net of its own, with no name.
pub type Circuit {
  pub readonly columns: Length,
  pub readonly rows: Length,
  pub readonly parts: List<Part>,
  pub readonly pins: List<Pin>,
  pub readonly net_names: List<Text>,
}
  // Every leg of every part is a pin.
  claim every number, part in @parts {
    every leg in 0..leg_count(part.shape) {
      @pins.get(part.first_pin + leg) is some(pin) and pin.part == number and pin.leg == leg
    }
  }
  // There are no others, and no leg is there twice.
  claim every i, pin in @pins {
    @parts.get(pin.part) is some(part)
      and pin.leg < leg_count(part.shape)
      and i == part.first_pin + pin.leg
  }
  // Only a net that the file names can have two legs.
  claim every i, a in @pins {
    every b in @pins[..i] { a.net != b.net or a.net < @net_names.size }
  }

pub fn Circuit.pin_at(self, part: Size, leg: Size) -> Pin { @pins[@parts[part].first_pin + leg] }

pub fn Circuit.pin_name(self, pin: Pin) -> Text {
  part = @parts[pin.part]
  "{part.name}.{part.leg_names[pin.leg]}"
}

pub fn Circuit.net_name(self, net: Size) -> Str {
  if net < @net_names.size { @net_names[net] } else { "unused" }
}

// What has been read so far. `nets` has the net of each (part, leg) that has been given one.
type Draft {
  size: (Length, Length)? = none,
  parts: List<Part> = [],
  part_numbers: Map<Text, Size> = Map(),
  net_numbers: Map<Text, Size> = Map(),
  nets: Map<(Size, Size), Size> = Map(),
}
  claim every number, part in @parts {
    part.leg_names.size == leg_count(part.shape) and part.first_pin == legs_before(@parts, number)
  }
  claim every _, net in @net_numbers { net < @net_numbers.size }
  claim every _, net in @nets { net < @net_numbers.size }

spec fn legs_before(parts: [Part], number: Int) -> Int {
  if 0 < number <= parts.size {
    parts[number - 1].first_pin + leg_count(parts[number - 1].shape)
  } else {
    0
  }
}

pub fn parse(text: Str) -> Circuit {
  // A stray character is reported before any other mistake, even one on an earlier line.
  all_lines = lines.split(text)
  for line in all_lines { check_characters(line) }

  var draft = Draft {}
  for line in all_lines {
    if line.words.is_empty() { continue }
    match line.words[0] {
      "board" => draft.read_board(line)
      "part" => draft.read_part(line)
      "legs" => draft.read_legs(line)
      "net" => draft.read_net(line)
      else => fail line.mistake("a line begins with board, part, legs or net")
    }
  }

  draft.finish()
}

type NameFault = not_ascii(Char) | has_dot

// Judges the name of a part, a leg or a net. Names are drawn a byte to a cell, and two that only
// look the same would be two nets. A dot separates a part's name from its leg's.
fn fault_in_name(name: Str) -> NameFault? {
  if name.chars.first_where(char => char > '\x7f') is some(char) { return :not_ascii(char) }
  if name.has('.') { :has_dot } else { none }
}

fn check_name(line: Line, name: Str) {
  if fault_in_name(name) is not none {
    fail line.mistake("the name {name} has to be ASCII, with no dot")
  }
}

// Refuses the characters that may be invisible. One in a net's name is given by its code.
fn check_characters(line: Line) {
  if line.words is ["net", name, ..] and fault_in_name(name) is some(:not_ascii(char)) {
    code = Int(char).hex(4).upper_ascii()
    fail line.mistake("a net's name has to be visible ASCII, but this one has U+{code}")
  }

  line.check_printable()
}

fn Draft.read_board(edit self, line: Line) {
  if @size is not none { fail line.mistake("the board already has a size") }
  [_, columns, rows] = line.words else fail line.mistake("write: board COLUMNS STRIPS")
  @size = (read_length(line, columns), read_length(line, rows))
}

fn read_length(line: Line, word: Str) -> Length {
  if word.to_int() is some(number) and Length.of(number) is some(length) { return length }
  fail line.mistake("{word} isn't a number of holes from 1 to {max_length}")
}

fn Draft.read_part(edit self, line: Line) {
  [_, name, kind, ..] = line.words else fail line.mistake("write: part NAME SHAPE [VALUE]")
  check_name(line, name)
  if @part_numbers.has(name) { fail line.mistake("there's already a part {name}") }
  found = shape.parse(kind) else {
    known = shape.Leaded.all.map(leaded => leaded.name).join(", ")
    fail line.mistake("{kind} isn't a shape. Use {known}, dip8, widedip24, header3 or the like")
  }

  first_pin = if @parts.last() is some(last) { last.first_pin + last.leg_names.size } else { 0 }
  value = line.words[3..].join(" ")
  @part_numbers[name] = @parts.size
  @parts.push(Part { name, shape: found, value, leg_names: found.leg_names(), first_pin })
}

fn Draft.part_number(self, line: Line, name: Str) -> Size {
  @part_numbers.get(name) else fail line.mistake("there's no part {name} above this line")
}

fn Draft.read_legs(edit self, line: Line) {
  [_, name, ..] = line.words else fail line.mistake("write: legs PART NAME...")
  number = @part_number(line, name)
  names = line.words[2..]
  count = @parts[number].leg_names.size
  if names.size != count or Set.of(names).size != count {
    fail line.mistake("{name} needs {count} different names for its legs")
  }

  if any leg in 0..count { @nets.has((number, leg)) } {
    fail line.mistake("name the legs of {name} before a net uses them")
  }

  for leg_name in names { check_name(line, leg_name) }
  @parts[number].leg_names = copy names
}

// The leg that a word such as R1.2 names has been given this net.
spec fn Draft.has_in_net(self, word: Str, net: Size) -> Bool {
  word.cut('.') is (name, some(leg_name))
    and @part_numbers.get(name) is some(number)
    and @parts.get(number) is some(part)
    and any leg, each_name in part.leg_names {
      each_name == leg_name and @nets.get((number, leg)) == net
    }
}

fn Draft.read_net(edit self, line: Line) {
  // The net gets every leg that the line names, and no net loses one.
  claim if succeeds {
    @net_numbers.get(line.words[1]) is some(named)
      and every word in line.words[2..] { @has_in_net(word, named) }
  }

  claim every leg, had in old @nets { @nets.get(leg) == had }
  claim every name, had in old @net_numbers { @net_numbers.get(name) == had }

  if line.words.size < 3 or fault_in_name(line.words[1]) is not none {
    fail line.mistake("write: net NAME PART.LEG..., with no dot in the name")
  }

  next = @net_numbers.size
  net: Size = @net_numbers.get_or_insert(line.words[1], next)
  for word in line.words[2..] {
    (name, some(leg_name)) = word.cut('.') else fail line.mistake("write {word} as PART.LEG")
    number = @part_number(line, name)
    names = @parts[number].leg_names
    leg = names.find_where(each_name => each_name == leg_name)
      else fail line.mistake("{name} has no leg {leg_name}. Its legs are {names.join(" ")}")

    if @nets.has((number, leg)) { fail line.mistake("{word} is already in a net") }
    @nets[(number, leg)] = net
  }
}

fn Draft.finish(self) -> Circuit {
  claim if succeeds {
    result.parts == @parts and every pin in result.pins {
      if @nets.get((pin.part, pin.leg)) is some(net) {
        pin.net == net
      } else {
        pin.net >= result.net_names.size
      }
    }
  }

  (columns, rows) = @size
    else fail Mistake { line: none, message: "it needs a line: board COLUMNS STRIPS" }
  if @parts.is_empty() { fail Mistake { line: none, message: "it has no parts" } }

  var pins = List<Pin>()
  for number, part in @parts {
    invariant pins.size == legs_before(@parts, number)
    invariant @has_pins_of(number, pins) and @are_right(pins)

    for leg in 0..part.leg_names.size {
      invariant every done in 0..leg {
        pins[part.first_pin + done].part == number and pins[part.first_pin + done].leg == done
      }

      invariant @has_pins_of(number, pins) and @are_right(pins)

      own_net = @net_numbers.size + pins.size
      pins.push(Pin { part: number, leg, net: @nets.get((number, leg)) else own_net })
    }
  }

  Circuit { columns, rows, parts: @parts, pins, net_names: @net_numbers.keys() }
}

// Each leg of the first `count` parts is in its place among these pins.
spec fn Draft.has_pins_of(self, count: Int, pins: [Pin]) -> Bool {
  every number, part in @parts {
    number >= count or every leg in 0..leg_count(part.shape) {
      pins.get(part.first_pin + leg) is some(pin) and pin.part == number and pin.leg == leg
    }
  }
}

// Each of these pins is a leg, in its place, with the net that the file gave it or one of its own.
spec fn Draft.are_right(self, pins: [Pin]) -> Bool {
  every i, pin in pins {
    @parts.get(pin.part) is some(part)
      and pin.leg < leg_count(part.shape)
      and i == part.first_pin + pin.leg
      and if @nets.get((pin.part, pin.leg)) is some(net) {
        pin.net == net
      } else {
        pin.net == @net_numbers.size + i
      }
  }
}
