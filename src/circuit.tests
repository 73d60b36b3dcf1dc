import random { Rng }
import ./helpers { blinker, plain_text, unfold_lines }
import ./layout
import ./projects { random_circuit }

// Lists each pin with its net.
fn wiring(text: Str) -> Text {
  circuit = parse(text)
  circuit.pins.map(pin => "{circuit.pin_name(pin)}={circuit.net_name(pin.net)}").join(" ")
}

test "the blinker has its board and its parts" {
  circuit = parse(blinker)
  expect (circuit.columns, circuit.rows, circuit.parts.size, circuit.pins.size) == (16, 9, 7, 20)
  expect circuit.parts[6].value == "9V battery"
  expect circuit.pin_name(circuit.pin_at(5, 1)) == "D1.K"
}

test "legs can be renamed, and a net can take several lines" {
  expect wiring(
    "board 5 5\npart Q transistor\nlegs Q C B E\npart D led\nnet X Q.C\nnet Y Q.E\nnet X D.K"
  ) == "Q.C=X Q.B=unused Q.E=Y D.A=unused D.K=X"
}

test "a name can end in #, as an active-low signal's does" {
  expect wiring(
    "board 5 5\npart J header2\nlegs J GND CS#\npart D led\nnet SELECT J.CS# D.K  # chip select"
  ) == "J.GND=unused J.CS#=SELECT D.A=unused D.K=SELECT"
}

test "each leg that's in no net is a net of its own" {
  circuit = parse("board 5 5\npart J header4\nnet X J.2")
  expect Set.of(circuit.pins.map(pin => pin.net)).size == 4
}

test "two legs share a net exactly when the file says so" (seed: u64) {
  var rng = random.new(seed)
  (circuit, nets) = random_circuit(edit rng, 14, 8)
  expect circuit.pins.map(pin => circuit.pin_name(pin)) == nets.keys()
  written = nets.values()
  for i, a in circuit.pins {
    expect circuit.net_name(a.net) == if written[i].has('.') { "unused" } else { written[i] }
    for j, b in circuit.pins { expect (a.net == b.net) == (written[i] == written[j]) }
  }
}

test "a net has every leg that its lines name, however many lines and however long" {
  (net_count, per_line) = each((1, 1), (1, 13), (1, 2500), (3, 300), (1200, 2))
  var text = "board 9 9\npart J header1000\npart U dip1000\n", legs = List<Text>()
  text.add("legs J {List.filled_by(1000, i => "L{i}").join(" ")}\n")
  legs += List.filled_by(1000, i => "J.L{i}") + List.filled_by(1000, i => "U.{i + 1}")
  for i in 0..500 {
    text.add("part P{i} header1\n")
    legs.push("P{i}.1")
  }

  var nets = Map<Text, List<Text>>(), expected = List<Text>()
  for i, leg in legs {
    nets.get_or_insert("N{i % net_count}", []).push(leg)
    expected.push("{leg}=N{i % net_count}")
  }

  for name, members in nets {
    for some_legs in members.chunks(per_line) { text.add("net {name} {some_legs.join(" ")}\n") }
  }

  found = wiring(text).words().map(word => Text(word))
  expect found.size == expected.size
  for i, entry in found { expect entry == expected[i] }
}

// Any visible ASCII with no dot is a name, unless it begins a comment.
fn random_name(edit rng: Rng) -> Text {
  loop {
    name = List.filled_by(rng.between(1, 6), _ => "{Char(u8(rng.between('!', '~')))}").join("")
    if not name.has('.') and not name.starts_with("#") { return name }
  }
}

test "every name that's allowed is read whole, in the circuit and in the layout" (seed: u64) {
  var rng = random.new(seed)
  for _ in 0..20 {
    (part, leg, net) = (random_name(edit rng), random_name(edit rng), random_name(edit rng))
    comment = ["", " #", "\t# {random_name(edit rng)}", " #{part}.spare_leg"][rng.below(4)]
    text = [
      "board 5 5",
      "part {part} led",
      "legs {part} spare_leg {leg}",
      "part other_part header1",
      "net {net} {part}.{leg} other_part.1",
    ]
      .map(line => "{line}{comment}\n")
      .join("")
    expect wiring(text) == "{part}.spare_leg=unused {part}.{leg}={net} other_part.1={net}"

    placed = "place {part} A1 B1"
    expect plain_text(parse(text), layout.parse(parse(text), "{placed}{comment}").board)
      == "{placed}\n"
  }
}

// The character is tried all through a net's name, and before others that aren't ASCII.
fn expect_only_visible_in_net_name(char: Char) {
  // These end a word, begin a comment or name a leg.
  if char is ' ' | '\t' | '\n' | '\r' | '\x0c' | '#' | '.' { return }
  for name in ["{char}", "{char}GND", "G{char}ND", "GND{char}", "{char}é\u{200e}", "GND{char}P.1"] {
    text = "board 5 2\npart P header1\nnet {name} P.1"
    if name.chars.first_where(other => Int(other) > 0x7f) is some(first) {
      code = "U+{Int(first).hex(4).upper_ascii()}"
      expect parse(text) fails Mistake { line: 3, message } and message.contains(code)
    } else if char is '!'..='~' and not name.has('.') {
      expect parse(text).net_names == [name]
    } else {
      expect parse(text) fails Mistake { line: 3, .. }
    }
  }
}

// These have most of the spaces, the marks of direction and the letters that look like ASCII's.
test "a net's name is visible ASCII, or else it's refused" {
  (from, to) = each((0, 0x800), (0x1f00, 0x2100), (0x3000, 0x3200), (0xfe00, 0x10100))
  for code in from..to {
    expect_only_visible_in_net_name(Char.of(u32(code)) else panic("not a character"))
  }
}

test "a net's name with any one character is accepted only if it's visible ASCII" (char: Char) {
  expect_only_visible_in_net_name(char)
}

test "a mistake is reported with its line" {
  (line, message) = each(
    ("wire A", "a line begins with"),
    ("board 9 9", "already has a size"),
    ("part R1 led", "already a part R1"),
    ("part R2", "write: part"),
    ("part R2 valve", "valve isn't a shape"),
    ("part R.2 led", "no dot"),
    ("part Ω led", "ASCII"),
    ("legs R1 A", "needs 2 different names"),
    ("legs R1 A A", "needs 2 different names"),
    ("legs R1 2 1", "before a net uses them"),
    ("net X", "write: net"),
    ("net R1.1 R1.2", "write: net"),
    ("net 3.3V R1.2", "no dot in the name"),
    ("net X R1", "as PART.LEG"),
    ("net X R2.1", "no part R2"),
    ("net X R1.3", "Its legs are 1 2"),
    ("net X R1.1", "already in a net"),
  )
  expect parse("board 5 5\npart R1 resistor\nnet GND R1.1\n{line}") fails Mistake {
    line: 4,
    message: found,
  } and found.contains(message)
}

test "a stray character is reported before any other mistake, even one on an earlier line" {
  (not_ascii, control) = ("this one has U+", "it has a control character")
  (written, number, message) = each(
    ("wire A / net µ P.1", 2, not_ascii),
    ("wire A / part P\x1b led", 2, control),
    ("net 3.3V P.1 / \x0b", 2, control),
    ("net µ P.1 / net \x1b P.1", 1, not_ascii),
    ("net \x1b P.1 / net µ P.1", 1, control),
    ("net \x1b.µ", 1, not_ascii),
    ("net \u{85} P.1", 1, not_ascii),
    // A dot in a net's name, and any mistake in another name, wait for their turn.
    ("wire A / net 3.3V P.1", 1, "a line begins with"),
    ("wire A / part Ω led", 1, "a line begins with"),
  )
  expect parse(unfold_lines(written)) fails Mistake { line, message: found }
    and line == number
    and found.contains(message)
}

test "a board's size is checked" {
  size = each("0 5", "5 1001", "-1 5", "5", "a b", "99999999999999999999 5")
  expect parse("board {size}\npart R1 resistor") fails Mistake { line: 1, .. }
}

test "a circuit needs a board and a part" {
  expect parse(each("", "board 5 5", "part R1 resistor")) fails Mistake { line: none, .. }
}

test "a damaged file is read or refused" (position: u16, byte: u8) {
  var bytes = copy blinker.bytes
  bytes[Int(position) % bytes.size] = byte
  circuit = parse(bytes.utf8_lossy()) catch _ { return }
  for pin in circuit.pins { expect circuit.pin_at(pin.part, pin.leg) == pin }
}
