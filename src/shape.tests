// The expected holes come from the real parts, at ten holes to the inch.
import ./helpers { holes }

fn named(word: Str) -> Shape { parse(word) else panic("not a shape") }

test "each shape has its legs where the real part does" {
  (word, legs, places) = each(
    ("resistor", "1 2", "A1 E1"),
    ("inductor", "1 2", "A1 E1"),
    ("diode", "A K", "A1 D1"),
    ("capacitor", "1 2", "A1 C1"),
    ("electrolytic", "+ -", "A1 B1"),
    ("led", "A K", "A1 B1"),
    ("transistor", "1 2 3", "A1 B1 C1"),
    ("header1", "1", "A1"),
    ("header4", "1 2 3 4", "A1 B1 C1 D1"),
    ("dip8", "1 2 3 4 5 6 7 8", "A1 B1 C1 D1 D4 C4 B4 A4"),
    ("widedip6", "1 2 3 4 5 6", "A1 B1 C1 C7 B7 A7"),
  )
  expect named(word).footprint() == holes(places)
  expect named(word).leg_names().join(" ") == legs
}

test "a 40-pin chip is 1.9 inches long and 0.6 wide" {
  legs = named("widedip40").footprint()
  expect legs.size == 40 and [legs[0], legs[19], legs[20], legs[39]] == holes("A1 T1 T7 A7")
}

test "a chip fits any way round, but not flipped, squeezed or spread" {
  chip = named("widedip4")
  expect chip.allows(holes(each("A1 B1 B7 A7", "A2 A1 G1 G2", "B7 A7 A1 B1", "G1 G2 A2 A1")))
  for wrong in ["A7 B7 B1 A1", "A1 B1 B6 A6", "A1 B1 B8 A8", "A1 B1 B4 A4", "A1 B1 B7"] {
    expect not chip.allows(holes(wrong))
  }
}

test "a header's pins can't be stretched, but a transistor's can" {
  expect not named("header3").allows(holes(each("A1 B1 D1", "A1 B2 C3", "A1 C1 B1")))
  expect named("transistor").allows(holes("A1 C5 B2"))
  expect not named("transistor").allows(holes(each("A1 B1", "A1 B1 C1 D1")))
}
