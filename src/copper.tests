import ./helpers { at, holes }

fn sample() -> Board {
  var board = Board.new(4, 3)
  board.cut(at("A3"))
  board.place(:part(0), holes("A1 B1"))
  board.place(:jumper(0), holes("A4 C2"))
  board
}

test "a cut ends a strip, and a part doesn't join two" {
  expect connected_holes(sample(), at("A1")) == Set.of(holes("A1 A2"))
  expect connected_holes(sample(), at("A3")) == Set.of(holes("A3"))
}

test "a jumper joins the strips at its ends, and not those that it crosses" {
  expect connected_holes(sample(), at(each("A4", "C1"))) == Set.of(holes("A4 C1 C2 C3 C4"))
}

test "connected holes are in one group" {
  found = groups(sample(), holes("A1 A4 C3"))
  expect found.size == 7
    and found[at("A4")] == found[at("C3")]
    and found[at("A1")] != found[at("A4")]
}
