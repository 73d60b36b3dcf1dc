import ./helpers { at, holes }

fn sample() -> Board {
  var board = Board.new(5, 4)
  board.place(:part(0), holes("A1 C1"))
  board.cut(at("B2"))
  board
}

test "a leg can't go in a full hole, on a cut or off the board" {
  var board = sample()
  expect board.place(:part(1), holes("A2 C1")) fails :taken(_)
  expect board.place(:part(1), holes("A2 A2")) fails :taken(_)
  expect board.place(board.new_jumper(), holes("A1 D4")) fails :taken(_)
  expect board.place(:part(0), holes("A2 B2")) fails :cut(_)
  expect board.place(:part(0), holes(each("A2 E2", "A2 A6"))) fails :off_board(_)
  expect board == sample()
}

test "a strip can't be cut under a leg" {
  var board = sample()
  expect board.cut(at("C1")) fails :taken(_)
  expect board.cut(at("E1")) fails :off_board(_)
}

test "a part can move into its own holes, and frees those that it leaves" {
  var board = sample()
  board.place(:part(0), holes("C1 D1"))
  board.place(:part(1), holes("A1 B1"))
  expect board.occupants.get(at("C1")) == Leg { piece: :part(0), index: 0 }
}

test "mending a cut leaves the others, and the pieces" {
  var board = sample()
  for other in holes("B4 D2") { board.cut(other) }
  before = copy board
  board.cut(at("B3"))
  board.mend(at("B3"))
  board.mend(at(each("A1", "A2", "E9")))
  expect board == before
}

test "a mended cut and a removed part leave their holes free" {
  var board = sample()
  board.mend(at("B2"))
  board.remove(:part(0))
  expect board == Board.new(5, 4)
}
