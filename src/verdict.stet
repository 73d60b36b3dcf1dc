// Decides whether a board is finished.
import ./board { Board, Leg }
import ./circuit { Circuit, Pin }
import ./copper { connected }
import ./hole { Hole }
import ./shape { leg_count }

// Every leg is on the board, and any two are connected exactly when the circuit says they should
// be.
pub spec fn matches(circuit: Circuit, board: Board) -> Bool {
  every a in circuit.pins {
    every b in circuit.pins {
      hole_of(board, a) is some(from)
        and hole_of(board, b) is some(to)
        and connected(board, from, to) == (a.net == b.net)
    }
  }
}

// On a board that matches, every leg of every part is in a hole, and is among the pins compared.
pub proof fn no_leg_is_overlooked(circuit: Circuit, board: Board, number: Size, leg: Size) {
  require matches(circuit, board)
  require number < circuit.parts.size and leg < leg_count(circuit.parts[number].shape)
  claim board.pieces.get(:part(number)) is some(holes) and leg < holes.size
  claim any pin in circuit.pins { pin.part == number and pin.leg == leg }

  // This is the leg's pin.
  prove circuit.pins.has(circuit.pins[circuit.parts[number].first_pin + leg])
}

pub fn hole_of(board: Board, pin: Pin) -> Hole? {
  claim every at: Hole {
    (result == at) == (board.occupants.get(at) == Leg { piece: :part(pin.part), index: pin.leg })
  }

  (try board.pieces.get(:part(pin.part))).get(pin.leg)
}

// A pin that's on the board.
pub data Spot { pin: Pin, at: Hole }

pub spec fn are_apart(spots: [Spot]) -> Bool {
  every a in spots {
    every b in spots { a == b or a.at != b.at }
  }
}

pub fn spots(circuit: Circuit, board: Board) -> List<Spot> {
  claim are_apart(result)
  claim every spot in result {
    circuit.pins.has(spot.pin) and hole_of(board, spot.pin) == spot.at
  }

  claim every pin in circuit.pins {
    if hole_of(board, pin) is some(at) { result.has(Spot { pin, at }) }
  }

  circuit.pins.filter_map(pin => Spot { pin, at: try hole_of(board, pin) })
}

// Returns the numbers of the parts that aren't on the board, in the circuit's order.
pub fn unplaced_parts(circuit: Circuit, board: Board) -> List<Size> {
  all: List<Size> = List.filled_by(circuit.parts.size, number => number)
  all.filter(number => not board.pieces.has(:part(number)))
}

pub fn is_finished(circuit: Circuit, board: Board) -> Bool {
  claim result == matches(circuit, board)

  var holes = List<Hole>()
  for i, pin in circuit.pins {
    invariant holes.size == i and every j in 0..i { hole_of(board, circuit.pins[j]) == holes[j] }

    holes.push(hole_of(board, pin) else return false)
  }

  groups = copper.groups(board, holes)
  found = holes.map(at => groups[at])
  required = circuit.pins.map(pin => pin.net)
  prove every i in 0..holes.size {
    every j in 0..holes.size {
      (found[i] == found[j]) == connected(board, holes[i], holes[j])
    }
  }

  is_same_partition(found, required)
}

// Returns whether two ways of labeling the same items put them in the same groups.
fn is_same_partition(groups: [Hole], nets: [Size]) -> Bool {
  proved require groups.size == nets.size
  claim result == every i in 0..nets.size {
    every j in 0..nets.size { (groups[i] == groups[j]) == (nets[i] == nets[j]) }
  }

  // Each item has to have the same first relative by its group as by its net.
  var first_in_group = Map<Hole, Size>(), first_in_net = Map<Size, Size>()
  for i in 0..nets.size {
    invariant every group, j in first_in_group { j < i and groups[j] == group }
    invariant every net, j in first_in_net { j < i and nets[j] == net }
    invariant every j in 0..i {
      first_in_group.has(groups[j]) and first_in_group.get(groups[j]) == first_in_net.get(nets[j])
    }

    if first_in_group.get_or_insert(groups[i], i) != first_in_net.get_or_insert(nets[i], i) {
      return false
    }
  }

  true
}
