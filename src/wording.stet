// Describes legs and problems in words, for the screen and the printed sheet.
import ./circuit { Circuit, Pin }
import ./hole { Hole }
import ./joins { Join }
import ./plan { Outcome }
import ./report { Gap }

pub fn pin(circuit: Circuit, of: Pin) -> Text {
  "{circuit.pin_name(of)} ({circuit.net_name(of.net)})"
}

pub fn gap(circuit: Circuit, missing: Gap) -> Text {
  (from, to) = (missing.from, missing.to)
  "{circuit.net_name(from.pin.net)} is missing from {circuit.pin_name(from.pin)} at {from.at} to {circuit.pin_name(to.pin)} at {to.at}"
}

pub fn join(circuit: Circuit, found: Join) -> Text {
  "{pin(circuit, found.from.pin)} is joined to {pin(circuit, found.to.pin)} by {route(found.path)}"
}

// Says what a plan would do.
pub fn outcome(of: Outcome) -> Text {
  claim (result == "finish the board") == (of is :finished)

  match of {
    :finished => "finish the board"
    :problems(count) => "leave {count.with_noun("problem", "problems")}"
  }
}

// Names each stretch of copper on a path. Any other step is a jumper.
fn route(path: [Hole]) -> Text {
  var stretches = List<Text>(), start = path[0]
  for i, at in path {
    if path.get(i + 1) is some(next) and at.is_beside(next) { continue }
    stretches.push("{start}-{at}")
    start = path.get(i + 1) else break
  }

  stretches.join(", jumper, ")
}
