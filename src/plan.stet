// Plans cuts and jumpers together. The searches only propose them. This module makes them on a copy
// of the board, and checks that.
import ./board { Board }
import ./circuit { Circuit }
import ./copper
import ./hole { Hole }
import ./links
import ./report
import ./slide
import ./survey { Jumper }
import ./verdict { spots }

// The problems are accidental joins, missing connections and unplaced parts.
pub type Outcome = finished | problems(Size)

// `wired` is the board with these cuts and jumpers, and `outcome` is what the check says of it.
pub data Plan { cuts: List<Hole>, jumpers: List<Jumper>, wired: Board, outcome: Outcome }

pub fn make(circuit: Circuit, board: Board) -> Plan {
  cuts = slide.cuts(circuit, board)
  parted = board.with_cuts(cuts)
  jumpers = links.jumpers(circuit, parted)
  wired = with_jumpers(parted, jumpers)
  if not keeps_nets_apart(circuit, board, wired) { panic("the plan would join two nets") }
  Plan { cuts, jumpers, wired, outcome: outcome_of(circuit, wired) }
}

// Returns none if the plan is empty.
pub fn Plan.first_hole(self) -> Hole? {
  (@cuts + @jumpers.map(jumper => jumper.from)).min_by(at => at.reading_order())
}

fn with_jumpers(board: Board, jumpers: [Jumper]) -> Board {
  var next = copy board
  for jumper in jumpers {
    next.place(next.new_jumper(), [jumper.from, jumper.to]) catch _ {
      panic("a planned jumper's ends are in open holes")
    }
  }

  next
}

// Returns whether any legs of two nets that are connected afterward were connected before.
fn keeps_nets_apart(circuit: Circuit, before: Board, after: Board) -> Bool {
  legs = spots(circuit, before)
  holes = legs.map(leg => leg.at)
  (earlier, later) = (copper.groups(before, holes), copper.groups(after, holes))
  groups = holes.map(at => later[at])
  shorted = mixed(groups, legs.map(leg => leg.pin.net))
  merged = mixed(groups, holes.map(at => earlier[at]))
  not shorted.any(group => merged.has(group))
}

// Returns the groups whose members don't all have the same label.
fn mixed<T: Equal + Copy + Owned>(groups: [Hole], labels: [T]) -> Set<Hole> {
  var first = Map<Hole, T>(), found = Set<Hole>()
  for i, group in groups {
    if first.get_or_insert(group, labels[i]) != labels[i] { found.add(group) }
  }

  found
}

fn outcome_of(circuit: Circuit, board: Board) -> Outcome {
  checked = report.check(circuit, board)
  if checked.is_finished { return :finished }
  unplaced = circuit.parts.size - board.pieces.count((piece, _) => piece is :part(_))
  :problems(checked.joins.size + checked.gaps.size + unplaced)
}
