// What the program offers to add to the board. Nothing changes until it's accepted.
import ./board { Board }
import ./circuit { Circuit }
import ./hole { Hole }
import ./plan { Plan }
import ./suggest
import ./survey { Jumper }

// `s` gives a suggestion, which has only cuts, and `c` gives a plan.
pub type Proposal = suggestion(List<Hole>) | plan(Frozen<Plan>)

// It was worked out from this board, and would change it.
pub spec fn is_for(proposal: Proposal, circuit: Circuit, board: Board) -> Bool {
  match proposal {
    :suggestion(cuts) => not cuts.is_empty() and cuts == suggest.cuts(circuit, board)
    :plan(found) => found.wired != board and plan.is_sound(circuit, board, found.value)
  }
}

// Returns none if there's no cut to suggest.
pub fn suggestion(circuit: Circuit, board: Board) -> Proposal? {
  cuts = suggest.cuts(circuit, board)
  if cuts.is_empty() { none } else { :suggestion(cuts) }
}

pub fn Proposal.cuts(self) -> [Hole] {
  match self {
    :suggestion(cuts) => cuts
    :plan(found) => found.cuts
  }
}

pub fn Proposal.jumpers(self) -> [Jumper] {
  match self {
    :suggestion(_) => []
    :plan(found) => found.jumpers
  }
}

// Returns the board with all that's proposed for it.
pub fn Proposal.applied_to(self, board: Board) -> Board {
  proved require if self is :suggestion(cuts) {
    every at in cuts { board.contains(at) and not board.occupants.has(at) }
  }

  match self {
    :suggestion(cuts) => board.with_cuts(cuts)
    :plan(found) => found.wired
  }
}
