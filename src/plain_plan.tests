// A slow, plain model of the plan, written from the rules in NOTES.md. It tries every possibility,
// and shares no code with the planner.
import ./board { Board }
import ./circuit { Circuit }
import ./helpers { plain_groups }
import ./hole { Hole }
import ./suggest

// Returns the most links that can be made among islands with these numbers of open holes, by making
// them in every order.
pub fn most_links(open: [Int]) -> Int {
  var states = Set.of([open.sorted()]), count = 0
  loop {
    var next = Set<List<Int>>()
    for state in states {
      for j, second in state {
        for i, first in state[..j] {
          if first == 0 or second == 0 { continue }
          next.add((state[..i] + state[i + 1..j] + state[j + 1..] + [first + second - 2]).sorted())
        }
      }
    }

    if next.is_empty() { return count }
    (states, count) = (next, count + 1)
  }
}

// In reading order.
pub fn all_holes(board: Board) -> List<Hole> {
  List.filled_by(board.rows * board.columns, i => Hole {
    column: i % board.columns,
    row: i / board.columns,
  })
}

fn is_within(at: Hole, legs: [Hole]) -> Bool {
  legs.any(leg => leg.row <= at.row)
    and legs.any(leg => leg.row >= at.row)
    and legs.any(leg => leg.column <= at.column)
    and legs.any(leg => leg.column >= at.column)
}

fn is_on_line(at: Hole, legs: [Hole]) -> Bool {
  any i in 1..legs.size {
    (a, b) = (legs[i - 1].minus(at), legs[i].minus(at))
    a.row * b.column == a.column * b.row and is_within(at, legs[i - 1..i + 1])
  }
}

fn is_bare(circuit: Circuit, board: Board, at: Hole) -> Bool {
  not board.occupants.has(at) and board.pieces.all((piece, legs) => {
    :part(number) = piece else return true
    is_chip = circuit.parts[number].shape.name().contains("dip")
    not (if is_chip { is_within(at, legs) } else { is_on_line(at, legs) })
  })
}

// `nets` has the net of each group that's an island, and `spare` the holes of the spare stretches.
pub data Facts {
  groups: Map<Hole, Int>,
  nets: Map<Int, Size>,
  spare: Set<Hole>,
  open: List<Hole>,
  clear: Set<Hole>,
}

pub fn facts_of(circuit: Circuit, board: Board) -> Facts {
  groups = plain_groups(board)
  var legs = Map<Int, Set<Size>>()
  for at, leg in board.occupants {
    edit found = legs.get_or_insert(groups[at], Set())
    if leg.piece is :part(number) { found.add(circuit.pin_at(number, leg.index).net) }
  }

  var nets = Map<Int, Size>()
  for group, found in legs {
    if found.keys() is [net] { nets[group] = net }
  }

  holes = all_holes(board)
  bare = holes.filter(at => is_bare(circuit, board, at))
  jumpers = board.jumpers()
  Facts {
    groups,
    nets,
    spare: Set.of(holes.filter(at => not board.cuts.has(at) and not legs.has(groups[at]))),
    open: bare.filter(at => not board.cuts.has(at)),
    clear: Set.of(bare.filter(at => not jumpers.any(ends => is_on_line(at, ends)))),
  }
}

pub fn Facts.net_at(self, at: Hole) -> Size? { @nets.get(@groups[at]) }

pub fn Facts.open_in(self, group: Int) -> Int { @open.count(at => @groups[at] == group) }

fn Facts.reach(self) -> Int {
  islands = @nets.keys().group_by(group => @nets[group])
  islands.values().sum(groups => most_links(groups.map(group => @open_in(group))))
}

pub fn with_cuts(board: Board, holes: [Hole]) -> Board {
  var next = copy board
  for at in holes { next.cut(at) }
  next
}

pub fn plain_cuts(circuit: Circuit, board: Board) -> List<Hole> {
  var cuts = suggest.cuts(circuit, board)
  for i, start in copy cuts {
    within_reach = all_holes(board).filter(at => {
      at.row == start.row and not board.occupants.any((leg, _) => is_within(leg, [start, at]))
    })

    cuts[i] = within_reach.min_by(at => {
      reach = facts_of(circuit, with_cuts(board, cuts[..i] + [at] + cuts[i + 1..])).reach()
      (-reach, (at.column - start.column).abs(), at.column)
    }) else panic("the cut has no hole")
  }

  cuts
}

// A link is a list of jumpers, each with its ends in reading order.
pub type Wires = List<List<Hole>>

pub fn with_jumpers(board: Board, wires: Wires) -> Board {
  var next = copy board
  for ends in wires { next.place(next.new_jumper(), ends) }
  next
}

fn Facts.is_clear(self, ends: [Hole]) -> Bool {
  ends[0].column == ends[1].column
    and @groups.all((at, _) => not is_within(at, ends) or @clear.has(at))
}

fn Facts.are_islands_of_one_net(self, a: Hole, b: Hole) -> Bool {
  @net_at(a) is not none and @net_at(a) == @net_at(b) and @groups[a] != @groups[b]
}

fn in_order(holes: [Hole]) -> List<Hole> { holes.sorted_by(at => (at.row, at.column)) }

// Returns every link of each kind, whatever it would do to the reach.
fn Facts.links(self) -> List<List<Wires>> {
  var singles = List<Wires>(), halves = List<(Hole, Hole)>()
  for j, to in @open {
    for from in @open[..j] {
      if @are_islands_of_one_net(from, to) { singles.push([[from, to]]) }
      if @spare.has(from) != @spare.has(to) and @is_clear([from, to]) {
        halves.push(if @spare.has(to) { (from, to) } else { (to, from) })
      }
    }
  }

  var pairs = List<Wires>()
  for j, (start, end) in halves {
    for (other_start, other_end) in halves[..j] {
      if @are_islands_of_one_net(start, other_start)
          and @groups[end] == @groups[other_end]
          and end != other_end {
        pairs.push([in_order([start, end]), in_order([other_start, other_end])])
      }
    }
  }

  [singles.filter(wires => @is_clear(wires[0])), pairs, singles]
}

fn length(ends: [Hole]) -> F64 {
  span = ends[1].minus(ends[0])
  F64(span.column * span.column + span.row * span.row).sqrt()
}

fn next_link(circuit: Circuit, board: Board) -> Wires? {
  facts = facts_of(circuit, board)
  for kind in facts.links() {
    ranked = kind.sorted_by(wires => {
      ends = wires.flat_map(jumper => jumper.map(at => (at.row, at.column)))
      (wires.map(jumper => length(jumper)).sum(), ends.sorted())
    })

    for wires in ranked {
      if facts_of(circuit, with_jumpers(board, wires)).reach() >= facts.reach() - 1 { return wires }
    }
  }

  none
}

// Returns each jumper's ends, in the reading order of its first.
pub fn plain_jumpers(circuit: Circuit, board: Board) -> List<List<Hole>> {
  var wires = Wires()
  while next_link(circuit, with_jumpers(board, wires)) is some(link) { wires.append(link) }
  wires.sorted_by(ends => (ends[0].row, ends[0].column))
}
