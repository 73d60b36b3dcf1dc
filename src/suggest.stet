// Suggests cuts. Each leg and jumper end is given to a net, and a strip is cut wherever one net's
// is followed by another's.
import graph { UnionFind }
import ./board { Board }
import ./circuit { Circuit }
import ./copper
import ./hole { Hole }
import ./verdict

// A hole that holds a leg or a jumper's end. `links` has the nodes that it's directly connected to,
// and `bonds` those of them that no cut can part it from. A node with no net yet is *free*.
data Node { at: Hole, net: Size? = none, links: List<Size> = [], bonds: List<Size> = [] }

// Returns empty holes to cut, in reading order.
pub fn cuts(circuit: Circuit, board: Board) -> List<Hole> {
  var nodes = network(circuit, board)
  for leg in assigned(nodes) { _ = assign(edit nodes, leg, nodes[leg].net) }
  keep_connections(edit nodes)
  share_out_the_rest(edit nodes)

  var found = List<Hole>()
  for number, node in nodes {
    next = nodes.get(number + 1) else break
    if node.net != next.net
        and is_same_copper(board, node.at, next.at)
        and not node.at.is_beside(next.at) {
      found.push(Hole { ..node.at, column: (node.at.column + next.at.column) / 2 })
    }
  }

  found
}

// `left` comes before `right` in reading order.
fn is_same_copper(board: Board, left: Hole, right: Hole) -> Bool {
  left.row == right.row
    and every column in left.column..right.column { board.has_copper(Hole { ..left, column }) }
}

// Returns the nodes in reading order. Only the parts' legs have nets so far.
fn network(circuit: Circuit, board: Board) -> List<Node> {
  holes = board.occupants.keys().sorted_by(at => at.reading_order())
  var nodes = holes.map(at => Node { at }), numbers = Map<Hole, Size>()
  for number, at in holes { numbers[at] = number }
  for spot in verdict.spots(circuit, board) { nodes[numbers[spot.at]].net = spot.pin.net }
  for number, at in holes {
    for end in copper.other_ends(board, at) { nodes[number].link(numbers[end], is_bond: true) }
    if holes.get(number + 1) is some(next) and is_same_copper(board, at, next) {
      nodes[number].link(number + 1, is_bond: at.is_beside(next))
      nodes[number + 1].link(number, is_bond: at.is_beside(next))
    }
  }

  nodes
}

fn Node.link(edit self, other: Size, is_bond: Bool) {
  @links.push(other)
  if is_bond { @bonds.push(other) }
}

fn assigned(nodes: [Node]) -> List<Size> {
  var numbers = List<Size>()
  for number, node in nodes {
    if node.net is not none { numbers.push(number) }
  }

  numbers
}

// Gives a net to a node, and to the free nodes that can't be parted from it. Returns them all.
fn assign(edit nodes: List<Node>, start: Size, net: Size?) -> List<Size> {
  var members: List<Size> = [start], done = 0
  nodes[start].net = net
  while done < members.size {
    for other in copy nodes[members[done]].bonds {
      if nodes[other].net is none {
        nodes[other].net = net
        members.push(other)
      }
    }

    done += 1
  }

  members
}

// Gives each net the jumpers that connect its legs. If two nets need the same one, the first in
// reading order gets it.
fn keep_connections(edit nodes: List<Node>) {
  var united = UnionFind.new()
  for number in assigned(nodes) { unite(nodes, edit united, number) }
  for start in assigned(nodes) {
    while find_bridge(nodes, edit united, start) is some(bridge) {
      for step in bridge {
        for member in assign(edit nodes, step, nodes[start].net) {
          unite(nodes, edit united, member)
        }
      }
    }
  }
}

fn unite(nodes: [Node], edit united: UnionFind, number: Size) {
  for other in nodes[number].links {
    if nodes[other].net == nodes[number].net { _ = united.union(number, other) }
  }
}

// Returns the fewest free nodes that lead from this one to a separate piece of its net.
fn find_bridge(nodes: [Node], edit united: UnionFind, start: Size) -> List<Size>? {
  var came_from = Map<Size, Size>(), pending = Deque<Size>()
  pending.push_back(start)
  while pending.pop_front() is some(number) {
    for other in nodes[number].links {
      if nodes[other].net == nodes[start].net and united.find(other) != united.find(start) {
        var bridge = List<Size>(), last = number
        while last != start {
          bridge.push(last)
          last = came_from[last]
        }

        return bridge
      }

      if nodes[other].net is none and not came_from.has(other) {
        came_from[other] = number
        pending.push_back(other)
      }
    }
  }

  none
}

// A jumper that no net needs goes to the nearest, so that it's never cut off for nothing.
fn share_out_the_rest(edit nodes: List<Node>) {
  var pending = Deque<Size>()
  for number in assigned(nodes) { pending.push_back(number) }
  while pending.pop_front() is some(number) {
    for other in copy nodes[number].links {
      if nodes[other].net is not none { continue }
      for member in assign(edit nodes, other, nodes[number].net) { pending.push_back(member) }
    }
  }
}
