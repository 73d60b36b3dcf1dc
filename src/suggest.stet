// Suggests cuts. Each leg and jumper end is given to a net, and a strip is cut wherever one net's
// is followed by another's.
import graph { UnionFind }
import ./board { Board }
import ./circuit { Circuit }
import ./copper
import ./hole { Hole }
import ./verdict

// A hole that holds a leg or a jumper's end. `links` has the nodes that it's directly connected to,
// and `bonds` those of them that no cut can part it from. Only a part's leg has a `net` of its own.
data Node { at: Hole, net: Size? = none, links: List<Size> = [], bonds: List<Size> = [] }

// The net that each node has been given. A node with none yet is *free*.
type Nets = List<Size?>

// Returns empty holes to cut, in reading order.
pub fn cuts(circuit: Circuit, board: Board) -> List<Hole> {
  nodes = network(circuit, board)
  nets = choose_nets(nodes)
  var found = List<Hole>()
  for number, node in nodes {
    next = nodes.get(number + 1) else break
    if nets[number] != nets[number + 1]
        and is_same_copper(board, node.at, next.at)
        and not node.at.is_beside(next.at) {
      found.push(Hole { ..node.at, column: (node.at.column + next.at.column) / 2 })
    }
  }

  found
}

// `left` comes before `right` in reading order.
fn is_same_copper(board: Board, left: Hole, right: Hole) -> Bool {
  left.row == right.row
    and every column in left.column..right.column { board.has_copper(Hole { ..left, column }) }
}

// Returns the nodes in reading order.
fn network(circuit: Circuit, board: Board) -> List<Node> {
  holes = board.occupants.keys().sorted_by(at => at.reading_order())
  var nodes = holes.map(at => Node { at }), numbers = Map<Hole, Size>()
  for number, at in holes { numbers[at] = number }
  for spot in verdict.spots(circuit, board) { nodes[numbers[spot.at]].net = spot.pin.net }
  for number, at in holes {
    for end in copper.other_ends(board, at) { nodes[number].link(numbers[end], is_bond: true) }
    if holes.get(number + 1) is some(next) and is_same_copper(board, at, next) {
      nodes[number].link(number + 1, is_bond: at.is_beside(next))
      nodes[number + 1].link(number, is_bond: at.is_beside(next))
    }
  }

  nodes
}

fn Node.link(edit self, other: Size, is_bond: Bool) {
  @links.push(other)
  if is_bond { @bonds.push(other) }
}

fn choose_nets(nodes: [Node]) -> Nets {
  var nets = nodes.map(node => node.net)
  for leg in assigned(nets) { _ = assign(nodes, edit nets, leg, nets[leg]) }
  keep_connections(nodes, edit nets)
  share_out_the_rest(nodes, edit nets)
  nets
}

fn assigned(nets: Nets) -> List<Size> {
  var numbers = List<Size>()
  for number, net in nets {
    if net is not none { numbers.push(number) }
  }

  numbers
}

// Gives a net to a node, and to the free nodes that can't be parted from it. Returns them all.
fn assign(nodes: [Node], edit nets: Nets, start: Size, net: Size?) -> List<Size> {
  var members: List<Size> = [start], done = 0
  nets[start] = net
  while done < members.size {
    for other in nodes[members[done]].bonds {
      if nets[other] is none {
        nets[other] = net
        members.push(other)
      }
    }

    done += 1
  }

  members
}

// Gives each net the jumpers that connect its legs. If two nets need the same one, the first in
// reading order gets it.
fn keep_connections(nodes: [Node], edit nets: Nets) {
  var united = UnionFind.new()
  for number in assigned(nets) { unite(nodes, nets, edit united, number) }
  for start in assigned(nets) {
    while find_bridge(nodes, nets, edit united, start) is some(bridge) {
      for step in bridge {
        for member in assign(nodes, edit nets, step, nets[start]) {
          unite(nodes, nets, edit united, member)
        }
      }
    }
  }
}

fn unite(nodes: [Node], nets: Nets, edit united: UnionFind, number: Size) {
  for other in nodes[number].links {
    if nets[other] == nets[number] { _ = united.union(number, other) }
  }
}

// Returns the fewest free nodes that lead from this one to a separate piece of its net.
fn find_bridge(nodes: [Node], nets: Nets, edit united: UnionFind, start: Size) -> List<Size>? {
  var came_from = Map<Size, Size>(), pending = Deque<Size>()
  pending.push_back(start)
  while pending.pop_front() is some(number) {
    for other in nodes[number].links {
      if nets[other] == nets[start] and united.find(other) != united.find(start) {
        var bridge = List<Size>(), last = number
        while last != start {
          bridge.push(last)
          last = came_from[last]
        }

        return bridge
      }

      if nets[other] is none and not came_from.has(other) {
        came_from[other] = number
        pending.push_back(other)
      }
    }
  }

  none
}

// A jumper that no net needs goes to the nearest, so that it's never cut off for nothing.
fn share_out_the_rest(nodes: [Node], edit nets: Nets) {
  var pending = Deque<Size>()
  for number in assigned(nets) { pending.push_back(number) }
  while pending.pop_front() is some(number) {
    for other in nodes[number].links {
      if nets[other] is not none { continue }
      for member in assign(nodes, edit nets, other, nets[number]) { pending.push_back(member) }
    }
  }
}
