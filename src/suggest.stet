// Suggests cuts. Each leg and jumper end is given to a net, and a strip is cut wherever one net's
// is followed by another's.
import graph { UnionFind }
import ./board { Board }
import ./circuit { Circuit }
import ./copper { connected, shares_jumper }
import ./hole { Hole }
import ./verdict { Spot, spots }

part proofs/suggest_cuts, proofs/suggest_nets

// A hole that holds a leg or a jumper's end. `links` has the nodes that it's directly connected to,
// and `bonds` those of them that no cut can part it from. Only a part's leg has a `net` of its own.
data Node { at: Hole, net: Size? = none, links: List<Size> = [], bonds: List<Size> = [] }

// The net that each node has been given. A node with none yet is *free*.
type Nets = List<Size?>

// `later` is the same board, after any or all of these holes have been cut.
pub spec fn is_cut_at_most(later: Board, board: Board, holes: [Hole]) -> Bool {
  later.columns == board.columns
    and later.rows == board.rows
    and identical(later.pieces, board.pieces)
    and every at: Hole {
      if board.has_copper(at) and not holes.has(at) { later.has_copper(at) }
    }
}

// The copper on one side of this hole leads to a leg of one net, and on the other to another's.
pub spec fn lies_between_nets(board: Board, legs: [Spot], at: Hole) -> Bool {
  board.contains(at) and any a in legs {
    any b in legs {
      a.pin.net != b.pin.net
        and connected(board, a.at, Hole { ..at, column: at.column - 1 })
        and connected(board, b.at, Hole { ..at, column: at.column + 1 })
    }
  }
}

pub spec fn is_shorted(board: Board, legs: [Spot], at: Hole) -> Bool {
  any a in legs {
    any b in legs {
      a.pin.net != b.pin.net and connected(board, a.at, at) and connected(board, b.at, at)
    }
  }
}

// Returns empty holes to cut, in reading order.
pub fn cuts(circuit: Circuit, board: Board) -> List<Hole> {
  claim every at in result { board.has_copper(at) and not board.occupants.has(at) }

  // Each cut is needed, whichever of the others are made.
  claim every later: Board {
    if is_cut_at_most(later, board, result) {
      every at in result { lies_between_nets(later, spots(circuit, board), at) }
    }
  }

  // Copper that's already right is never cut.
  claim every at in result { is_shorted(board, spots(circuit, board), at) }

  nodes = network(circuit, board)
  nets = choose_nets(nodes)
  var found = List<Hole>()
  for number, node in nodes {
    // Each cut is between neighboring nodes of different nets.
    invariant every at in found { is_border(board, nodes, nets, at) }

    next = nodes.get(number + 1) else break
    if nets[number] != nets[number + 1]
        and is_same_copper(board, node.at, next.at)
        and not node.at.is_beside(next.at) {
      found.push(Hole { ..node.at, column: (node.at.column + next.at.column) / 2 })
    }
  }

  proof borders_are_needed(board, spots(circuit, board), nodes, nets, found)
  found
}

// `left` comes before `right` in reading order.
fn is_same_copper(board: Board, left: Hole, right: Hole) -> Bool {
  claim result == is_unbroken(board, left, right)

  left.row == right.row
    and every column in left.column..right.column { board.has_copper(Hole { ..left, column }) }
}

// Returns the nodes in reading order.
fn network(circuit: Circuit, board: Board) -> List<Node> {
  claim is_graph(result) and is_network(board, spots(circuit, board), result)

  holes = occupied_holes(board)
  var nodes = holes.map(at => Node { at }), numbers = Map<Hole, Size>()
  for number, at in holes {
    invariant every other, found in numbers { holes.get(found) == other }

    numbers[at] = number
  }

  legs = spots(circuit, board)
  for spot in legs {
    invariant are_at(nodes, holes)
      and is_graph(nodes)
      and has_true_links(board, nodes)
      and has_true_nets(legs, nodes)

    nodes[numbers[spot.at]].net = spot.pin.net
  }

  for number, at in holes {
    invariant are_at(nodes, holes)
      and is_graph(nodes)
      and has_true_links(board, nodes)
      and has_true_nets(legs, nodes)
    invariant has_strip_links(board, nodes, number)

    for end in copper.other_ends(board, at) {
      invariant are_at(nodes, holes)
        and is_graph(nodes)
        and has_true_links(board, nodes)
        and has_true_nets(legs, nodes)
      invariant has_strip_links(board, nodes, number)

      nodes[number].link(numbers[end], is_bond: true)
    }

    if holes.get(number + 1) is some(next) and is_same_copper(board, at, next) {
      nodes[number].link(number + 1, is_bond: at.is_beside(next))
      nodes[number + 1].link(number, is_bond: at.is_beside(next))
    }
  }

  nodes
}

fn occupied_holes(board: Board) -> List<Hole> {
  claim every at: Hole { result.has(at) == board.occupants.has(at) }
  claim every j in 0..result.size {
    every i in 0..j { comes_before(result[i], result[j]) }
  }

  board.occupants.keys().sorted_by(at => at.reading_order())
}

fn Node.link(edit self, other: Size, is_bond: Bool) {
  @links.push(other)
  if is_bond { @bonds.push(other) }
}

fn choose_nets(nodes: [Node]) -> Nets {
  proved require is_graph(nodes)
  claim is_rooted(nodes, result) and is_shared_out(nodes, result)

  var nets = nodes.map(node => node.net)
  proof legs_are_rooted(nodes, nets)
  legs = assigned(nets)
  for leg in legs { _ = assign(nodes, edit nets, leg, nets[leg]) }

  keep_connections(nodes, edit nets)
  share_out_the_rest(nodes, edit nets)
  nets
}

fn assigned(nets: Nets) -> List<Size> {
  claim every number: Size { result.has(number) == has_net(nets, number) }

  var numbers = List<Size>()
  for number, net in nets {
    if net is not none { numbers.push(number) }
  }

  numbers
}

// Gives a net to a node, and to the free nodes that can't be parted from it. Returns them all.
fn assign(nodes: [Node], edit nets: Nets, start: Size, net: Size?) -> List<Size> {
  proved require is_graph(nodes), is_rooted(nodes, nets), may_join(nodes, nets, start, net)
  claim is_rooted(nodes, nets) and nets.get(start) == some(net)
  claim only_gives(old nets, nets, net, result) and every member in result { has_net(nets, member) }

  var members: List<Size> = [start], done = 0
  nets[start] = net
  while done < members.size {
    member = members[done]
    for other in nodes[member].bonds {
      invariant is_rooted(nodes, nets) and only_gives(old nets, nets, net, members)
      invariant members.has(start)
        and members.has(member)
        and every each_member in members { nets.get(each_member) == some(net) }

      if nets[other] is none {
        proof joining_stays_rooted(nodes, nets, other, net)
        nets[other] = net
        members.push(other)
      }
    }

    done += 1
  }

  members
}

// Gives each net the jumpers that connect its legs. If two nets need the same one, the first to
// find it gets it. The legs search first, in reading order. A search stops at any node that has a
// net, so each node that's given one has to search too.
fn keep_connections(nodes: [Node], edit nets: Nets) {
  proved require is_graph(nodes), is_rooted(nodes, nets)
  claim is_rooted(nodes, nets)

  var united = UnionFind.new(), pending = Deque<Size>()
  for number in assigned(nets) { unite(nodes, nets, edit united, number) }
  enqueue(edit pending, assigned(nets))
  while pending.pop_front() is some(start) {
    invariant is_rooted(nodes, nets) and every number in pending.items() { has_net(nets, number) }

    while find_bridge(nodes, nets, edit united, start) is some(bridge) {
      members = assign_bridge(nodes, edit nets, bridge, nets[start])
      for member in members { unite(nodes, nets, edit united, member) }
      enqueue(edit pending, members)
    }
  }
}

// Gives a net to each step of a bridge, as `assign` does, and returns all the nodes that got it.
fn assign_bridge(nodes: [Node], edit nets: Nets, bridge: [Size], net: Size?) -> List<Size> {
  proved require is_graph(nodes), is_rooted(nodes, nets)
  proved require net is not none, is_bridge(nodes, nets, bridge, net)
  claim is_rooted(nodes, nets) and only_gives(old nets, nets, net, result)
  claim every member in result { has_net(nets, member) }

  var members = List<Size>()
  for step in bridge {
    invariant is_rooted(nodes, nets) and only_gives(old nets, nets, net, members)

    members.append(assign(nodes, edit nets, step, net))
  }

  members
}

fn unite(nodes: [Node], nets: Nets, edit united: UnionFind, number: Size) {
  for other in nodes[number].links {
    if nets[other] == nets[number] { _ = united.union(number, other) }
  }
}

// Returns the fewest free nodes that lead from this one to a separate piece of its net.
fn find_bridge(nodes: [Node], nets: Nets, edit united: UnionFind, start: Size) -> List<Size>? {
  proved require is_graph(nodes), nets.size == nodes.size
  claim if result is some(bridge) {
    start < nets.size and is_bridge(nodes, nets, bridge, nets[start])
  }

  var came_from = Map<Size, Size>(), pending = Deque<Size>()
  pending.push_back(start)
  while pending.pop_front() is some(number) {
    invariant every to, from in came_from {
      nets.get(to) == some(none) and are_linked(nodes, from, to)
    }

    for other in nodes[number].links {
      if nets[other] == nets[start] and united.find(other) != united.find(start) {
        var bridge = List<Size>(), last = number
        while last != start {
          invariant are_linked(nodes, bridge.last() else other, last)

          bridge.push(last)
          last = came_from[last]
        }

        return bridge
      }

      if nets[other] is none and not came_from.has(other) {
        came_from[other] = number
        pending.push_back(other)
      }
    }
  }

  none
}

// A jumper that no net needs goes to the nearest, so that it's never cut off for nothing.
fn share_out_the_rest(nodes: [Node], edit nets: Nets) {
  proved require is_graph(nodes), is_rooted(nodes, nets)
  claim is_rooted(nodes, nets) and is_shared_out(nodes, nets)

  var pending = Deque<Size>()
  enqueue(edit pending, assigned(nets))
  while pending.pop_front() is some(number) {
    invariant is_rooted(nodes, nets) and every a in pending.items() { has_net(nets, a) }
    invariant every a in 0..nodes.size { pending.items().has(a) or has_shared(nodes, nets, a) }

    for i, other in nodes[number].links {
      invariant every a in 0..nodes.size {
        a == number or pending.items().has(a) or has_shared(nodes, nets, a)
      }

      invariant has_net(nets, number) and every a in nodes[number].links[..i] { has_net(nets, a) }

      if nets[other] is not none { continue }
      enqueue(edit pending, assign(nodes, edit nets, other, nets[number]))
    }
  }
}

fn enqueue(edit pending: Deque<Size>, numbers: [Size]) {
  claim pending.items() == (old pending).items() + numbers

  for number in numbers { pending.push_back(number) }
}
