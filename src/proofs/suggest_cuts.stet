// Why each suggested cut lies between two nets: a strip is only cut between nodes of different
// nets, so the chains that feed those nodes are left whole.
part of suggest

spec fn comes_before(a: Hole, b: Hole) -> Bool {
  a.row < b.row or (a.row == b.row and a.column < b.column)
}

spec fn is_unbroken(board: Board, left: Hole, right: Hole) -> Bool {
  left.row == right.row and every at: Hole {
    if at.row == left.row and left.column <= at.column < right.column { board.has_copper(at) }
  }
}

spec fn are_at(nodes: [Node], holes: [Hole]) -> Bool {
  nodes.size == holes.size and every i, node in nodes { node.at == holes[i] }
}

spec fn has_true_nets(legs: [Spot], nodes: [Node]) -> Bool {
  every node in nodes {
    node.net is none or any leg in legs { leg.at == node.at and node.net == leg.pin.net }
  }
}

// Each link is a jumper, or the copper to the next node on either side.
spec fn has_true_links(board: Board, nodes: [Node]) -> Bool {
  every i, node in nodes {
    every j in node.links {
      nodes.get(j) is some(other)
        and (shares_jumper(board, node.at, other.at)
          or (j == i + 1 and is_unbroken(board, node.at, other.at))
          or (i == j + 1 and is_unbroken(board, other.at, node.at)))
    }
  }
}

// Each of the first `count` nodes is linked with the next, if copper joins them.
spec fn has_strip_links(board: Board, nodes: [Node], count: Int) -> Bool {
  every i, node in nodes {
    if i < count and i + 1 < nodes.size and is_unbroken(board, node.at, nodes[i + 1].at) {
      node.links.has(i + 1) and nodes[i + 1].links.has(i)
    }
  }
}

spec fn is_in_order(board: Board, nodes: [Node]) -> Bool {
  (every j in 0..nodes.size {
    every i in 0..j { comes_before(nodes[i].at, nodes[j].at) }
  })
    and (every node in nodes { board.has_copper(node.at) })
    and every at, _ in board.occupants {
      any node in nodes { node.at == at }
    }
}

spec fn is_network(board: Board, legs: [Spot], nodes: [Node]) -> Bool {
  is_in_order(board, nodes)
    and has_true_nets(legs, nodes)
    and has_true_links(board, nodes)
    and has_strip_links(board, nodes, nodes.size)
}

// The hole is on the copper between this node and the next, which have different nets.
spec fn is_border_after(board: Board, nodes: [Node], nets: [Size?], at: Hole, i: Int) -> Bool {
  0 <= i
    and i + 1 < nodes.size
    and nets.get(i) != nets.get(i + 1)
    and is_unbroken(board, nodes[i].at, nodes[i + 1].at)
    and at.row == nodes[i].at.row
    and at.column == (nodes[i].at.column + nodes[i + 1].at.column) / 2
    and nodes[i].at.column < at.column < nodes[i + 1].at.column
}

spec fn is_border(board: Board, nodes: [Node], nets: [Size?], at: Hole) -> Bool {
  any i in 0..nodes.size { is_border_after(board, nodes, nets, at, i) }
}

// What's known once the cuts have been chosen, and some of them made.
spec fn is_cut_at_borders(
  later: Board,
  board: Board,
  nodes: [Node],
  nets: [Size?],
  cuts: [Hole],
) -> Bool {
  is_in_order(board, nodes)
    and has_true_links(board, nodes)
    and (every at in cuts { is_border(board, nodes, nets, at) })
    and is_cut_at_most(later, board, cuts)
}

proof fn link_is_kept(
  later: Board,
  board: Board,
  nodes: [Node],
  nets: [Size?],
  cuts: [Hole],
  i: Size,
  j: Size,
) {
  require is_cut_at_borders(later, board, nodes, nets, cuts)
  require are_linked(nodes, i, j), nets.get(i) == nets.get(j)
  claim connected(later, nodes[i].at, nodes[j].at)

  (a, b) = (nodes[i].at, nodes[j].at)
  if shares_jumper(board, a, b) {
    copper.connected_onward(later, a, a)
  } else {
    left = min(i, j)
    copper.strip_connects(later, nodes[left].at, nodes[left + 1].at)
  }
}

proof fn chain_is_kept(
  later: Board,
  board: Board,
  nodes: [Node],
  nets: [Size?],
  cuts: [Hole],
  steps: [Size],
  to: Size,
) {
  require is_cut_at_borders(later, board, nodes, nets, cuts), feeds(nodes, nets, steps, to)
  claim to < nodes.size and connected(later, nodes[steps[0]].at, nodes[to].at)

  first = nodes[steps[0]].at
  if steps.size > 1 {
    last = steps[steps.size - 2]
    chain_is_kept(later, board, nodes, nets, cuts, steps[..steps.size - 1], last)
    link_is_kept(later, board, nodes, nets, cuts, last, to)

    // The last step is connected to both the first and this one.
    copper.connected_is_transitive(later, nodes[last].at, nodes[to].at, first)
  }
}

spec fn is_reached(board: Board, legs: [Spot], at: Hole, net: Size?) -> Bool {
  any leg in legs { net == leg.pin.net and connected(board, leg.at, at) }
}

// A hole that's connected to a node is still connected to a leg of that node's net.
proof fn net_reaches(
  later: Board,
  board: Board,
  legs: [Spot],
  nodes: [Node],
  nets: [Size?],
  cuts: [Hole],
  i: Size,
  at: Hole,
) {
  require is_cut_at_borders(later, board, nodes, nets, cuts), has_true_nets(legs, nodes)
  require is_rooted(nodes, nets), has_net(nets, i), connected(later, nodes[i].at, at)
  claim is_reached(later, legs, at, nets[i])

  prove every chain: Chain {
    if feeds(nodes, nets, chain.steps, i) { is_reached(later, legs, at, nets[i]) }
  } by {
    chain_is_kept(later, board, nodes, nets, cuts, chain.steps, i)
    copper.connected_is_transitive(later, nodes[i].at, at, nodes[chain.steps[0]].at)
  }
}

proof fn border_is_needed(
  later: Board,
  board: Board,
  legs: [Spot],
  nodes: [Node],
  nets: [Size?],
  cuts: [Hole],
  at: Hole,
  i: Size,
) {
  require is_cut_at_borders(later, board, nodes, nets, cuts), is_network(board, legs, nodes)
  require is_rooted(nodes, nets),
    is_shared_out(nodes, nets),
    is_border_after(board, nodes, nets, at, i)
  claim lies_between_nets(later, legs, at)

  (left, right) = (Hole { ..at, column: at.column - 1 }, Hole { ..at, column: at.column + 1 })
  copper.strip_connects(later, nodes[i].at, left)
  copper.strip_connects(later, right, nodes[i + 1].at)
  net_reaches(later, board, legs, nodes, nets, cuts, i, left)
  net_reaches(later, board, legs, nodes, nets, cuts, i + 1, right)
}

proof fn hole_between_nets_is_shorted(board: Board, legs: [Spot], at: Hole) {
  require lies_between_nets(board, legs, at), board.has_copper(at)
  require board.has_copper(Hole { ..at, column: at.column - 1 }),
    board.has_copper(Hole { ..at, column: at.column + 1 })
  claim is_shorted(board, legs, at)

  (left, right) = (Hole { ..at, column: at.column - 1 }, Hole { ..at, column: at.column + 1 })
  copper.strip_connects(board, left, at)
  copper.strip_connects(board, at, right)
}

proof fn borders_are_needed(
  board: Board,
  legs: [Spot],
  nodes: [Node],
  nets: [Size?],
  cuts: [Hole],
) {
  require is_network(board, legs, nodes), is_rooted(nodes, nets), is_shared_out(nodes, nets)
  require every at in cuts { is_border(board, nodes, nets, at) }
  claim every at in cuts { board.has_copper(at) and not board.occupants.has(at) }
  claim every later: Board {
    if is_cut_at_most(later, board, cuts) {
      every at in cuts { lies_between_nets(later, legs, at) }
    }
  }

  claim every at in cuts { is_shorted(board, legs, at) }

  prove every later: Board {
    every at in cuts {
      every i in 0..nodes.size {
        if is_cut_at_most(later, board, cuts) and is_border_after(board, nodes, nets, at, i) {
          lies_between_nets(later, legs, at)
        }
      }
    }
  } by {
    border_is_needed(later, board, legs, nodes, nets, cuts, at, i)
  }

  prove every at in cuts { is_shorted(board, legs, at) } by {
    hole_between_nets_is_shorted(board, legs, at)
  }
}
