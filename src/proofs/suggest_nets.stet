// Why a node is only ever given a net that reaches it, through nodes of that same net.
part of suggest

spec fn has_net(nets: [Size?], number: Int) -> Bool { nets.get(number) is some(some(_)) }

spec fn are_linked(nodes: [Node], a: Size, b: Size) -> Bool {
  a < nodes.size and b < nodes.size and (nodes[a].links.has(b) or nodes[b].links.has(a))
}

spec fn is_graph(nodes: [Node]) -> Bool {
  every node in nodes {
    (every other in node.links { other < nodes.size })
      and every other in node.bonds { node.links.has(other) }
  }
}

spec data Chain { steps: List<Size> }

// The steps lead from a leg to this node, and have all been given that leg's net.
spec fn feeds(nodes: [Node], nets: [Size?], steps: [Size], to: Int) -> Bool {
  steps.size > 0
    and steps[steps.size - 1] == to
    and steps[0] < nodes.size
    and nodes[steps[0]].net is not none
    and (every step in steps { nets.get(step) == some(nodes[steps[0]].net) })
    and every i in 1..steps.size { are_linked(nodes, steps[i - 1], steps[i]) }
}

spec fn is_fed(nodes: [Node], nets: [Size?], number: Int) -> Bool {
  any chain: Chain { feeds(nodes, nets, chain.steps, number) }
}

spec fn is_rooted(nodes: [Node], nets: [Size?]) -> Bool {
  nets.size == nodes.size
    and every number, net in nets { net is none or is_fed(nodes, nets, number) }
}

// The node has this net already, or it's free and next to one that has.
spec fn may_join(nodes: [Node], nets: [Size?], number: Size, net: Size?) -> Bool {
  net is not none
    and number < nets.size
    and (nets[number] == net
      or (nets[number] is none
        and any other in 0..nets.size { nets[other] == net and are_linked(nodes, other, number) }))
}

// No net has changed, except that some free nodes among the members have been given this one.
spec fn only_gives(before: [Size?], after: [Size?], net: Size?, members: [Size]) -> Bool {
  after.size == before.size and every number in 0..after.size {
    after[number] == before[number]
      or (before[number] is none and after[number] == net and members.has(number))
  }
}

// Free nodes that lead away from one of this net.
spec fn is_bridge(nodes: [Node], nets: [Size?], bridge: [Size], net: Size?) -> Bool {
  (every step in bridge { nets.get(step) == some(none) })
    and (bridge.is_empty()
      or any other in 0..nets.size { nets[other] == net and are_linked(nodes, other, bridge[0]) })
    and every i in 1..bridge.size { are_linked(nodes, bridge[i - 1], bridge[i]) }
}

// If this node has a net, none of its neighbors is free.
spec fn has_shared(nodes: [Node], nets: [Size?], number: Int) -> Bool {
  if has_net(nets, number) and nodes.get(number) is some(node) {
    every other in node.links { has_net(nets, other) }
  }
}

spec fn is_shared_out(nodes: [Node], nets: [Size?]) -> Bool {
  every number in 0..nodes.size { has_shared(nodes, nets, number) }
}

proof fn chain_feeds(nodes: [Node], nets: [Size?], chain: Chain, to: Int) {
  require feeds(nodes, nets, chain.steps, to)
  claim is_fed(nodes, nets, to)
}

proof fn legs_are_rooted(nodes: [Node], nets: [Size?]) {
  require nets.size == nodes.size,
    nets.size <= 1 << 48,
    every number, node in nodes { nets[number] == node.net }
  claim is_rooted(nodes, nets)

  prove every number in 0..nets.size {
    if nets[number] is not none { is_fed(nodes, nets, number) }
  } by {
    chain_feeds(nodes, nets, Chain { steps: [number] }, number)
  }
}

proof fn joining_stays_rooted(nodes: [Node], nets: [Size?], number: Size, net: Size?) {
  require is_rooted(nodes, nets), may_join(nodes, nets, number, net)
  claim is_rooted(nodes, nets.with_item_at(number, net))

  after = nets.with_item_at(number, net)
  prove every other in 0..nets.size {
    every chain: Chain {
      if feeds(nodes, nets, chain.steps, other) { is_fed(nodes, after, other) }
    }
  } by {
    chain_feeds(nodes, after, chain, other)
  }

  prove every other in 0..nets.size {
    every chain: Chain {
      if feeds(nodes, nets, chain.steps, other)
          and nets[other] == net
          and are_linked(nodes, other, number) {
        is_fed(nodes, after, number)
      }
    }
  } by {
    chain_feeds(nodes, after, Chain { steps: chain.steps + [number] }, number)
  }
}
