// Graphs for the tests, as lists of edges.

import random
import wayfinder { Cost, Step }

pub data Edge<C> { from: Int, to: Int, cost: C }

pub type Graph<C: Cost> { pub edges: List<Edge<C>> }

pub fn Graph.of(edges: [(Int, Int, C)]) -> Graph<C> {
  Graph { edges: edges.map(((from, to, cost)) => Edge { from, to, cost }) }
}

pub fn Graph.outgoing(self, node: Int) -> List<Step<Int, C>> {
  @edges.filter(edge => edge.from == node).map(edge => Step { node: edge.to, cost: edge.cost })
}

pub fn Graph.incoming(self, node: Int) -> List<Step<Int, C>> {
  @edges.filter(edge => edge.to == node).map(edge => Step { node: edge.from, cost: edge.cost })
}

// Puts dearer copies before some of the steps, with the dearest first, so that each betters the
// last.
pub fn cluttered<C: Cost>(graph: Graph<C>, seed: Int, dearer: fn(C, Int) -> C) -> Graph<C> {
  var rng = random.new(u64(seed) + 1), edges = List<Edge<C>>()
  for edge in graph.edges {
    for extra in reverse 1..=8 * rng.below(3) {
      edges.push(Edge { ..edge, cost: dearer(edge.cost, extra) })
    }

    edges.push(edge)
  }

  Graph { edges }
}

// Adds up the cheapest step between each pair of nodes, in order.
pub fn total<C: Cost>(graph: Graph<C>, pairs: [(Int, Int)]) -> C? {
  var sum = C.zero()
  for (from, to) in pairs {
    costs = graph.outgoing(from).filter(step => step.node == to).map(step => copy step.cost)
    least = costs.first_where(cost => costs.all(other => cost.is_at_most(other)))
    sum = try sum.plus(least else panic("there's no such step"))
  }

  sum
}

pub fn pairs_of(nodes: [Int]) -> List<(Int, Int)> {
  List.filled_by(nodes.size - 1, at => (nodes[at], nodes[at + 1]))
}
