// Graphs for the tests, as lists of edges.

import wayfinder { Cost, Step }

pub data Edge<C> { from: Int, to: Int, cost: C }

pub type Graph<C: Cost> { pub edges: List<Edge<C>> }

pub fn Graph.of(edges: [(Int, Int, C)]) -> Graph<C> {
  Graph { edges: edges.map(((from, to, cost)) => Edge { from, to, cost }) }
}

pub fn Graph.outgoing(self, node: Int) -> List<Step<Int, C>> {
  @edges.filter(edge => edge.from == node).map(edge => Step { node: edge.to, cost: edge.cost })
}

pub fn Graph.incoming(self, node: Int) -> List<Step<Int, C>> {
  @edges.filter(edge => edge.to == node).map(edge => Step { node: edge.from, cost: edge.cost })
}
