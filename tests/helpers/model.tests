// Exhaustive search on random graphs. It's written from the spec, and shares no search code with
// the package.

import random
import wayfinder { Cost, Route }
import ./endings { Answer }
import ./graphs { Edge, Graph }

pub type Puzzle<C: Cost> { pub graph: Graph<C>, pub start: Int, pub goals: List<Int> }

pub type Shape = dense | long

// Either shape may have loops, parallel steps and repeated goals.
pub fn Puzzle.random(shape: Shape, seed: Int, cost_of: fn(Int) -> C) -> Puzzle<C> {
  match shape {
    :dense => Puzzle.dense(seed, cost_of)
    :long => Puzzle.long(seed, cost_of)
  }
}

// A chain of up to 60 nodes, with few enough other steps that all of its routes can be listed.
fn Puzzle.long(seed: Int, cost_of: fn(Int) -> C) -> Puzzle<C> {
  var rng = random.new(u64(seed))
  last = 10 + rng.below(50)
  var edges =
    List.filled_by(last, from => Edge { from, to: from + 1, cost: cost_of(rng.below(10)) })
  for _ in 0..rng.below(8) {
    from = rng.below(last)
    reach = if rng.below(2) == 0 { 3 } else { last }
    to = (from - reach + rng.below(2 * reach + 1)).clamp(0, last)
    edges.push(Edge { from, to, cost: cost_of(rng.below(10)) })
  }

  // Now and then the chain is broken.
  if rng.below(5) == 0 { edges.remove(rng.below(last)) }
  rng.shuffle(edit edges)
  Puzzle { graph: Graph { edges }, start: 0, goals: [last, last - rng.below(4)] }
}

// Up to 8 nodes, with up to four steps for each.
fn Puzzle.dense(seed: Int, cost_of: fn(Int) -> C) -> Puzzle<C> {
  var rng = random.new(u64(seed))
  node_count = 2 + rng.below(7)
  edges = List.filled_by(node_count + rng.below(3 * node_count), _ => {
    Edge { from: rng.below(node_count), to: rng.below(node_count), cost: cost_of(rng.below(10)) }
  })

  // Few goals are the start, since that makes a dull puzzle.
  lowest_goal = if seed % 20 == 0 { 0 } else { 1 }
  goals = List.filled_by(1 + rng.below(2), _ => lowest_goal + rng.below(node_count - lowest_goal))
  Puzzle { graph: Graph { edges }, start: 0, goals }
}

pub fn Puzzle.node_count(self) -> Int {
  1 + (@graph.edges.map(edge => max(edge.from, edge.to)).max() else 0)
}

// Every loop-free route whose cost fits, cheapest first. Parallel steps each give a route.
pub fn Puzzle.all_routes(self) -> List<Route<Int, C>> {
  var routes = List<Route<Int, C>>()
  var partial: List<Route<Int, C>> = [Route { nodes: [@start], cost: C.zero() }]
  while partial.pop() is some(route) {
    last = route.nodes[route.nodes.size - 1]
    if @goals.has(last) {
      routes.push(route)
      continue
    }

    for edge in @graph.edges {
      if edge.from != last or route.nodes.has(edge.to) { continue }
      cost = route.cost.plus(edge.cost) else continue
      partial.push(Route { nodes: route.nodes + [edge.to], cost })
    }
  }

  routes.sort_with((a, b) => not b.cost.is_at_most(a.cost))
  routes
}

// Never overshoots, but is exact at some nodes and zero at others, so it's seldom consistent. Where
// there's no route, any estimate will do.
pub fn Puzzle.erratic_estimate(self, node: Int) -> C {
  if (node + @graph.edges.size) % 2 == 0 { return C.zero() }
  routes = Puzzle { ..self, start: node }.all_routes()
  if routes.first() is some(route) { route.cost } else { @graph.edges[0].cost }
}

// Whether any steps lead to a goal, whatever they cost.
pub fn Puzzle.is_connected(self) -> Bool {
  var reached = Set.of([@start])
  for _ in 0..@node_count() {
    for edge in @graph.edges {
      if reached.has(edge.from) { reached.add(edge.to) }
    }
  }

  @goals.any(goal => reached.has(goal))
}

pub fn is_tie<C: Cost>(a: C, b: C) -> Bool { a.is_at_most(b) and b.is_at_most(a) }

pub fn Puzzle.expect_cheapest<C: Cost + Equal>(self, answer: Answer<C>) {
  routes = @all_routes()
  match answer {
    :found(route) => {
      expect routes.has(route)
      expect is_tie(route.cost, routes[0].cost)
    }
    :no_route => expect not @is_connected()
    :overflow => expect routes.is_empty() and @can_overflow()
    :negative_step(_, _) => panic("the model is only for steps that aren't negative")
  }
}

// Whether the steps are costly enough that a search could add up more than fits.
pub fn Puzzle.can_overflow(self) -> Bool {
  var dearest = C.zero()
  for edge in @graph.edges {
    if dearest.is_at_most(edge.cost) { dearest = edge.cost }
  }

  var total = C.zero()
  for _ in 0..2 * @node_count() { total = total.plus(dearest) else return true }
  false
}
