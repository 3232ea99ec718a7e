// A step that costs positive infinity is closed, which is the same as leaving it out.

import random
import wayfinder {
  Cost, Limits, Route, SearchError, a_star, alternatives, bidirectional, cheapest_routes, dijkstra,
}
import ./helpers/endings { Answer, answer_of }
import ./helpers/graphs { Edge, Graph }
import ./helpers/methods { Method, Questions, Spy }
import ./helpers/model { Puzzle, Shape }
import ./helpers/offers { offer, offer_with }
import ./helpers/rankings { Ranked, collect, rank_all }

const infinite = F64.infinity()

// Lets a test be written once, in F64s, for both float types.
trait FloatCost: Cost + Equal {
  nearest(number: F64) -> Self
  max_exponent() -> Int
}

F64 is FloatCost {
  fn nearest(number: F64) -> F64 { number }
  fn max_exponent() -> Int { 1023 }
}

F32 is FloatCost {
  fn nearest(number: F64) -> F32 { F32(number) }
  fn max_exponent() -> Int { 127 }
}

fn graph_of<C: FloatCost>(edges: [(Int, Int, F64)]) -> Graph<C> {
  Graph.of(edges.map(((from, to, cost)) => (from, to, C.nearest(cost))))
}

// Searches from 0 by each method. A* has estimates of zero.
fn each_answer<C: Cost>(graph: Graph<C>, goal: Int) -> Answer<C> {
  match each(Method.all) {
    :dijkstra => answer_of(dijkstra(0, [goal], n => graph.outgoing(n)))
    :a_star => answer_of(a_star(0, [goal], n => graph.outgoing(n), _ => C.zero()))
    :bidirectional =>
      answer_of(bidirectional(0, [goal], n => graph.outgoing(n), n => graph.incoming(n)))
  }
}

fn check_cut_off<C: FloatCost>() {
  graph = graph_of<C>([(0, 1, 1.0), (1, 2, infinite)])
  expect each_answer(graph, 2) is :no_route
  expect alternatives(0, [2], n => graph.outgoing(n)) is :no_route
  expect cheapest_routes(0, [2], n => graph.outgoing(n), 5).is_empty()

  var asked = Questions {}
  expect dijkstra(0, [2], n => asked.note(n, graph.outgoing(n))) is :no_route
  expect asked.nodes == [0, 1]
  expect dijkstra(0, [2], n => graph.outgoing(n), budget: 1) is :paused(_)
  expect dijkstra(0, [2], n => graph.outgoing(n), budget: 2) is :no_route
}

test "there's no route to a goal that a closed step cuts off" {
  check_cut_off<F64>()
  check_cut_off<F32>()
}

fn check_ranking<C: FloatCost>() {
  graph = graph_of<C>([(0, 1, 1.0), (1, 3, 1.0), (0, 2, 2.0), (2, 3, 2.0), (0, 3, infinite)])
  routes: List<Route<Int, C>> = [
    Route { nodes: [0, 1, 3], cost: C.nearest(2.0) },
    Route { nodes: [0, 2, 3], cost: C.nearest(4.0) },
  ]

  expect cheapest_routes(0, [3], n => graph.outgoing(n), 5) == routes

  var spy = each(Spy {}, Spy { budgets: List.filled(100, Size(1)) })
  expect rank_all(Puzzle { graph, start: 0, goals: [3] }, edit spy) == Ranked { routes }
}

test "a ranking gives the open routes, and then ends" {
  check_ranking<F64>()
  check_ranking<F32>()
}

test "a closed step back doesn't turn no route into a failure" {
  edges = [(0, 1, 1.0), (1, 0, infinite)]
  expect each_answer(graph_of<F64>(edges), 2) is :no_route
  expect each_answer(graph_of<F32>(edges), 2) is :no_route
}

fn check_parallel<C: FloatCost>() {
  graph = graph_of<C>([(0, 1, infinite), (0, 1, 3.0)])
  route = Route<Int, C> { nodes: [0, 1], cost: C.nearest(3.0) }
  expect each_answer(graph, 1) == :found(route)
  expect cheapest_routes(0, [1], n => graph.outgoing(n), 5) == [route]
}

test "a closed step doesn't close a parallel one" {
  check_parallel<F64>()
  check_parallel<F32>()
}

fn check_beyond<C: FloatCost>() {
  graph = graph_of<C>([(0, 1, infinite), (1, 2, -1.0), (0, 3, 5.0)])
  var asked = Questions {}
  expect cheapest_routes(0, [3], n => asked.note(n, graph.outgoing(n)), 5)
    == [Route<Int, C> { nodes: [0, 3], cost: C.nearest(5.0) }]
  expect not asked.nodes.has(1)

  var estimated = List<Int>()
  _ = a_star(
    0,
    [3],
    n => graph.outgoing(n),
    n => {
      estimated.push(n)
      C.zero()
    },
  )

  expect estimated == [3]
}

test "a search doesn't look beyond a closed step" {
  check_beyond<F64>()
  check_beyond<F32>()
}

test "a step of negative infinity or NaN is negative, and not closed" {
  edges = [(0, 1, each(-infinite, F64.nan()))]
  expect each_answer(graph_of<F64>(edges), 1) fails :negative_step(0, 1)
  expect each_answer(graph_of<F32>(edges), 1) fails :negative_step(0, 1)
}

fn check_overflow<C: FloatCost>(largest: C) {
  graph = Graph.of([(0, 1, largest), (1, 2, largest), (0, 2, C.nearest(infinite))])
  expect each_answer(graph, 2) fails :overflow
  expect cheapest_routes(0, [2], n => graph.outgoing(n), 5) fails :overflow
}

test "finite steps whose sum is infinite are an overflow" {
  check_overflow(F64.max_value())
  check_overflow(F32.max_value())
}

test "an integer's largest value closes nothing" {
  largest = Int.max_value()
  expect each_answer(Graph.of([(0, 1, largest)]), 1)
    == :found(Route { nodes: [0, 1], cost: largest })
  expect each_answer(Graph.of([(0, 1, 1), (1, 2, largest)]), 2) fails :overflow
}

data Distance { miles: F64 }

Distance is Cost {
  fn zero() -> Distance { Distance { miles: 0.0 } }

  fn plus(self, later: Distance) -> Distance? {
    miles = @miles + later.miles
    if miles.is_finite() { Distance { miles } } else { none }
  }

  fn is_at_most(self, other: Distance) -> Bool { @miles <= other.miles }
}

test "a cost type of the user's own can close a step" {
  graph = Graph.of([(0, 1, Distance { miles: 1.0 }), (1, 2, Distance { miles: infinite })])
  expect each_answer(graph, 2) is :no_route
  expect cheapest_routes(0, [2], n => graph.outgoing(n), 5).is_empty()
}

// What a puzzle's open steps cost. Sums of the first two are exact, if they fit.
type Terrain = cheap | huge | sometimes_negative

fn open_puzzle<C: FloatCost>(terrain: Terrain, seed: Int) -> Puzzle<C> {
  Puzzle<C>.random(each(Shape.all), seed, roll => {
    C.nearest(match terrain {
      :cheap => F64(roll / 2)
      :huge => F64(roll).ldexp(C.max_exponent() - 3)
      :sometimes_negative => F64(roll - 1)
    })
  })
}

// Puts closed steps anywhere among a puzzle's own. Some lead to or from nodes that it doesn't have.
fn with_closed_steps<C: FloatCost>(puzzle: Puzzle<C>, edit rng: random.Rng) -> Graph<C> {
  var edges = puzzle.graph.edges
  node_count = puzzle.node_count() + 2
  for _ in 0..rng.below(2 * node_count) {
    edge = Edge {
      from: rng.below(node_count),
      to: rng.below(node_count),
      cost: C.nearest(infinite),
    }

    edges.insert(rng.below(edges.size + 1), edge)
  }

  Graph { edges }
}

fn check_any_search<C: FloatCost>() {
  seed = each(0..300)
  terrain = each(Terrain.all)
  puzzle = open_puzzle<C>(terrain, seed)
  var rng = random.new(u64(seed) + 1)
  forward = with_closed_steps(puzzle, edit rng)
  backward = with_closed_steps(puzzle, edit rng)

  method = each(Method.all)
  var open = each(Spy {}, Spy.with_small_budgets(seed)), closed = copy open
  answer =
    closed.solve_with(method, puzzle, forward, if seed % 2 == 0 { forward } else { backward })
  expect answer == open.solve(method, puzzle)
  expect closed == open
  if terrain != :sometimes_negative { puzzle.expect_cheapest(answer) }
}

test "closed steps change neither a search's answer, its expansions nor its pauses" {
  if each(true, false) { check_any_search<F64>() } else { check_any_search<F32>() }
}

fn check_any_ranking<C: FloatCost>() {
  seed = each(0..300)
  puzzle = open_puzzle<C>(each(Terrain.all), seed)
  var rng = random.new(u64(seed) + 1)
  flooded = Puzzle { ..puzzle, graph: with_closed_steps(puzzle, edit rng) }
  spy = each(Spy {}, Spy.with_small_budgets(seed))
  expect watch_alternatives(flooded, spy) == watch_alternatives(puzzle, spy)

  count = Size(seed % 7)
  expect watch_cheapest_routes(flooded, count) == watch_cheapest_routes(puzzle, count)
}

// All that a caller sees of a ranking.
data Watched<C> { spy: Spy, routes: List<Route<Int, C>> = [], failure: SearchError<Int>? = none }

fn watch_alternatives<C: Cost>(puzzle: Puzzle<C>, take spy: Spy) -> Watched<C> {
  var seen = Watched<C> { spy }
  collect(puzzle, edit seen.spy, edit seen.routes) catch problem { seen.failure = problem }
  seen
}

fn watch_cheapest_routes<C: Cost>(puzzle: Puzzle<C>, count: Size) -> Watched<C> {
  Puzzle { graph, start, goals } = puzzle
  var spy = Spy {}
  routes = cheapest_routes(
    start,
    goals,
    n => spy.ahead.note(n, graph.outgoing(n)),
    count,
  ) catch problem {
    return Watched { spy, failure: problem }
  }

  Watched { spy, routes }
}

test "closed steps change neither a ranking, its expansions nor its pauses" {
  if each(true, false) { check_any_ranking<F64>() } else { check_any_ranking<F32>() }
}

fn check_any_varied<C: FloatCost>() {
  seed = each(0..600)
  puzzle = open_puzzle<C>(each(Terrain.all), seed)
  var rng = random.new(u64(seed) + 1)
  flooded = Puzzle { ..puzzle, graph: with_closed_steps(puzzle, edit rng) }
  backward = with_closed_steps(puzzle, edit rng)
  limits = Limits { ceiling: C.nearest(infinite), overlap: C.nearest(each(2.0, infinite)) }

  var open = each(Spy {}, Spy.with_small_budgets(seed)), closed = copy open
  expect offer_with(edit closed, flooded, backward, 9, _ => limits)
    == offer(edit open, puzzle, 9, _ => limits)
  expect closed == open
}

test "closed steps change neither varied routes, their expansions nor their pauses" {
  if each(true, false) { check_any_varied<F64>() } else { check_any_varied<F32>() }
}

test "a closed step doesn't break a tie between varied routes" {
  open = [(0, 9, 1.0), (0, 1, 1.0), (0, 2, 1.0), (1, 9, 1.0), (2, 9, 1.0)]
  graph = graph_of<F64>([(0, each(1, 2), infinite)] + open)
  var spy = Spy {}
  limits = Limits { ceiling: 2.0, overlap: 0.0 }
  expect offer(edit spy, Puzzle { graph, start: 0, goals: [9] }, 2, _ => limits)
    is :found([_, Route { nodes: [0, 1, 9], .. }])
}
