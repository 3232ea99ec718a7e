// Runs A* with estimates at the limits of their type, and counts how often it asks for them.

import random
import wayfinder { Cost, Route, a_star }
import ./helpers/graphs { Graph }
import ./helpers/methods { Questions, Spy }
import ./helpers/model { Puzzle, Shape }
import ./helpers/odd_costs
import ./helpers/series { Series }

// Gives each node one of `guesses`. The steps are too cheap to overflow.
fn check<C: Cost + Equal>(cost_of: fn(Int) -> C, guesses: [C]) {
  seed = each(0..500)
  puzzle = Puzzle<C>.random(each(Shape.all), seed, cost_of)
  var rng = random.new(u64(seed))
  estimates = List.filled_by(puzzle.node_count(), _ => copy guesses[rng.below(guesses.size)])
  outcome = a_star(puzzle.start, puzzle.goals, n => puzzle.graph.outgoing(n), n => estimates[n])
  if puzzle.is_connected() {
    expect outcome is :found(route) and puzzle.all_routes().has(route)
  } else {
    expect outcome is :no_route
  }
}

test "no integer estimate changes whether there's a route" {
  check(odd_costs.number, [Int.min_value(), 0, 3, Int.max_value() - 3, Int.max_value()])
}

test "no float estimate changes whether there's a route" {
  check(roll => F64(roll) / 10.0, [0.0 / 0.0, -1.0, 0.3, F64.max_value(), F64.infinity()])
}

fn check_flat<C: Cost>(cost_of: fn(Int) -> C, estimate: C) {
  puzzle = Puzzle<C>.random(each(Shape.all), each(0..300), cost_of)
  Puzzle { graph, start, goals } = puzzle
  var plain = Spy {}, guided = Questions {}
  _ = plain.solve(:dijkstra, puzzle)
  _ = a_star(start, goals, n => guided.note(n, graph.outgoing(n)), _ => estimate)
  expect guided == plain.ahead
}

test "an estimate that's the same everywhere makes A* do just what Dijkstra does" {
  match each(0..3) {
    0 => check_flat(odd_costs.number, each(5, Int.max_value() - 5, Int.max_value()))
    1 => check_flat(roll => F32(roll), each(F32(0.1), F32(1e8), F32.max_value(), F32.infinity()))
    else => check_flat(odd_costs.peak, odd_costs.peak(each(4, 9)))
  }
}

test "a consistent estimate has no node asked about twice, however large it is" {
  puzzle = Puzzle<Int>.random(each(Shape.all), each(0..500), odd_costs.number)
  Puzzle { graph, start, goals } = puzzle
  horizon = 20
  floor = each(0, Int.max_value() - 2 * horizon, Int.max_value() - horizon)
  estimates = List.filled_by(puzzle.node_count(), node => {
    routes = Puzzle { ..puzzle, start: node }.all_routes()
    floor + min(routes.first()?.cost else horizon, horizon)
  })

  // With a goal that isn't there, the search goes on through every node.
  var spy = Questions {}
  _ = a_star(start, each(goals, [-1]), n => spy.note(n, graph.outgoing(n)), n => estimates[n])
  expect Set.of(spy.nodes).size == spy.nodes.size
}

// Notes the node that a flat estimate is asked about.
fn flat(edit asked: List<Int>, node: Int) -> Int {
  asked.push(node)
  0
}

test "the estimate isn't asked again when a cheaper way to a node turns up" {
  graph = Graph.of([(0, 1, 5), (0, 2, 1), (2, 1, 1)])
  budget: Size? = each(none, 1)
  var asked = List<Int>()
  var outcome = a_star(0, [1], n => graph.outgoing(n), n => flat(edit asked, n), budget)
  while outcome is :paused(search) {
    outcome = search.resume(n => graph.outgoing(n), n => flat(edit asked, n), budget)
  }

  expect outcome is :found(Route { nodes: [0, 2, 1], cost: 2 }) and asked == [1, 2]
}

test "it's asked once about each node of a dense graph" {
  var asked = List<Int>()
  series = Series { last: 1000 }
  expect a_star(0, [1000], n => series.outgoing(n), n => flat(edit asked, n))
    is :found(Route { cost: 1000, .. })
  expect asked.size == 1000
  expect asked == List.filled_by(1000, at => at + 1)
}
