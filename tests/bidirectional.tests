import wayfinder { Bidirectional, Cost, Outcome, Route, bidirectional }
import ./helpers/graphs { Graph }
import ./helpers/lines { road, road_back }
import ./helpers/methods { Spy }
import ./helpers/model { Puzzle }
import ./helpers/odd_costs { Word }

fn search<C: Cost>(graph: Graph<C>, goals: [Int]) -> Outcome<Int, C, Bidirectional<Int, C>> {
  bidirectional(0, goals, node => graph.outgoing(node), node => graph.incoming(node))
}

test "the first meeting needn't be the cheapest" {
  graph = Graph.of([(0, 1, 6), (1, 4, 6), (0, 2, 4), (2, 3, 3), (3, 4, 4)])
  expect search(graph, [4]) is :found(Route { nodes: [0, 2, 3, 4], cost: 11 })
}

test "the start can be a goal, and there can be no goals" {
  graph = Graph.of([(0, 1, 1)])
  expect search(graph, [1, 0]) is :found(Route { nodes: [0], cost: 0 })
  expect search(graph, []) is :no_route
}

test "the backward half adds its costs in the order that they're traveled" {
  graph = Graph.of(List.filled_by(6, i => (i, i + 1, Word { letters: "abcdef"[i..i + 1] })))
  expect search(graph, [6]) is :found(Route { cost: Word { letters: "abcdef" }, .. })
}

test "the test for when to stop adds its costs in that order too" {
  // The fronts come to be "a" and "b", when the best route so far is "ba".
  edges = [(0, 1, "a"), (1, 2, ""), (2, 3, "b"), (0, 3, "ba")]
  graph = Graph.of(edges.map(((from, to, letters)) => (from, to, Word { letters })))
  expect search(graph, [3]) is :found(Route { nodes: [0, 1, 2, 3], .. })
}

test "a negative step is reported in its own direction, from either side" {
  expect search(Graph.of([(0, 1, -1), (1, 2, 1)]), [2]) fails :negative_step(0, 1)
  expect search(Graph.of([(0, 1, 1), (1, 2, -1)]), [2]) fails :negative_step(1, 2)
}

test "halves that each fit can overflow together" {
  half = Int.max_value() / 2 + 1
  expect search(Graph.of([(0, 1, half), (1, 2, half)]), [2]) fails :overflow
}

test "a goal that's walled in is noticed, though the start has endless room" {
  walled = Graph.of([(-2, -1, 1), (-3, -1, 1)])
  outcome = bidirectional(0, [-1], road, n => walled.incoming(n), 6)
  expect outcome is :no_route
}

test "a start that's walled in is noticed, though endless room leads to the goal" {
  walled = Graph.of([(0, 1, 1), (0, 2, 1)])
  outcome = bidirectional(0, [-1], n => walled.outgoing(n), road_back, 6)
  expect outcome is :no_route
}

test "the two ends take turns, whichever is cheaper and wherever the search pauses" {
  (first_cost, second_cost) = each((1, 100), (100, 1), (0, 0))
  graph =
    Graph.of(List.filled_by(40, i => (i, i + 1, if i < 20 { first_cost } else { second_cost })))
  var spy = Spy { budgets: List.filled(40, Size(each(1, 2, 3, 40))) }
  expect spy.solve(:bidirectional, Puzzle { graph, start: 0, goals: [40] }) is :found(_)
  expect spy.ahead.nodes == List.filled_by(20, i => i)
  expect spy.behind.nodes == List.filled_by(20, i => 40 - i)
}

test "an end that has been searched in full rules out a route, though the other overflowed" {
  most = Int.max_value()
  costly_start = [(0, 1, most), (1, 2, 1), (1, 3, 0), (8, 9, 1)]
  costly_goal = [(8, 9, most), (7, 8, 1), (6, 8, 0), (0, 1, 1), (1, 2, 1)]
  expect search(Graph.of(costly_start), [9]) is :no_route
  expect search(Graph.of(costly_goal), [9]) is :no_route
}
