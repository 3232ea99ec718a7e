import wayfinder { Cost, Route, SearchError, alternatives, cheapest_routes }
import ./helpers/graphs { Graph }
import ./helpers/lines { hop_or_skip }
import ./helpers/methods { Spy }
import ./helpers/model { Puzzle, Shape, is_tie }
import ./helpers/odd_costs
import ./helpers/rankings { collect, rank_all }

fn ranked(graph: Graph<Int>, goals: [Int], count: Size) -> List<(List<Int>, Int)> {
  cheapest_routes(0, goals, node => graph.outgoing(node), count).map(it => (it.nodes, it.cost))
}

test "routes come cheapest first, until the count is met or there are no more" {
  graph = Graph.of([(0, 1, 1), (0, 2, 4), (1, 2, 1), (2, 1, 1), (1, 3, 7), (2, 3, 1)])
  expect ranked(graph, [3], 9)
    == [([0, 1, 2, 3], 3), ([0, 2, 3], 5), ([0, 1, 3], 8), ([0, 2, 1, 3], 12)]
  expect ranked(graph, [3], 2) == [([0, 1, 2, 3], 3), ([0, 2, 3], 5)]
  expect ranked(graph, [3], 0) == [] and ranked(graph, [], 9) == []
}

test "a route ends at the first goal that it reaches" {
  graph = Graph.of([(0, 1, 1), (1, 2, 1), (0, 2, 5)])
  expect ranked(graph, [1, 2], 9) == [([0, 1], 1), ([0, 2], 5)]
  expect ranked(graph, [0, 2], 9) == [([0], 0)]
}

test "of two alternatives that tie, the one that was found first comes first" {
  graph = Graph.of([(0, 1, 1), (1, 4, 1), (0, 2, 2), (2, 4, 2), (1, 3, 1), (3, 4, 2)])
  expect ranked(graph, [4], 9) == [([0, 1, 4], 2), ([0, 2, 4], 4), ([0, 1, 3, 4], 4)]
}

test "parallel steps make one route, at the cheaper cost" {
  expect ranked(Graph.of([(0, 1, 5), (0, 1, 2)]), [1], 9) == [([0, 1], 2)]
}

test "a route can fork from the last step but one of a long route" {
  graph = Graph.of(List.filled_by(14, node => (node, node + 1, 1)) + [(12, 14, 5)])
  expect ranked(graph, [14], 9).map(route => route.1) == [14, 17]
}

test "a negative step that only an alternative meets is reported" {
  graph = Graph.of([(0, 2, 1), (0, 1, 5), (1, 2, -1)])
  expect ranked(graph, [2], 1) == [([0, 2], 1)]
  expect ranked(graph, [2], 2) fails :negative_step(1, 2)
}

test "a negative step back to an earlier part of the route is reported" {
  // The search that forks at 2 is shown the step from 4 to 1, which makes [0, 4, 1, 2, 3] cost -48.
  graph =
    Graph.of([(0, 1, 1), (1, 2, 1), (2, 3, 1), (0, 3, 20), (0, 4, 50), (2, 4, 5), (4, 1, -100)])
  expect ranked(graph, [3], 2) fails :negative_step(4, 1)
}

test "two copies of a search each give the next route" {
  graph = Graph.of([(0, 1, 1), (1, 3, 1), (0, 2, 2), (2, 3, 2), (0, 3, 9)])
  :found(first, rest) = alternatives(0, [3], n => graph.outgoing(n)) else panic("0 leads to 3")
  expect first == Route { nodes: [0, 1, 3], cost: 2 }
  for search in [copy rest, rest] {
    expect search.resume(n => graph.outgoing(n)) is :found(Route { nodes: [0, 2, 3], cost: 4 }, _)
  }
}

test "a dead end that overflows fails a ranking only once its routes have been given" {
  graph = Graph.of([(0, 1, 1), (1, 2, 1), (1, 3, Int.max_value())])
  expect ranked(graph, [2], 1) == [([0, 1, 2], 2)]
  expect ranked(graph, [2], 2) fails :overflow

  :found(first, rest) = alternatives(0, [2], n => graph.outgoing(n)) else panic("0 leads to 2")
  expect first == Route { nodes: [0, 1, 2], cost: 2 }
  expect rest.resume(n => graph.outgoing(n)) fails :overflow
}

test "a budget ends the search for an alternative that an endless graph doesn't have" {
  :found(_, rest) = alternatives(0, [1], hop_or_skip) else panic("0 leads to 1")
  expect rest.resume(hop_or_skip, budget: 1000) is :paused(_)
}

fn failure_of(puzzle: Puzzle<Int>, take spy: Spy) -> SearchError<Int>? {
  var routes = List<Route<Int, Int>>()
  collect(puzzle, edit spy, edit routes) catch problem { return problem }
  none
}

test "pausing doesn't change which negative step a ranking names" {
  seed = each(0..500)
  puzzle = Puzzle<Int>.random(each(Shape.all), seed, roll => roll - 1)
  expect failure_of(puzzle, Spy.with_small_budgets(seed)) == failure_of(puzzle, Spy {})
}

fn check<C: Cost + Equal>(cost_of: fn(Int) -> C) {
  seed = each(0..1000)
  puzzle = Puzzle<C>.random(each(Shape.all), seed, cost_of)
  var whole = Spy {}, paused = Spy.with_small_budgets(seed)
  ranked = rank_all(puzzle, edit whole)
  expect rank_all(puzzle, edit paused) == ranked and paused.ahead == whole.ahead

  // Asking for a number of routes gives the first of the same list.
  Puzzle { graph, start, goals } = puzzle
  if ranked.overflowed {
    expect cheapest_routes(
      start,
      goals,
      n => graph.outgoing(n),
      ranked.routes.size + 1,
    ) fails :overflow
  }

  count = if ranked.overflowed or seed % 2 == 0 { ranked.routes.size } else { Size(seed % 7) }
  expect cheapest_routes(start, goals, n => graph.outgoing(n), count)
    == ranked.routes.first_items(count)

  // Of the routes through the same nodes, only the cheapest counts.
  all_routes = puzzle.all_routes()
  var seen = Set<List<Int>>()
  expected = all_routes.filter(route => seen.add(route.nodes))
  expect ranked.routes.size == expected.size
  expect Set.of(ranked.routes.map(route => route.nodes)) == seen
  for rank, route in ranked.routes {
    expect all_routes.has(route) and is_tie(route.cost, expected[rank].cost)
  }

  // The list mustn't look complete if a route was left out for its cost.
  free = Puzzle { graph: Graph.of(graph.edges.map(edge => (edge.from, edge.to, 0))), start, goals }
  if free.all_routes().any(route => not seen.has(route.nodes)) { expect ranked.overflowed }
  if ranked.overflowed { expect puzzle.can_overflow() }
}

test "every route comes once and in order, by numbers" { check(odd_costs.number) }
test "every route comes once and in order, by its worst step" { check(odd_costs.peak) }

test "every route comes once and in order, when addition isn't commutative" {
  check(odd_costs.word)
}

test "every route comes once and in order, when unequal costs tie" { check(odd_costs.ticket) }
test "every route comes once and in order, when others overflow" { check(odd_costs.huge) }
test "every route comes once and in order, when sums round" { check(odd_costs.rough) }
