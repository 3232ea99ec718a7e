// Compares varied routes with exhaustive search. The model is written from what README.md says of
// varied routes, and shares no code with the package.

import random
import wayfinder { Cost, Limits, Route }
import ./helpers/graphs { Edge, Graph, pairs_of, total }
import ./helpers/methods { Spy }
import ./helpers/model { Puzzle, Shape, is_tie }
import ./helpers/odd_costs
import ./helpers/offers { offer, random_limits }

type Nodes = List<Int>

// The cheapest ways from a node to any of `ends` that pass through neither the start nor a goal.
fn cheapest_ways<C: Cost>(puzzle: Puzzle<C>, from: Int, ends: [Int]) -> List<Route<Int, C>> {
  edges =
    puzzle.graph.edges.filter(edge => edge.to != puzzle.start and not puzzle.goals.has(edge.from))
  ways = Puzzle { graph: Graph { edges }, start: from, goals: ends }.all_routes()
  ways.filter(way => is_tie(way.cost, ways[0].cost))
}

// Whether a candidate would be added to these routes.
fn is_admitted<C: Cost>(
  graph: Graph<C>,
  nodes: [Int],
  listed: [Route<Int, C>],
  limits: Limits<C>,
) -> Bool {
  Set.of(nodes).size == nodes.size
    and total(graph, pairs_of(nodes)) is some(cost)
    and cost.is_at_most(limits.ceiling)
    and listed.all(route => {
      taken = Set.of(pairs_of(route.nodes))
      share = total(graph, pairs_of(nodes).filter(pair => taken.has(pair)))
      route.nodes != nodes and share is some(sum) and sum.is_at_most(limits.overlap)
    })
}

// For each step that makes a candidate, the forms which that can take. There are several if ways
// tie, and the search may consider any one.
fn candidates<C: Cost>(puzzle: Puzzle<C>) -> List<List<Nodes>> {
  to = List.filled_by(puzzle.node_count(), node => cheapest_ways(puzzle, puzzle.start, [node]))
  from = List.filled_by(puzzle.node_count(), node => cheapest_ways(puzzle, node, puzzle.goals))
  puzzle.graph.edges
    .filter(edge => not puzzle.goals.has(edge.from))
    .map(edge => to[edge.from].flat_map(way => from[edge.to].map(rest => way.nodes + rest.nodes)))
    .filter(forms => not forms.is_empty())
}

fn expect_varied<C: Cost + Equal>(
  puzzle: Puzzle<C>,
  routes: [Route<Int, C>],
  count: Size,
  limits: Limits<C>,
) {
  graph = puzzle.graph
  real = puzzle.all_routes()
  possible = candidates(puzzle)
  expect 1 <= routes.size <= count
  puzzle.expect_cheapest(:found(routes[0]))

  for at in 1..routes.size {
    Route { nodes, cost } = routes[at]
    expect real.has(routes[at])
    expect total(graph, pairs_of(nodes)) is some(least) and is_tie(cost, least)
    expect possible.any(forms => forms.has(nodes))
    expect is_admitted(graph, nodes, routes[..at], limits)
    expect routes[at - 1].cost.is_at_most(cost)
  }

  // In its turn, each candidate was added, was refused, or found the list full.
  for forms in possible {
    expect forms.any(nodes => {
      cost = total(graph, pairs_of(nodes)) else return true
      listed = routes.filter(route => route.cost.is_at_most(cost))
      listed.size == count or not is_admitted(graph, nodes, listed, limits)
    })
  }
}

// Each function is asked about a node once at most, and only within `reach` of its own end.
fn expect_few_questions<C: Cost>(puzzle: Puzzle<C>, spy: Spy, reach: C) {
  for asked in [spy.ahead.nodes, spy.behind.nodes] { expect Set.of(asked).size == asked.size }
  for node in spy.ahead.nodes {
    expect cheapest_ways(puzzle, puzzle.start, [node])[0].cost.is_at_most(reach)
  }

  for node in spy.behind.nodes {
    expect cheapest_ways(puzzle, node, puzzle.goals)[0].cost.is_at_most(reach)
  }
}

fn check_puzzle<C: Cost + Equal>(puzzle: Puzzle<C>, seed: Int) {
  limits = random_limits(puzzle, seed)
  count = Size([2, 3, 99][seed % 3])
  var spy = Spy {}
  match offer(edit spy, puzzle, count, _ => limits) {
    :found(routes) => {
      expect_varied(puzzle, routes, count, limits)
      cheapest = routes[0].cost
      expect_few_questions(
        puzzle,
        spy,
        if cheapest.is_at_most(limits.ceiling) { limits.ceiling } else { cheapest },
      )
    }
    :no_route => puzzle.expect_cheapest(:no_route)
    :overflow => puzzle.expect_cheapest(:overflow)
    :negative_step(_, _) => panic("the model is only for steps that aren't negative")
  }
}

// Twelve crossings, three by four, with most of the streets between them. Some streets are doubled.
// This has far more candidates than the other shapes do.
fn streets<C: Cost>(seed: Int, cost_of: fn(Int) -> C) -> Puzzle<C> {
  var rng = random.new(u64(seed)), edges = List<Edge<C>>()
  for from in 0..12 {
    for to in 0..12 {
      if (from / 4 - to / 4).abs() + (from % 4 - to % 4).abs() != 1 { continue }
      for _ in 0..[0, 1, 1, 1, 1, 2][rng.below(6)] {
        edges.push(Edge { from, to, cost: cost_of(rng.below(10)) })
      }
    }
  }

  rng.shuffle(edit edges)
  Puzzle { graph: Graph { edges }, start: 0, goals: [11, 11 - rng.below(3)] }
}

fn check<C: Cost + Equal>(cost_of: fn(Int) -> C) {
  seed = each(0..1500)
  check_puzzle(Puzzle<C>.random(:dense, seed, cost_of), seed)
  if seed < 500 { check_puzzle(streets(seed, cost_of), seed) }
  if seed < 100 { check_puzzle(Puzzle<C>.random(:long, seed, cost_of), seed) }
}

test "varied routes match the model, by numbers" { check(odd_costs.number) }
test "varied routes match the model, by their worst steps" { check(odd_costs.peak) }
test "varied routes match the model, when addition isn't commutative" { check(odd_costs.word) }
test "varied routes match the model, when unequal costs tie" { check(odd_costs.ticket) }
test "varied routes match the model, when others overflow" { check(odd_costs.huge) }

test "varied routes match the model, when ways seldom tie" {
  seed = each(0..1000)
  var rng = random.new(u64(seed) + 1)
  check_puzzle(streets(seed, _ => rng.below(1_000_000)), seed)
}

test "with floats that round, varied routes are real, and keep to the limits to within rounding" {
  seed = each(0..1000)
  puzzle = streets(seed, odd_costs.rough)
  limits = random_limits(puzzle, seed)
  real = puzzle.all_routes()
  var spy = Spy {}
  :found(routes) = offer(edit spy, puzzle, 99, _ => limits) else {
    expect real.is_empty()
    return
  }

  slack = F64(puzzle.node_count()) * F64.epsilon()
  loose = Limits {
    ceiling: limits.ceiling * (1.0 + slack),
    overlap: limits.overlap * (1.0 + slack),
  }

  for at, Route { nodes, cost } in routes {
    expect real.any(route => route.nodes == nodes and (route.cost - cost).abs() <= cost * slack)
    if at > 0 {
      expect cost <= limits.ceiling and is_admitted(puzzle.graph, nodes, routes[..at], loose)
    }
  }
}
