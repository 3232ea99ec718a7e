import wayfinder { Cost, Limits, Route, Step, varied_routes }
import ./helpers/endings { Offer }
import ./helpers/graphs { Graph }
import ./helpers/methods { Questions, Spy }
import ./helpers/model { Puzzle }
import ./helpers/offers { offer }

const town: List<(Int, Int, Int)> = [
  (0, 1, 40),
  (1, 2, 20),
  (2, 9, 40),
  (1, 3, 10),
  (3, 2, 11),
  (1, 4, 30),
  (4, 9, 40),
  (0, 5, 60),
  (5, 9, 60),
  (5, 6, 30),
  (6, 9, 33),
  (0, 9, 150),
]

// Searches from 0, both without a budget and with a budget of 1 for every call.
fn search<C: Cost>(
  edges: [(Int, Int, C)],
  limits: fn(C) -> Limits<C>,
  goals: [Int] = [9],
  count: Size = 5,
) -> Offer<C> {
  var spy = each(Spy {}, Spy { budgets: List.filled(100, Size(1)) })
  offer(edit spy, Puzzle { graph: Graph.of(edges), start: 0, goals }, count, limits)
}

fn found<C: Cost>(routes: [(List<Int>, C)]) -> Offer<C> {
  :found(routes.map(((nodes, cost)) => Route { nodes, cost }))
}

fn a_quarter_and_half(cheapest: Int) -> Limits<Int> {
  Limits { ceiling: cheapest + cheapest / 4, overlap: cheapest / 2 }
}

test "a route is left out if it shares too much with any before it" {
  routes: List<(List<Int>, Int)> = [([0, 1, 2, 9], 100), ([0, 1, 4, 9], 110), ([0, 5, 9], 120)]
  count = Size(each(0..=5))
  expect search(town, a_quarter_and_half, count: count) == found(routes.first_items(count))
}

test "a route may reach either limit, but not pass it" {
  expect search(town, _ => Limits { ceiling: 150, overlap: 40 })
    == found<Int>([([0, 1, 2, 9], 100), ([0, 1, 4, 9], 110), ([0, 5, 9], 120), ([0, 9], 150)])
  expect search(town, _ => Limits { ceiling: 149, overlap: 39 })
    == found<Int>([([0, 1, 2, 9], 100), ([0, 5, 9], 120)])
}

test "the cheapest route is given whatever the limits are" {
  (ceiling, overlap) = each((99, 100), (150, -1), (-1, 100))
  expect search(town, _ => Limits { ceiling, overlap }) == found<Int>([([0, 1, 2, 9], 100)])
}

test "no route is given twice, or makes two detours" {
  edges = [(0, 1, 10), (1, 9, 10), (0, 2, 5), (2, 1, 6), (1, 3, 5), (3, 9, 7)]
  expect search(edges, _ => Limits { ceiling: 100, overlap: 100 })
    == found<Int>([([0, 1, 9], 20), ([0, 2, 1, 9], 21), ([0, 1, 3, 9], 22)])
}

const dead_end: List<(Int, Int, Int)> = [(0, 1, 5), (1, 9, 5), (1, 2, 1), (2, 1, 1)]

test "a trip down a dead end and back isn't a route" {
  expect search(dead_end, _ => Limits { ceiling: 100, overlap: 100 })
    == found<Int>([([0, 1, 9], 10)])
}

test "there's no route to a goal that's out of reach, or to no goals" {
  limits = Limits { ceiling: 100, overlap: 100 }
  expect search(dead_end, _ => limits, goals: [7]) is :no_route
  expect search(dead_end, _ => limits, goals: []) is :no_route
}

test "an infinite limit is no limit, and a NaN admits no second route" {
  infinite = F64.infinity()
  edges = [(0, 1, 7.0), (0, 1, 2.0), (1, 8, 2.0), (8, 9, 1.0), (1, 9, 4.0), (0, 9, infinite)]
  routes: List<(List<Int>, F64)> = [([0, 1, 8], 4.0), ([0, 1, 9], 6.0)]
  (ceiling, overlap, given) =
    each((infinite, 2.0, 2), (infinite, infinite, 2), (F64.nan(), 2.0, 1), (infinite, F64.nan(), 1))

  expect search(edges, _ => Limits { ceiling, overlap }, goals: [8, 9]) == found(routes[..given])
}

fn walk_or_leap(node: Int, by: Int) -> List<Step<Int, Int>> {
  [Step { node: node + by, cost: 2 }, Step { node: node + 2 * by, cost: 5 }]
}

test "the ceiling ends the search of an endless graph" {
  budget = each<Size?>(none, 1)
  limits = Limits { ceiling: 5, overlap: 0 }
  var ahead = Questions {}, behind = Questions {}
  var selection = varied_routes(
    0,
    [2],
    n => ahead.note(n, walk_or_leap(n, 1)),
    n => behind.note(n, walk_or_leap(n, -1)),
    5,
    _ => limits,
    budget,
  )

  while selection is :paused(rest) {
    selection = rest.resume(
      n => ahead.note(n, walk_or_leap(n, 1)),
      n => behind.note(n, walk_or_leap(n, -1)),
      _ => limits,
      budget,
    )
  }

  expect selection
    is :found([Route { nodes: [0, 1, 2], cost: 4 }, Route { nodes: [0, 2], cost: 5 }])
  expect ahead.nodes == [0, 1] and behind.nodes == [2, 1]
}

fn in_floats(steps: [Step<Int, Int>]) -> List<Step<Int, F64>> {
  steps.map(step => Step { node: step.node, cost: F64(step.cost) })
}

test "with an infinite ceiling, only the budget or a count of 1 ends it" {
  count = Size(each(1, 2))
  var ahead = Questions {}, behind = Questions {}
  selection = varied_routes(
    0,
    [2],
    n => ahead.note(n, in_floats(walk_or_leap(n, 1))),
    n => behind.note(n, in_floats(walk_or_leap(n, -1))),
    count,
    _ => Limits { ceiling: F64.infinity(), overlap: 0.0 },
    1000,
  )

  if count == 1 {
    expect selection is :found(routes) and routes == [Route { nodes: [0, 1, 2], cost: 4.0 }]
  } else {
    expect selection is :paused(_) and ahead.nodes.size + behind.nodes.size == 1000
  }
}

test "a cost that doesn't fit is only a failure if there's no first route" {
  most = Int.max_value()
  limits = Limits { ceiling: most, overlap: most }
  expect search([(0, 9, 5), (1, 9, 1), (0, 1, most)], _ => limits) == found<Int>([([0, 9], 5)])
  expect search([(1, 9, 1), (0, 1, most)], _ => limits) is :overflow
}

test "a negative step fails the search, even after the first route" {
  edges = [(0, 9, 5), (0, 1, 4), (1, 2, -1), (2, 9, 4)]
  expect search(edges, _ => Limits { ceiling: 10, overlap: 10 }) is :negative_step(1, 2)
}

test "a start that's a goal is the only route" {
  expect search(town, _ => Limits { ceiling: 999, overlap: 999 }, goals: [9, 0])
    == found<Int>([([0], 0)])
}

test "a loop that costs nothing hides no route" {
  edges = [(0, 9, 1), (2, 1, 0), (1, 2, 0), (1, 1, 0), (0, 1, 1), (1, 9, 1), (1, 0, 0)]
  expect search(edges, _ => Limits { ceiling: 9, overlap: 9 })
    == found<Int>([([0, 9], 1), ([0, 1, 9], 2)])
}
