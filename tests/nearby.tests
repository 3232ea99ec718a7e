// An alternative should depend only on the part of the graph that's within its cost of the start.

import random
import wayfinder { Route, Step, alternatives, cheapest_routes }
import ./helpers/graphs { Edge }
import ./helpers/grids { Cell, around, neighbors, unit_steps }
import ./helpers/model { Puzzle, Shape }
import ./helpers/odd_costs

// Counts a search's expansions, and stops one that would take too many.
data Meter { limit: Int, spent: Int = 0 }

fn Meter.note<N: Owned, C: Owned>(edit self, take steps: List<Step<N, C>>) -> List<Step<N, C>> {
  @spent += 1
  expect @spent <= @limit
  steps
}

fn moves(number: Int) -> List<Step<Int, Int>> {
  [Step { node: number + 1, cost: 1 }, Step { node: number * 2, cost: 2 }]
}

fn among_numbers(goals: [Int], count: Size) -> List<Route<Int, Int>> {
  var meter = Meter { limit: 100_000 }
  cheapest_routes(1, goals, number => meter.note(moves(number)), count)
}

// Takes routes one at a time, with a budget of 1 for each call.
fn slowly_among_numbers(goals: [Int], count: Size) -> List<Route<Int, Int>> {
  var meter = Meter { limit: 100_000 }, routes = List<Route<Int, Int>>()
  var ranking = alternatives(1, goals, moves, budget: 1)
  while routes.size < count {
    search = match take ranking {
      :found(route, rest) => {
        routes.push(route)
        rest
      }
      :paused(rest) => rest
      :no_route => panic("the numbers never end")
    }

    ranking = search.resume(number => meter.note(moves(number)), budget: 1)
  }

  routes
}

test "an endless graph gives the alternatives that it has" {
  two = among_numbers([11], 2)
  expect two.map(route => route.cost) == [7, 7]
  expect two.map(route => route.nodes).sorted() == [[1, 2, 3, 4, 5, 10, 11], [1, 2, 4, 5, 10, 11]]

  seven = among_numbers([11], 7)
  expect seven.map(route => route.cost) == [7, 7, 8, 8, 9, 10, 10]
  expect seven[4].nodes == [1, 2, 3, 6, 7, 8, 9, 10, 11]
}

test "looking for one more than it has pauses" {
  var ranking = alternatives(1, [11], moves, budget: 1000)
  for _ in 0..7 {
    :found(_, rest) = take ranking else panic("there are seven routes")
    ranking = rest.resume(moves, budget: 1000)
  }

  expect ranking is :paused(_)
}

test "it gives the very same ones with a budget of 1" {
  routes = among_numbers([11, 40], 25)
  expect routes.map(route => route.cost) == [
    7, 7, 8, 8, 9, 10, 10, 10, 10, 11, 11, 12, 12, 12, 13, 13, 13, 13, 13, 13, 13, 14, 14, 14, 14,
  ]
  expect slowly_among_numbers([11, 40], 25) == routes
}

test "a goal with one door has alternatives on an endless grid" {
  walls = [(3, 1), (3, 3), (4, 2)]
  var meter = Meter { limit: 100_000 }
  routes = cheapest_routes(
    (0, 0),
    [(3, 2)],
    cell => meter.note(unit_steps(around(cell).filter(it => not walls.has(it)))),
    7,
  )

  expect routes.map(route => route.cost) == [5, 5, 5, 5, 5, 5, 7]
  expect routes.all(route => route.nodes[route.nodes.size - 2] == (2, 2))
}

const indoors: Cell = (-1, -1)

fn past_a_door(cell: Cell) -> List<Step<Cell, Int>> {
  var steps = unit_steps(neighbors(cell, 2000))
  if cell == (1003, 1003) { steps.push(Step { node: indoors, cost: 1 }) }
  steps
}

test "short alternatives to a goal with one door don't search a large map" {
  var meter = Meter { limit: 999_999 }
  routes = cheapest_routes((1000, 1000), [indoors], cell => meter.note(past_a_door(cell)), 100)
  expect routes.map(route => route.cost) == List.filled(20, 7) + List.filled(80, 9)
}

// A step leads from 0 straight to the goal, and to each of two roads that go there the long way.
fn by_either_road(cell: Cell) -> List<Step<Cell, Int>> {
  (mile, road) = cell
  if mile == 0 {
    return [indoors, (1, 1), (1, 2)].map(node => Step { node, cost: 1 })
  }

  [Step { node: if mile == 1000 * road { indoors } else { (mile + 1, road) }, cost: 1 }]
}

test "alternatives that are far longer than the first route take only a few searches each" {
  var meter = Meter { limit: 15_000 }
  routes = cheapest_routes((0, 0), [indoors], cell => meter.note(by_either_road(cell)), 9)
  expect routes.map(route => route.cost) == [1, 1001, 2001]
}

// A puzzle with steps out of town, each dearer than any route that's wanted. They lead to the
// negative numbers, which make a road that's so long, or else endless.
data Region { town: Puzzle<Int>, length: Int?, toll: Int }

fn Region.steps(self, node: Int) -> List<Step<Int, Int>> {
  var steps = @town.graph.outgoing(node)
  if node < 0 and -node != @length { steps.push(Step { node: node - 1, cost: @toll }) }
  steps
}

// Some of those steps go straight to a goal, so a route may be known that's far too costly.
fn with_exits(puzzle: Puzzle<Int>, dearest: Int, seed: Int) -> Puzzle<Int> {
  var town = copy puzzle, rng = random.new(u64(seed) + 1)
  for _ in 0..=rng.below(6) {
    from = rng.below(puzzle.node_count())
    to = if rng.below(4) == 0 { puzzle.goals[0] } else { -1 - rng.below(3) }
    town.graph.edges.push(Edge { from, to, cost: dearest + 1 + 1000 * rng.below(2) })
  }

  town
}

test "neither the alternatives nor their effort depend on how much lies beyond their cost" {
  seed = each(0..500)
  puzzle = Puzzle<Int>.random(each(Shape.all), seed, odd_costs.number)
  var seen = Set<List<Int>>()
  wanted = copy puzzle.all_routes().filter(route => seen.add(route.nodes)).first_items(1 + seed % 9)
  dearest = wanted.last()?.cost else return
  town = with_exits(puzzle, dearest, seed)
  toll = each(0, 1)

  // That's a few searches of the town for each node of each route.
  limit = 8 * puzzle.node_count() * wanted.sum(route => route.nodes.size)
  endless = Region { town, length: none, toll }
  var meter = Meter { limit }
  routes = cheapest_routes(0, town.goals, node => meter.note(endless.steps(node)), wanted.size)
  expect routes.map(route => route.cost) == wanted.map(route => route.cost)
  expect Set.of(routes.map(route => route.nodes)).size == wanted.size
  expect routes.all(route => puzzle.all_routes().has(route))

  finite = Region { town, length: 1000, toll }
  var again = Meter { limit }
  expect cheapest_routes(0, town.goals, n => again.note(finite.steps(n)), wanted.size) == routes
  expect again == meter
}
