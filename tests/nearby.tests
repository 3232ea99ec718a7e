// An alternative should depend only on the part of the graph that's within its cost of the start.

import wayfinder { Route, Step, alternatives, cheapest_routes }

// Counts a search's expansions, and stops one that would take too many.
data Meter { limit: Int, spent: Int = 0 }

fn Meter.note<N: Owned, C: Owned>(edit self, take steps: List<Step<N, C>>) -> List<Step<N, C>> {
  @spent += 1
  expect @spent <= @limit
  steps
}

fn moves(number: Int) -> List<Step<Int, Int>> {
  [Step { node: number + 1, cost: 1 }, Step { node: number * 2, cost: 2 }]
}

fn among_numbers(goals: [Int], count: Size) -> List<Route<Int, Int>> {
  var meter = Meter { limit: 100_000 }
  cheapest_routes(1, goals, number => meter.note(moves(number)), count)
}

// Takes routes one at a time, with a budget of 1 for each call.
fn slowly_among_numbers(goals: [Int], count: Size) -> List<Route<Int, Int>> {
  var meter = Meter { limit: 100_000 }, routes = List<Route<Int, Int>>()
  var ranking = alternatives(1, goals, moves, budget: 1)
  while routes.size < count {
    search = match take ranking {
      :found(route, rest) => {
        routes.push(route)
        rest
      }
      :paused(rest) => rest
      :no_route => panic("the numbers never end")
    }

    ranking = search.resume(number => meter.note(moves(number)), budget: 1)
  }

  routes
}

test "an endless graph gives the alternatives that it has" {
  two = among_numbers([11], 2)
  expect two.map(route => route.cost) == [7, 7]
  expect two.map(route => route.nodes).sorted() == [[1, 2, 3, 4, 5, 10, 11], [1, 2, 4, 5, 10, 11]]

  seven = among_numbers([11], 7)
  expect seven.map(route => route.cost) == [7, 7, 8, 8, 9, 10, 10]
  expect seven[4].nodes == [1, 2, 3, 6, 7, 8, 9, 10, 11]
}

test "looking for one more than it has pauses" {
  var ranking = alternatives(1, [11], moves, budget: 1000)
  for _ in 0..7 {
    :found(_, rest) = take ranking else panic("there are seven routes")
    ranking = rest.resume(moves, budget: 1000)
  }

  expect ranking is :paused(_)
}

test "it gives the very same ones with a budget of 1" {
  routes = among_numbers([11, 40], 25)
  expect routes.map(route => route.cost) == [
    7, 7, 8, 8, 9, 10, 10, 10, 10, 11, 11, 12, 12, 12, 13, 13, 13, 13, 13, 13, 13, 14, 14, 14, 14,
  ]
  expect slowly_among_numbers([11, 40], 25) == routes
}

type Cell = (Int, Int)

fn around(cell: Cell, is_open: fn(Cell) -> Bool) -> List<Step<Cell, Int>> {
  (x, y) = cell
  [(x + 1, y), (x, y + 1), (x - 1, y), (x, y - 1)].filter(is_open)
    .map(node => Step { node, cost: 1 })
}

test "a goal with one door has alternatives on an endless grid" {
  walls = [(3, 1), (3, 3), (4, 2)]
  var meter = Meter { limit: 100_000 }
  routes =
    cheapest_routes((0, 0), [(3, 2)], cell => meter.note(around(cell, it => not walls.has(it))), 7)
  expect routes.map(route => route.cost) == [5, 5, 5, 5, 5, 5, 7]
  expect routes.all(route => route.nodes[route.nodes.size - 2] == (2, 2))
}

const indoors: Cell = (-1, -1)

fn past_a_door(cell: Cell) -> List<Step<Cell, Int>> {
  var steps = around(cell, ((x, y)) => 0 <= x < 2000 and 0 <= y < 2000)
  if cell == (1003, 1003) { steps.push(Step { node: indoors, cost: 1 }) }
  steps
}

test "short alternatives to a goal with one door don't search a large map" {
  var meter = Meter { limit: 999_999 }
  routes = cheapest_routes((1000, 1000), [indoors], cell => meter.note(past_a_door(cell)), 100)
  expect routes.map(route => route.cost) == List.filled(20, 7) + List.filled(80, 9)
}
