// Compares each method with exhaustive search, for each kind of cost.

import wayfinder { Cost }
import ./helpers/methods { Method, Spy }
import ./helpers/model { Puzzle, Shape }
import ./helpers/odd_costs

const seeds = 2000

fn check<C: Cost + Equal>(cost_of: fn(Int) -> C) {
  puzzle = Puzzle<C>.random(each(Shape.all), each(0..seeds), cost_of)
  var spy = Spy {}
  method = each(Method.all)
  puzzle.expect_cheapest(spy.solve(method, puzzle))

  // Only an estimate gives a reason to ask a function about a node again.
  for asked in [spy.ahead.nodes, spy.behind.nodes] {
    expect method == :a_star or Set.of(asked).size == asked.size
  }
}

test "the route is the cheapest, by numbers" { check(odd_costs.number) }
test "the route is the cheapest, by its worst step" { check(odd_costs.peak) }
test "the route is the cheapest, when addition isn't commutative" { check(odd_costs.word) }
test "the route is the cheapest, when unequal costs tie" { check(odd_costs.ticket) }
test "the route is the cheapest, when others overflow" { check(odd_costs.huge) }

test "with floats, the route is real, and the cheapest to within rounding" {
  puzzle = Puzzle<F64>.random(each(Shape.all), each(0..seeds), odd_costs.rough)
  var spy = Spy {}
  method = each(Method.all)
  answer = spy.solve(method, puzzle)

  // Only Dijkstra's search makes every sum in the order that the model does.
  if method != :dijkstra and answer is :found(route) {
    routes = puzzle.all_routes()
    slack = route.cost * F64(puzzle.node_count()) * F64.epsilon()
    expect routes.any(real => real.nodes == route.nodes and (real.cost - route.cost).abs() <= slack)
    expect (route.cost - routes[0].cost).abs() <= slack
  } else {
    puzzle.expect_cheapest(answer)
  }
}
