// Compares each method with exhaustive search, for each kind of cost.

import wayfinder { Cost }
import ./methods { Method, Spy }
import ./model { Puzzle, Shape }
import ./odd_costs

const seeds = 2000

fn check<C: Cost + Equal>(cost_of: fn(Int) -> C) {
  puzzle = Puzzle<C>.random(each(Shape.all), each(0..seeds), cost_of)
  var spy = Spy {}
  puzzle.expect_cheapest(spy.solve(each(Method.all), puzzle))
}

test "the route is the cheapest, by numbers" { check(odd_costs.number) }
test "the route is the cheapest, by its worst step" { check(odd_costs.peak) }
test "the route is the cheapest, when addition isn't commutative" { check(odd_costs.word) }
test "the route is the cheapest, when unequal costs tie" { check(odd_costs.ticket) }
test "the route is the cheapest, when others overflow" { check(odd_costs.huge) }
