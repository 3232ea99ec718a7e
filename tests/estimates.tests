// Runs A* with estimates at the limits of their type.

import random
import wayfinder { Cost, a_star }
import ./model { Puzzle, Shape }
import ./odd_costs

// Gives each node one of `guesses`. The steps are too cheap to overflow.
fn check<C: Cost + Equal>(cost_of: fn(Int) -> C, guesses: [C]) {
  seed = each(0..500)
  puzzle = Puzzle<C>.random(each(Shape.all), seed, cost_of)
  var rng = random.new(u64(seed))
  estimates = List.filled_by(puzzle.node_count(), _ => copy guesses[rng.below(guesses.size)])
  outcome = a_star(puzzle.start, puzzle.goals, n => puzzle.graph.outgoing(n), n => estimates[n])
  if puzzle.is_connected() {
    expect outcome is :found(route) and puzzle.all_routes().has(route)
  } else {
    expect outcome is :no_route
  }
}

test "no integer estimate changes whether there's a route" {
  check(odd_costs.number, [Int.min_value(), 0, 3, Int.max_value() - 3, Int.max_value()])
}

test "no float estimate changes whether there's a route" {
  check(roll => F64(roll) / 10.0, [0.0 / 0.0, -1.0, 0.3, F64.max_value(), F64.infinity()])
}
