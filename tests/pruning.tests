// Gives searches so many ways to better that they have to prune their labels, again and again.

import ./helpers/graphs { cluttered }
import ./helpers/methods { Method, Spy }
import ./helpers/model { Puzzle, Shape }
import ./helpers/odd_costs { Peak }
import ./helpers/offers { offer, random_limits }
import ./helpers/rankings { rank_all }

test "dearer parallel steps change neither a search's answer, its expansions nor its pauses" {
  seed = each(0..500)
  puzzle = Puzzle<Int>.random(each(Shape.all), seed, odd_costs.number)
  graph = cluttered(puzzle.graph, seed, (cost, extra) => cost + extra)
  method = each(Method.all)
  var plain = Spy.with_small_budgets(seed), pruned = copy plain
  expect pruned.solve_with(method, puzzle, graph, graph) == plain.solve(method, puzzle)
  expect pruned == plain
}

test "nor do they change a ranking" {
  seed = each(0..200)
  puzzle = Puzzle<Int>.random(each(Shape.all), seed, odd_costs.number)
  graph = cluttered(puzzle.graph, seed, (cost, extra) => cost + extra)
  var plain = Spy.with_small_budgets(seed), pruned = copy plain
  expect rank_all(Puzzle { ..puzzle, graph }, edit pruned) == rank_all(puzzle, edit plain)
  expect pruned == plain
}

test "nor do they change varied routes" {
  seed = each(0..500)
  puzzle = Puzzle<Int>.random(each(Shape.all), seed, odd_costs.number)
  graph = cluttered(puzzle.graph, seed, (cost, extra) => cost + extra)
  limits = random_limits(puzzle, seed)
  var plain = Spy.with_small_budgets(seed), pruned = copy plain
  expect offer(edit pruned, Puzzle { ..puzzle, graph }, 9, _ => limits)
    == offer(edit plain, puzzle, 9, _ => limits)
  expect pruned == plain
}

// With these costs, the best meeting of a bidirectional search may have a half that has been
// beaten.
test "the route is still the cheapest, by its worst step" {
  seed = each(0..1000)
  puzzle = Puzzle<Peak>.random(each(Shape.all), seed, roll => Peak { height: 3 * roll })
  graph = cluttered(puzzle.graph, seed, (cost, extra) => Peak { height: cost.height + extra })
  var spy = Spy {}
  puzzle.expect_cheapest(spy.solve_with(each(Method.all), puzzle, graph, graph))
}
