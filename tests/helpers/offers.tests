// Runs a search for varied routes through all of its pauses, and records what it asked.

import random
import wayfinder { Cost, Limits, varied_routes }
import ./endings { Offer, ending_of }
import ./graphs { Graph, pairs_of, total }
import ./methods { Spy }
import ./model { Puzzle }

pub fn offer<C: Cost>(
  edit spy: Spy,
  puzzle: Puzzle<C>,
  count: Size,
  limits: fn(C) -> Limits<C>,
) -> Offer<C> {
  offer_with(edit spy, puzzle, puzzle.graph, count, limits)
}

// Takes the incoming steps from another graph.
pub fn offer_with<C: Cost>(
  edit spy: Spy,
  puzzle: Puzzle<C>,
  backward: Graph<C>,
  count: Size,
  limits: fn(C) -> Limits<C>,
) -> Offer<C> {
  ending: Offer<C> = run(edit spy, puzzle, backward, count, limits) catch problem {
    ending_of(problem)
  }

  spy.end_call()
  ending
}

fn run<C: Cost>(
  edit spy: Spy,
  puzzle: Puzzle<C>,
  backward: Graph<C>,
  count: Size,
  limits: fn(C) -> Limits<C>,
) -> Offer<C> {
  Puzzle { graph, start, goals } = puzzle
  var selection = varied_routes(
    start,
    goals,
    n => spy.ahead.note(n, graph.outgoing(n)),
    n => spy.behind.note(n, backward.incoming(n)),
    count,
    limits,
    spy.budget(),
  )

  while selection is :paused(search) {
    spy.end_call()
    selection = search.resume(
      n => spy.ahead.note(n, graph.outgoing(n)),
      n => spy.behind.note(n, backward.incoming(n)),
      limits,
      spy.budget(),
    )
  }

  if selection is :found(routes) { :found(routes) } else { :no_route }
}

// The ceiling is what one route costs, and the overlap is what some or all of another's steps do,
// so that candidates often meet them exactly.
pub fn random_limits<C: Cost>(puzzle: Puzzle<C>, seed: Int) -> Limits<C> {
  var rng = random.new(u64(seed) + 2)
  routes = puzzle.all_routes()
  if routes.is_empty() { return Limits { ceiling: C.zero(), overlap: C.zero() } }

  ceiling = routes[max(rng.below(routes.size), rng.below(routes.size))].cost
  chance = rng.below(5)
  some_steps = pairs_of(routes[rng.below(routes.size)].nodes).filter(_ => rng.below(4) < chance)
  Limits { ceiling, overlap: total(puzzle.graph, some_steps) else panic("the whole route fits") }
}
