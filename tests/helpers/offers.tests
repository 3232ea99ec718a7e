// Runs a search for varied routes through all of its pauses, and records what it asked.

import wayfinder { Cost, Limits, Route, varied_routes }
import ./graphs { Graph }
import ./methods { Spy }
import ./model { Puzzle }

// How the search ended, with its failure as a value that can be compared.
pub type Offer<C> = found(List<Route<Int, C>>) | no_route | overflow | negative_step(Int, Int)

pub fn offer<C: Cost>(
  edit spy: Spy,
  puzzle: Puzzle<C>,
  count: Size,
  limits: fn(C) -> Limits<C>,
) -> Offer<C> {
  offer_with(edit spy, puzzle, puzzle.graph, count, limits)
}

// Takes the incoming steps from another graph.
pub fn offer_with<C: Cost>(
  edit spy: Spy,
  puzzle: Puzzle<C>,
  backward: Graph<C>,
  count: Size,
  limits: fn(C) -> Limits<C>,
) -> Offer<C> {
  ending = run(edit spy, puzzle, backward, count, limits) catch problem {
    match problem {
      :overflow => :overflow
      :negative_step(from, to) => :negative_step(from, to)
    }
  }

  spy.end_call()
  ending
}

fn run<C: Cost>(
  edit spy: Spy,
  puzzle: Puzzle<C>,
  backward: Graph<C>,
  count: Size,
  limits: fn(C) -> Limits<C>,
) -> Offer<C> {
  Puzzle { graph, start, goals } = puzzle
  var selection = varied_routes(
    start,
    goals,
    n => spy.ahead.note(n, graph.outgoing(n)),
    n => spy.behind.note(n, backward.incoming(n)),
    count,
    limits,
    spy.budget(),
  )

  while selection is :paused(search) {
    spy.end_call()
    selection = search.resume(
      n => spy.ahead.note(n, graph.outgoing(n)),
      n => spy.behind.note(n, backward.incoming(n)),
      limits,
      spy.budget(),
    )
  }

  if selection is :found(routes) { :found(routes) } else { :no_route }
}
