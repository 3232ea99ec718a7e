// Runs a search for alternatives through all of its pauses, and records what it asked.

import wayfinder { Cost, Route, alternatives }
import ./methods { Spy }
import ./model { Puzzle }

pub data Ranked<C> { routes: List<Route<Int, C>> = [], overflowed: Bool = false }

// Asks for routes until there are no more, through any pauses.
pub fn rank_all<C: Cost>(puzzle: Puzzle<C>, edit spy: Spy) -> Ranked<C> {
  var ranked = Ranked<C> {}
  collect(puzzle, edit spy, edit ranked.routes) catch problem {
    expect problem == :overflow
    ranked.overflowed = true
    spy.end_call()
  }

  ranked
}

pub fn collect<C: Cost>(puzzle: Puzzle<C>, edit spy: Spy, edit routes: List<Route<Int, C>>) {
  Puzzle { graph, start, goals } = puzzle
  var ranking = alternatives(start, goals, n => spy.ahead.note(n, graph.outgoing(n)), spy.budget())
  var was_paused = false
  loop {
    budget = spy.budget()
    spy.end_call()
    spent = spy.spent[spy.spent.size - 1]
    expect spent <= (budget else spent)

    // A call only pauses if it has more to expand, so the next one does unless its budget is 0.
    if was_paused and budget != 0 { expect spent > 0 }
    was_paused = ranking is :paused(_)

    search = match take ranking {
      :no_route => return
      :found(route, rest) => {
        routes.push(route)
        rest
      }
      :paused(rest) => {
        expect budget == Size(spent)
        rest
      }
    }

    ranking = search.resume(n => spy.ahead.note(n, graph.outgoing(n)), spy.budget())
  }
}
