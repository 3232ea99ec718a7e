// Runs a search on a puzzle through all of its pauses, and records what it asked.

import wayfinder { Cost, Outcome, Step, a_star, dijkstra }
import ./model { Answer, Puzzle, max_nodes }

pub type Method = dijkstra | a_star

// `expanded` has the nodes that each call expanded.
pub data Run<C> { answer: Answer<C>, expanded: List<List<Int>> }

// Gives each call the next of `budgets`, and no limit once those run out.
pub fn solve<C: Cost>(method: Method, puzzle: Puzzle<C>, budgets: [Size] = []) -> Run<C> {
  var spy = Spy { puzzle, budgets }
  answer = match method {
    :dijkstra => spy.dijkstra()
    :a_star => spy.a_star()
  } catch problem {
    expect problem == :overflow
    :overflow
  }

  Run { answer, expanded: spy.expanded }
}

type Spy<C: Cost> { puzzle: Puzzle<C>, budgets: List<Size>, expanded: List<List<Int>> = [] }

// Begins a call, and returns its budget.
fn Spy.next_budget(edit self) -> Size? {
  @expanded.push([])
  @budgets.get(@expanded.size - 1)
}

fn Spy.outgoing(edit self, node: Int) -> List<Step<Int, C>> {
  @expanded[@expanded.size - 1].push(node)
  @puzzle.graph.outgoing(node)
}

fn Spy.dijkstra(edit self) -> Answer<C> {
  Puzzle { start, goals, .. } = copy @puzzle
  var budget = @next_budget()
  var outcome = dijkstra(start, goals, node => @outgoing(node), budget)
  while outcome is :paused(search) {
    budget = @next_budget()
    outcome = search.resume(node => @outgoing(node), budget)
  }

  answer_of(outcome)
}

fn Spy.a_star(edit self) -> Answer<C> {
  Puzzle { start, goals, .. } = copy @puzzle
  estimates = List.filled_by(max_nodes, node => @puzzle.erratic_estimate(node))
  var budget = @next_budget()
  var outcome = a_star(start, goals, node => @outgoing(node), node => estimates[node], budget)
  while outcome is :paused(search) {
    budget = @next_budget()
    outcome = search.resume(node => @outgoing(node), node => estimates[node], budget)
  }

  answer_of(outcome)
}

fn answer_of<C: Cost, Search>(outcome: Outcome<Int, C, Search>) -> Answer<C> {
  match outcome {
    :found(route) => :found(route)
    :no_route => :no_route
    :paused(_) => panic("the search was resumed until it ended")
  }
}
