// Runs a search on a puzzle through all of its pauses, and records what it asked.

import random
import wayfinder { Cost, Step, a_star, bidirectional, dijkstra }
import ./endings { Answer, answer_of, ending_of }
import ./graphs { Graph }
import ./model { Puzzle }

pub type Method = dijkstra | a_star | bidirectional

// The nodes that a search asked about in one direction, in order.
pub data Questions { nodes: List<Int> = [] }

pub fn Questions.note<C: Cost>(
  edit self,
  node: Int,
  take steps: List<Step<Int, C>>,
) -> List<Step<Int, C>> {
  @nodes.push(node)
  steps
}

// The nodes that an estimate has been asked about, since the goals last changed.
pub data Guesses { nodes: Set<Int> = Set() }

pub fn Guesses.note<C: Cost>(edit self, node: Int, take guess: C) -> C {
  expect not @nodes.has(node)
  @nodes.add(node)
  guess
}

// Each call is given the next of `budgets`, and no limit once those run out.
pub data Spy {
  budgets: List<Size> = [],
  ahead: Questions = Questions {},
  behind: Questions = Questions {},
  spent: List<Int> = [],  // How many nodes each finished call expanded.
}

pub fn Spy.with_small_budgets(seed: Int) -> Spy {
  var rng = random.new(u64(seed))
  Spy { budgets: List.filled_by(200, _ => Size(rng.below(3))) }
}

// Compares a search that had budgets with the same one that had none.
pub fn Spy.expect_same_work(self, whole: Spy) {
  expect whole.spent.size == 1
  expect @ahead == whole.ahead and @behind == whole.behind

  last = @spent.size - 1
  for call in 0..last { expect @spent[call] == @budgets[call] }
  expect @spent[last] <= @budgets[last]

  // A search doesn't pause unless it has more to expand.
  expect last == 0 or @spent[last] > 0
}

pub fn Spy.budget(self) -> Size? { try @budgets.get(@spent.size) }

pub fn Spy.end_call(edit self) {
  @spent.push(@ahead.nodes.size + @behind.nodes.size - @spent.sum())
}

pub fn Spy.solve<C: Cost>(edit self, method: Method, puzzle: Puzzle<C>) -> Answer<C> {
  @solve_with(method, puzzle, puzzle.graph, puzzle.graph)
}

// Takes the outgoing and incoming steps from other graphs, but keeps the puzzle's estimates.
pub fn Spy.solve_with<C: Cost>(
  edit self,
  method: Method,
  puzzle: Puzzle<C>,
  forward: Graph<C>,
  backward: Graph<C>,
) -> Answer<C> {
  answer: Answer<C> = match method {
    :dijkstra => @dijkstra(puzzle, forward)
    :a_star => @a_star(puzzle, forward)
    :bidirectional => @bidirectional(puzzle, forward, backward)
  } catch problem {
    ending_of(problem)
  }

  @end_call()
  answer
}

fn Spy.dijkstra<C: Cost>(edit self, puzzle: Puzzle<C>, graph: Graph<C>) -> Answer<C> {
  Puzzle { start, goals, .. } = puzzle
  var outcome = dijkstra(start, goals, n => @ahead.note(n, graph.outgoing(n)), @budget())
  while outcome is :paused(search) {
    @end_call()
    outcome = search.resume(n => @ahead.note(n, graph.outgoing(n)), @budget())
  }

  answer_of(outcome)
}

fn Spy.a_star<C: Cost>(edit self, puzzle: Puzzle<C>, graph: Graph<C>) -> Answer<C> {
  Puzzle { start, goals, .. } = puzzle
  guesses = List.filled_by(puzzle.node_count(), node => puzzle.erratic_estimate(node))
  var estimated = Guesses {}
  var outcome = a_star(
    start,
    goals,
    n => @ahead.note(n, graph.outgoing(n)),
    n => estimated.note(n, guesses[n]),
    @budget(),
  )
  while outcome is :paused(search) {
    @end_call()
    outcome = search.resume(
      n => @ahead.note(n, graph.outgoing(n)),
      n => estimated.note(n, guesses[n]),
      @budget(),
    )
  }

  answer_of(outcome)
}

fn Spy.bidirectional<C: Cost>(
  edit self,
  puzzle: Puzzle<C>,
  forward: Graph<C>,
  backward: Graph<C>,
) -> Answer<C> {
  Puzzle { start, goals, .. } = puzzle
  var outcome = bidirectional(
    start,
    goals,
    n => @ahead.note(n, forward.outgoing(n)),
    n => @behind.note(n, backward.incoming(n)),
    @budget(),
  )

  while outcome is :paused(search) {
    @end_call()
    outcome = search.resume(
      n => @ahead.note(n, forward.outgoing(n)),
      n => @behind.note(n, backward.incoming(n)),
      @budget(),
    )
  }

  answer_of(outcome)
}
