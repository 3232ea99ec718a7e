// Changes a search's goals at random, and compares it with exhaustive search for the last of them.

import random
import wayfinder { AStar, Cost, Dijkstra, Route, a_star, dijkstra }
import ./helpers/endings { Answer, answer_of, ending_of }
import ./helpers/graphs { Graph, cluttered }
import ./helpers/methods { Guesses, Questions, Spy }
import ./helpers/model { Puzzle, Shape }
import ./helpers/odd_costs

// One call, and the lists of goals that the search is given in the pause before it.
data Turn { changes: List<List<Int>> = [], budget: Size? }

// The last turn has no budget. The goal -1 is in no graph, and keeps a search going.
fn random_turns(seed: Int, node_count: Int) -> List<Turn> {
  var rng = random.new(u64(seed + 1))
  count = 2 + rng.below(6)
  List.filled_by(count, at => {
    is_last = at + 1 == count
    changes = List.filled_by(rng.below(3), _ => {
      if not is_last and rng.below(2) == 0 { return [-1] }
      List.filled_by((1 + rng.below(12)) / 4, _ => 1 + rng.below(node_count))
    })

    Turn { changes, budget: if is_last { none } else { Size(rng.below(2 + node_count / 3)) } }
  })
}

type Hunter = dijkstra | a_star

type Search<C: Cost> = dijkstra(Dijkstra<Int, C>) | a_star(AStar<Int, C>)

// A search through its turns. The puzzle has the goals that it was last given.
type Chase<C: Cost> {
  puzzle: Puzzle<C>,
  asked: Questions = Questions {},
  estimated: Guesses = Guesses {},
  calls: Int = 0,
  answer: Answer<C>? = none,
}

fn chase<C: Cost>(
  hunter: Hunter,
  puzzle: Puzzle<C>,
  turns: [Turn],
  estimate: fn(Puzzle<C>, Int) -> C,
) -> Chase<C> {
  var run = Chase { puzzle: Puzzle { ..puzzle, goals: [-1] } }
  var search = unbegun(hunter, run.puzzle)
  for turn in turns {
    for goals in turn.changes {
      run.puzzle.goals = goals
      run.estimated = Guesses {}
      search = match take search {
        :dijkstra(paused) => :dijkstra(paused.with_goals(goals))
        :a_star(paused) => :a_star(paused.with_goals(goals))
      }
    }

    before = run.asked.nodes.size
    rest = run.resume(search, turn.budget, estimate) catch problem {
      run.answer = ending_of<Route<Int, C>>(problem)
      none
    }

    run.calls += 1
    spent = run.asked.nodes.size - before
    if turn.budget is some(limit) { expect spent == limit or spent < limit and rest is none }
    search = rest else return run
  }

  panic("the last turn has no budget")
}

fn unbegun<C: Cost>(hunter: Hunter, puzzle: Puzzle<C>) -> Search<C> {
  Puzzle { graph, start, goals } = puzzle
  if hunter == :dijkstra {
    :paused(search) = dijkstra(start, goals, n => graph.outgoing(n), 0) else panic("no budget")
    return :dijkstra(search)
  }

  :paused(search) =
    a_star(start, goals, n => graph.outgoing(n), _ => C.zero(), 0) else panic("no budget")
  :a_star(search)
}

// Returns the search if it pauses again, and otherwise keeps its answer.
fn Chase.resume(
  edit self,
  take search: Search<C>,
  budget: Size?,
  estimate: fn(Puzzle<C>, Int) -> C,
) -> Search<C>? {
  puzzle = @puzzle
  match take search {
    :dijkstra(paused) => {
      outcome = paused.resume(n => @asked.note(n, puzzle.graph.outgoing(n)), budget)
      if outcome is :paused(rest) { return :dijkstra(rest) }
      @answer = answer_of(outcome)
    }
    :a_star(paused) => {
      outcome = paused.resume(
        n => @asked.note(n, puzzle.graph.outgoing(n)),
        n => @estimated.note(n, estimate(puzzle, n)),
        budget,
      )
      if outcome is :paused(rest) { return :a_star(rest) }
      @answer = answer_of(outcome)
    }
  }

  none
}

fn Chase.ending(self) -> Answer<C> { @answer else panic("the chase has ended") }

fn Chase.has_no_repeats(self) -> Bool { Set.of(@asked.nodes).size == @asked.nodes.size }

fn each_chase<C: Cost>(seeds: Int, cost_of: fn(Int) -> C) -> (Puzzle<C>, List<Turn>) {
  seed = each(0..seeds)
  puzzle = Puzzle<C>.random(each(Shape.all), seed, cost_of)
  (puzzle, random_turns(seed, puzzle.node_count()))
}

fn check<C: Cost + Equal>(cost_of: fn(Int) -> C) {
  (puzzle, turns) = each_chase(1000, cost_of)
  hunter = each(Hunter.all)
  run = chase(hunter, puzzle, turns, (now, node) => now.erratic_estimate(node))
  run.puzzle.expect_cheapest(run.ending())
  expect hunter == :a_star or run.has_no_repeats()
}

test "a chase ends in the cheapest route, by numbers" { check(odd_costs.number) }
test "a chase ends in the cheapest route, by its worst step" { check(odd_costs.peak) }
test "a chase ends in the cheapest route, when addition isn't commutative" { check(odd_costs.word) }
test "a chase ends in the cheapest route, when unequal costs tie" { check(odd_costs.ticket) }
test "a chase ends in the cheapest route, when others overflow" { check(odd_costs.huge) }

fn check_afresh<C: Cost + Equal>(cost_of: fn(Int) -> C) {
  (puzzle, turns) = each_chase(1000, cost_of)
  run = chase(:dijkstra, puzzle, turns, (_, _) => C.zero())
  var fresh = Spy {}
  expect run.ending() == fresh.solve(:dijkstra, run.puzzle)
  expect run.has_no_repeats()

  // It has asked what a new search would, and no more unless that was before the last change.
  needed = fresh.ahead.nodes
  expect run.asked.nodes.first_items(needed.size) == needed
  var allowed = 0, before_change = 0
  for turn in turns[..run.calls] {
    if not turn.changes.is_empty() { before_change = allowed }
    allowed += turn.budget else 0
  }

  expect run.asked.nodes.size <= max(needed.size, before_change)
}

test "Dijkstra's search ends just as a new one for the last goals would, even with floats" {
  match each(0..3) {
    0 => check_afresh(odd_costs.number)
    1 => check_afresh(odd_costs.huge)
    else => check_afresh(odd_costs.rough)
  }
}

// This often overshoots, even at a goal, and changes with the goals.
fn wild_estimate(puzzle: Puzzle<Int>, node: Int) -> Int {
  var rng = random.new(u64(1 + node * 1000 + Set.of(puzzle.goals).keys().sum()))
  [-1, 0, 0, 3, 9, 30, Int.max_value()][rng.below(7)]
}

test "whatever the estimates are, a chase ends in a real route that has no earlier goal" {
  (puzzle, turns) = each_chase(3000, odd_costs.number)
  run = chase(:a_star, puzzle, turns, wild_estimate)
  if run.puzzle.is_connected() {
    expect run.ending() is :found(route) and run.puzzle.all_routes().has(route)
  } else {
    expect run.ending() is :no_route
  }
}

test "with consistent estimates, A* too asks about each node once" {
  (puzzle, turns) = each_chase(1000, odd_costs.number)
  run = chase(:a_star, puzzle, turns, (now, node) => {
    min(Puzzle { ..now, start: node }.all_routes().first()?.cost else 20, 20)
  })

  run.puzzle.expect_cheapest(run.ending())
  expect run.has_no_repeats()
}

fn Chase.expect_same<C: Cost + Equal>(self, other: Chase<C>) {
  expect @answer == other.answer and @asked == other.asked
}

// The same turns, with a pause after each of the first expansions that a turn allows.
fn slowed(turns: [Turn]) -> List<Turn> {
  turns.flat_map(turn => {
    var calls: List<Turn> = [Turn { ..turn, budget: 0 }]
    calls.grow_by(turn.budget else 20, Turn { budget: 1 })
    if turn.budget is none { calls.push(Turn { budget: none }) }
    calls
  })
}

test "pausing between changes changes neither the answer nor the work" {
  (puzzle, turns) = each_chase(1000, odd_costs.number)
  hunter = each(Hunter.all)
  chase(hunter, puzzle, slowed(turns), wild_estimate)
    .expect_same(chase(hunter, puzzle, turns, wild_estimate))
}

test "the same goals again change nothing, even after others in the same pause" {
  (puzzle, hasty) = each_chase(1000, odd_costs.number)
  turns = slowed(hasty)
  var repeated = copy turns, goals: List<Int> = [-1]
  for at, edit turn in repeated {
    if turn.changes.last() is some(last) { goals = last }
    turn.changes.push([at % puzzle.node_count()])
    turn.changes.push(goals.reversed() + goals)
  }

  hunter = each(Hunter.all)
  plain = chase(hunter, puzzle, turns, wild_estimate)
  again = chase(hunter, puzzle, repeated, wild_estimate)
  again.expect_same(plain)
  expect again.calls == plain.calls
}

test "a chase fails if it's shown a negative step, and names it" {
  (puzzle, turns) = each_chase(1000, roll => roll - 1)
  run = chase(each(Hunter.all), puzzle, turns, wild_estimate)
  shown = puzzle.graph.edges.first_where(edge => edge.cost < 0 and run.asked.nodes.has(edge.from))
  if shown is some(edge) {
    expect run.ending() == :negative_step(edge.from, edge.to)
  } else {
    expect run.ending() is not :negative_step(_, _)
  }
}

test "a chase is the same when its labels are pruned" {
  (puzzle, turns) = each_chase(1000, odd_costs.number)
  graph = cluttered(puzzle.graph, turns.size, (cost, extra) => cost + extra)
  hunter = each(Hunter.all)
  chase(hunter, Puzzle { ..puzzle, graph }, turns, wild_estimate)
    .expect_same(chase(hunter, puzzle, turns, wild_estimate))
}

test "a chase is the same with closed steps as without them" {
  (puzzle, turns) = each_chase(500, roll => if roll == 9 { F64.infinity() } else { F64(roll) })
  graph = Graph { edges: puzzle.graph.edges.filter(edge => edge.cost.is_finite()) }
  hunter = each(Hunter.all)
  chase(hunter, puzzle, turns, (_, node) => F64(node % 3))
    .expect_same(chase(hunter, Puzzle { ..puzzle, graph }, turns, (_, node) => F64(node % 3)))
}
