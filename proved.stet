// What's proved of the calls when they're put together, in the words of src/promises.stet. Nothing
// calls this file, which is for a reader and the prover. A generic function is proved for the types
// and functions that it's given, so these call each search on an arbitrary graph.

import ./src/frontier { Stop }
import ./src/promises {
  Ending, ListEnding, Problem, allows_after, allows_selection, is_associative, is_lawful,
  ranking_grows, totals_rise,
}
import ./wayfinder {
  AStar, Bidirectional, Cost, Dijkstra, Limits, Outcome, Ranking, Route, SearchError, Step, Varied,
  is_closed,
}

pub data Graph { steps: Map<Int, List<Step<Int, Int>>> }

fn Graph.steps_of(self, node: Int) -> List<Step<Int, Int>> { @steps.get(node) else [] }

// However A* is paused, it ends with a real route that no other beats, or there's no route at all.
pub fn search_in_stages(
  start: Int,
  goals: [Int],
  graph: Graph,
  estimates: Map<Int, Int>,
  budgets: [Size],
) -> Route<Int, Int>? {
  spec problem = Problem {
    start,
    goals: Set.of(goals),
    steps: SpecMap.of(graph.steps),
    estimates: SpecMap.of(estimates),
  }

  claim if succeeds and result is some(route) {
    problem.has_route(route)
      and problem.is_direct(route.nodes)
      and problem.has_nothing_fair_below(route.cost)
  }

  claim if succeeds and result is some(route) {
    if not problem.has_negative_step() and problem.has_fair_estimates() {
      problem.has_nothing_below(route.cost)
    }
  }

  claim if succeeds and result is none { problem.has_no_path() }
  claim if fails :negative_step(from, to) { problem.allows_negative_step(from, to) }
  claim if fails :overflow { problem.allows_overflow() }

  proof built_in_costs_are_lawful()
  var outcome =
    wayfinder.a_star(start, goals, n => graph.steps_of(n), n => estimates.get(n) else 0, 0)
  var stage: Size = 0
  loop {
    invariant problem.allows(outcome)
      and (if outcome is :paused(search) { search.is_solving(problem) })

    match take outcome {
      :found(route) => return route
      :no_route => return none
      :paused(search) => outcome =
        search.resume(n => graph.steps_of(n), n => estimates.get(n) else 0, budgets.get(stage))
    }

    stage += 1
  }
}

// Dijkstra's search has no estimates, and that counts as never overshooting. So the other
// conditions are enough to make its route the cheapest.
pub proof fn zero_is_a_fair_estimate<N: Key + Copy + Owned, C: Cost>(problem: Problem<N, C>) {
  require is_lawful<C>(), not problem.has_negative_step(), problem.has_no_estimates()
  require problem.direction == :forward
  claim problem.has_fair_estimates()

  prove every rest: List<Stop<N, C>> {
    if problem.has_chain(rest) { rest[0].cost.is_at_most(rest[rest.size - 1].cost) }
  } by {
    totals_rise(problem, rest, 0, rest.size - 1)
  }
}

// The goals for one call, the estimates of the cost to them, and its budget.
pub data Turn { goals: List<Int>, estimates: Map<Int, Int>, budget: Size? }

spec fn Turn.problem(self, start: Int, graph: Graph) -> Problem<Int, Int> {
  Problem {
    start,
    goals: Set.of(@goals),
    steps: SpecMap.of(graph.steps),
    estimates: SpecMap.of(@estimates),
  }
}

// Whatever goals A* is given at its pauses, its outcome is right for those of the turn that it got
// to, which is returned with it.
pub fn chase_by_a_star(
  start: Int,
  graph: Graph,
  turns: [Turn],
) -> (Size, Outcome<Int, Int, AStar<Int, Int>>) {
  require turns.size > 0
  claim if succeeds {
    result.0 < turns.size and turns[result.0].problem(start, graph).allows(result.1)
  }

  Turn { goals, estimates, budget } = turns[0]
  var at: Size = 0
  var outcome =
    wayfinder.a_star(start, goals, n => graph.steps_of(n), n => estimates.get(n) else 0, budget)

  while turns.get(at + 1) is some(turn) and outcome is :paused(search) {
    invariant at < turns.size and turns[at].problem(start, graph).allows(outcome)
    invariant if outcome is :paused(paused) { paused.is_solving(turns[at].problem(start, graph)) }

    moved = search.with_goals(turn.goals)
    prove moved.is_solving(turn.problem(start, graph))
    outcome = moved.resume(n => graph.steps_of(n), n => turn.estimates.get(n) else 0, turn.budget)
    at += 1
  }

  (at, outcome)
}

// And so is that of Dijkstra's search, which has no use for the estimates.
pub fn chase_by_dijkstra(
  start: Int,
  graph: Graph,
  turns: [Turn],
) -> (Size, Outcome<Int, Int, Dijkstra<Int, Int>>) {
  require turns.size > 0
  claim if succeeds {
    result.0 < turns.size and turns[result.0].plain_problem(start, graph).allows(result.1)
  }

  var at: Size = 0
  var outcome = wayfinder.dijkstra(start, turns[0].goals, n => graph.steps_of(n), turns[0].budget)
  while turns.get(at + 1) is some(turn) and outcome is :paused(search) {
    invariant at < turns.size and turns[at].plain_problem(start, graph).allows(outcome)
    invariant if outcome is :paused(paused) {
      paused.is_solving(turns[at].plain_problem(start, graph))
    }

    outcome = search.with_goals(turn.goals).resume(n => graph.steps_of(n), turn.budget)
    at += 1
  }

  (at, outcome)
}

spec fn Turn.plain_problem(self, start: Int, graph: Graph) -> Problem<Int, Int> {
  Problem { ..@problem(start, graph), estimates: SpecMap() }
}

// What's true of A* in stages is true of a bidirectional search, if `incoming` has the same steps
// as `outgoing`.
pub fn search_both_ways(
  start: Int,
  goals: [Int],
  outgoing: Graph,
  incoming: Graph,
  budgets: [Size],
) -> Route<Int, Int>? {
  spec problem = Problem<Int, Int> {
    start,
    goals: Set.of(goals),
    steps: SpecMap.of(outgoing.steps),
    estimates: SpecMap(),
    incoming: SpecMap.of(incoming.steps),
  }

  spec is_one_graph =
    problem.is_mirrored_in(problem.reversed()) and problem.reversed().is_mirrored_in(problem)

  claim if is_one_graph and succeeds and result is some(route) {
    problem.has_route(route)
      and problem.is_direct(route.nodes)
      and (if not problem.has_negative_step() { problem.has_nothing_below(route.cost) })
  }

  claim if is_one_graph and succeeds and result is none { problem.has_no_path() }
  claim if is_one_graph and fails :negative_step(from, to) {
    problem.allows_negative_step_from_both_ends(from, to)
  }

  claim if is_one_graph and fails :overflow { problem.allows_overflow_from_both_ends() }

  proof built_in_costs_are_lawful()
  var outcome =
    wayfinder.bidirectional(start, goals, n => outgoing.steps_of(n), n => incoming.steps_of(n), 0)
  var stage: Size = 0
  loop {
    invariant if is_one_graph {
      problem.allows_from_both_ends(outcome)
        and (if outcome is :paused(search) { search.is_solving(problem) })
    }

    match take outcome {
      :found(route) => return route
      :no_route => return none
      :paused(search) => outcome =
        search.resume(n => outgoing.steps_of(n), n => incoming.steps_of(n), budgets.get(stage))
    }

    stage += 1
  }
}

// However the search is paused, the alternatives are real, come cheapest first and are all there,
// with none twice.
pub fn rank_in_stages(
  start: Int,
  goals: [Int],
  graph: Graph,
  budgets: [Size],
) -> List<Route<Int, Int>> {
  spec problem = Problem<Int, Int> {
    start,
    goals: Set.of(goals),
    steps: SpecMap.of(graph.steps),
    estimates: SpecMap(),
  }

  claim if succeeds {
    problem.has_ranking(result) and problem.has_no_path_but(result)
  }

  proof built_in_costs_are_lawful()
  var ranking = wayfinder.alternatives(start, goals, n => graph.steps_of(n), 0)
  var routes = List<Route<Int, Int>>(), stage: Size = 0
  loop {
    invariant problem.has_ranking(routes) and allows_after(problem, routes, ranking)

    search = match take ranking {
      :found(route, rest) => {
        proof ranking_grows(routes, route)
        routes.push(route)
        rest
      }
      :no_route => return routes
      :paused(rest) => rest
    }

    ranking = search.resume(n => graph.steps_of(n), budgets.get(stage))
    stage += 1
  }
}

// What a ranking means to someone who reads down it: no route comes twice, or before a cheaper one.
pub proof fn ranking_is_in_order<N: Key + Copy + Owned, C: Cost>(
  problem: Problem<N, C>,
  routes: [Route<N, C>],
  earlier: Int,
  later: Int,
) {
  require problem.has_ranking(routes), 0 <= earlier < later < routes.size
  claim routes[earlier].nodes != routes[later].nodes
  claim if not problem.has_negative_step() { routes[earlier].cost.is_at_most(routes[later].cost) }
}

// However the search is paused, varied routes are real, the first is the cheapest, and the rest
// keep to the limits.
pub fn vary_in_stages(
  start: Int,
  goals: [Int],
  outgoing: Graph,
  incoming: Graph,
  count: Size,
  limits: Limits<Int>,
  budgets: [Size],
) -> List<Route<Int, Int>>? {
  spec problem = Problem<Int, Int> {
    start,
    goals: Set.of(goals),
    steps: SpecMap.of(outgoing.steps),
    estimates: SpecMap(),
    incoming: SpecMap.of(incoming.steps),
  }

  spec is_one_graph =
    problem.is_mirrored_in(problem.reversed()) and problem.reversed().is_mirrored_in(problem)

  claim if is_one_graph and succeeds and result is some(routes) {
    problem.has_cheapest_first(routes, count) and problem.has_variety(routes, limits)
  }

  claim if is_one_graph and succeeds and result is none { problem.has_no_path() }
  claim if is_one_graph and fails :negative_step(from, to) {
    problem.allows_negative_step_from_both_ends(from, to)
  }

  claim if is_one_graph and fails :overflow { problem.allows_overflow_from_both_ends() }

  proof built_in_costs_are_lawful()
  var selection = wayfinder.varied_routes(
    start,
    goals,
    n => outgoing.steps_of(n),
    n => incoming.steps_of(n),
    count,
    _ => limits,
    0,
  )
  var stage: Size = 0
  loop {
    invariant if is_one_graph { allows_selection(problem, count, _ => limits, selection) }

    match take selection {
      :found(routes) => return routes
      :no_route => return none
      :paused(search) => selection = search.resume(
        n => outgoing.steps_of(n),
        n => incoming.steps_of(n),
        _ => limits,
        budgets.get(stage),
      )
    }

    stage += 1
  }
}

// A generic call has `alternatives` proved for any types, as the other searches are.
pub fn rank_any_graph<N: Key + Copy + Owned, C: Cost>(
  start: N,
  goals: [N],
  steps: fn(N) -> List<Step<N, C>>,
  budget: Size?,
) -> Ranking<N, C> {
  wayfinder.alternatives(start, goals, steps, budget)
}

// However `a_star` is paused, it ends in the same way, with the very same route.
pub fn a_star_ignores_pauses<N: Key + Copy + Owned, C: Cost>(
  start: N,
  goals: [N],
  steps: fn(N) -> List<Step<N, C>>,
  estimate: fn(N) -> C,
  budgets: [Size],
  others: [Size],
) -> (Ending<N, C>, Ending<N, C>) {
  claim identical(result.0, result.1)

  first = AStar<N, C>.new(start, goals)
  proof first.has_one_ending(steps, estimate)
  (
    a_star_ending(start, goals, steps, estimate, budgets),
    a_star_ending(start, goals, steps, estimate, others),
  )
}

// Each call has the next of `budgets`, and no limit once those run out.
fn a_star_ending<N: Key + Copy + Owned, C: Cost>(
  start: N,
  goals: [N],
  steps: fn(N) -> List<Step<N, C>>,
  estimate: fn(N) -> C,
  budgets: [Size],
) -> Ending<N, C> {
  spec first = AStar<N, C>.new(start, goals)
  claim first.ends_in(result, steps, estimate)

  var outcome = wayfinder.a_star(start, goals, steps, estimate, budgets.get(0)) catch error {
    return ending_of(error)
  }

  var stage: Size = 1
  loop {
    invariant first.foretells(outcome, steps, estimate)

    match take outcome {
      :found(route) => return :found(route)
      :no_route => return :no_route
      :paused(search) => outcome = search.resume(steps, estimate, budgets.get(stage)) catch error {
        return ending_of(error)
      }
    }

    stage += 1
  }
}

// And so does `bidirectional`.
pub fn bidirectional_ignores_pauses<N: Key + Copy + Owned, C: Cost>(
  start: N,
  goals: [N],
  outgoing: fn(N) -> List<Step<N, C>>,
  incoming: fn(N) -> List<Step<N, C>>,
  budgets: [Size],
  others: [Size],
) -> (Ending<N, C>, Ending<N, C>) {
  claim identical(result.0, result.1)

  first = Bidirectional<N, C>.new(start, goals)
  proof first.has_one_ending(outgoing, incoming)
  (
    bidirectional_ending(start, goals, outgoing, incoming, budgets),
    bidirectional_ending(start, goals, outgoing, incoming, others),
  )
}

fn bidirectional_ending<N: Key + Copy + Owned, C: Cost>(
  start: N,
  goals: [N],
  outgoing: fn(N) -> List<Step<N, C>>,
  incoming: fn(N) -> List<Step<N, C>>,
  budgets: [Size],
) -> Ending<N, C> {
  spec first = Bidirectional<N, C>.new(start, goals)
  claim first.ends_in(result, outgoing, incoming)

  var outcome = wayfinder.bidirectional(
    start,
    goals,
    outgoing,
    incoming,
    budgets.get(0),
  ) catch error {
    return ending_of(error)
  }

  var stage: Size = 1
  loop {
    invariant first.foretells(outcome, outgoing, incoming)

    match take outcome {
      :found(route) => return :found(route)
      :no_route => return :no_route
      :paused(search) => outcome = search.resume(
        outgoing,
        incoming,
        budgets.get(stage),
      ) catch error {
        return ending_of(error)
      }
    }

    stage += 1
  }
}

fn ending_of<N, C>(error: SearchError<N>) -> Ending<N, C> {
  if error is :overflow { :overflow } else { :failed }
}

// However `varied_routes` is paused, it ends in the same way, with the very same list.
pub fn varied_routes_ignores_pauses<N: Key + Copy + Owned, C: Cost>(
  start: N,
  goals: [N],
  outgoing: fn(N) -> List<Step<N, C>>,
  incoming: fn(N) -> List<Step<N, C>>,
  count: Size,
  limits: fn(C) -> Limits<C>,
  budgets: [Size],
  others: [Size],
) -> (ListEnding<N, C>, ListEnding<N, C>) {
  claim identical(result.0, result.1)

  first = Varied<N, C>.new(start, goals, count)
  proof first.has_one_ending(outgoing, incoming, limits)
  (
    varied_ending(start, goals, outgoing, incoming, count, limits, budgets),
    varied_ending(start, goals, outgoing, incoming, count, limits, others),
  )
}

fn varied_ending<N: Key + Copy + Owned, C: Cost>(
  start: N,
  goals: [N],
  outgoing: fn(N) -> List<Step<N, C>>,
  incoming: fn(N) -> List<Step<N, C>>,
  count: Size,
  limits: fn(C) -> Limits<C>,
  budgets: [Size],
) -> ListEnding<N, C> {
  spec first = Varied<N, C>.new(start, goals, count)
  claim first.ends_in(result, outgoing, incoming, limits)

  var selection = wayfinder.varied_routes(
    start,
    goals,
    outgoing,
    incoming,
    count,
    limits,
    budgets.get(0),
  ) catch error {
    return if error is :overflow { :overflow } else { :failed }
  }

  var stage: Size = 1
  loop {
    invariant first.foretells(selection, outgoing, incoming, limits)

    match take selection {
      :found(routes) => return :found(routes)
      :no_route => return :no_route
      :paused(search) => selection = search.resume(
        outgoing,
        incoming,
        limits,
        budgets.get(stage),
      ) catch error {
        return if error is :overflow { :overflow } else { :failed }
      }
    }

    stage += 1
  }
}

// The promises about the cheapest route suppose this of a cost.
pub proof fn built_in_costs_are_lawful() {
  claim is_lawful<Int>() and is_lawful<u32>() and is_lawful<u64>() and is_lawful<Duration>()
  claim is_associative<Int>()
    and is_associative<u32>()
    and is_associative<u64>()
    and is_associative<Duration>()
}

// Positive infinity closes a step. No other float does, and nor does any lawful cost.
pub proof fn only_infinity_is_closed<C: Cost>(cost: C, wide: F64, narrow: F32) {
  claim is_closed(wide) == (wide == F64.infinity())
  claim is_closed(narrow) == (narrow == F32.infinity())
  claim if is_lawful<C>() { not is_closed(cost) }
}

// A route never crosses the water. `dijkstra` and `a_star` promise `has_route` even of floats, and
// such a route has a finite step from each of its nodes to the next.
pub proof fn no_route_takes_an_infinite_step(wide: Problem<Int, F64>, narrow: Problem<Int, F32>) {
  claim every route: Route<Int, F64> {
    if wide.has_route(route) {
      every i in 1..route.nodes.size {
        any step in wide.steps_from(route.nodes[i - 1]) {
          step.node == route.nodes[i] and step.cost.is_finite()
        }
      }
    }
  }

  claim every route: Route<Int, F32> {
    if narrow.has_route(route) {
      every i in 1..route.nodes.size {
        any step in narrow.steps_from(route.nodes[i - 1]) {
          step.node == route.nodes[i] and step.cost.is_finite()
        }
      }
    }
  }
}
