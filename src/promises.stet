// The exact words of what the package promises. The promises come first, in README.md's order, and
// then the words that they're made of. Each is about a `Problem`, which is all that a caller asked.
// `is_solving` means that a paused search will keep them too. None of this is ever built.

part proofs/walks, proofs/new_goals/problems, proofs/alternatives/groups, proofs/varied/steps

import ../wayfinder { Cost, Limits, Outcome, Ranking, Route, Selection, Step }
import ./frontier { Direction, Stop }

// ---- One route ----

// The promise about a search that returns. A route is real and the cheapest, and `no_route` is
// true.
pub spec fn Problem.allows<N, C, Search>(self, outcome: Outcome<N, C, Search>) -> Bool {
  match outcome {
    :found(route) => @has_route(route)
      and (if @meets_conditions() { @has_nothing_below(route.cost) })
      and (if is_lawful<C>() {
        @is_direct(route.nodes) and @has_nothing_fair_below(route.cost)
      })
    :no_route => if is_lawful<C>() { @has_no_path() }
    :paused(_) => true
  }
}

// The same promises, of a bidirectional search.
pub spec fn Problem.allows_from_both_ends<N, C, Search>(
  self,
  outcome: Outcome<N, C, Search>,
) -> Bool {
  match outcome {
    :found(route) => @has_route(route)
      and @is_direct(route.nodes)
      and (if not @has_negative_step() { @has_nothing_below(route.cost) })
    :no_route => @has_no_path()
    :paused(_) => true
  }
}

// The conditions that SPEC.md puts on the cheapest route.
pub spec fn Problem.meets_conditions(self) -> Bool {
  @is_whole()
    and is_lawful<C>()
    and is_associative<C>()
    and not @has_negative_step()
    and @has_fair_estimates()
}

// Whether no estimate is more than the cost of any steps from its node to a goal.
pub spec fn Problem.has_fair_estimates(self) -> Bool {
  every rest: List<Stop<N, C>> {
    if @has_chain(rest)
        and identical(rest[0].cost, C.zero())
        and @goals.has(rest[rest.size - 1].node) {
      @estimate_at(rest[0].node).is_at_most(rest[rest.size - 1].cost)
    }
  }
}

// Whether no walk at all costs less than `cost`.
pub spec fn Problem.has_nothing_below(self, cost: C) -> Bool {
  every walk: List<Stop<N, C>> {
    if @has_walk(walk) { cost.is_at_most(walk[walk.size - 1].cost) }
  }
}

// Whether the total so far plus the estimate is never more than a walk's whole cost. Where the
// conditions aren't met, a search from the start still does as well as any such walk.
pub spec fn Problem.never_overshoots(self, walk: [Stop<N, C>]) -> Bool {
  every stop in walk {
    stop.cost.plus(@estimate_at(stop.node)) is some(bound)
      and bound.is_at_most(walk[walk.size - 1].cost)
  }
}

// Whether no such walk costs less than `cost`.
pub spec fn Problem.has_nothing_fair_below(self, cost: C) -> Bool {
  every walk: List<Stop<N, C>> {
    if @has_walk(walk) and @never_overshoots(walk) { cost.is_at_most(walk[walk.size - 1].cost) }
  }
}

pub spec fn Problem.has_no_path(self) -> Bool {
  every nodes: List<N> { not @has_path(nodes) }
}

// ---- Alternatives ----

// The promise about a call for an alternative that returns, after these routes have been given.
pub spec fn allows_after<N: Key + Copy + Owned, C: Cost>(
  problem: Problem<N, C>,
  given: [Route<N, C>],
  ranking: Ranking<N, C>,
) -> Bool {
  match ranking {
    :found(route, rest) => problem.is_next(given, route)
      and rest.is_solving(problem)
      and identical(rest.routes_given(), given + [route])
    :no_route => problem.has_no_path_but(given)
    :paused(search) => search.is_solving(problem) and identical(search.routes_given(), given)
  }
}

// The promise about a list of alternatives.
pub spec fn Problem.has_ranking(self, routes: [Route<N, C>]) -> Bool {
  every i in 0..routes.size { @is_next(routes[..i], routes[i]) }
}

// Whether a route is real, has no loop, is new, and is the cheapest of those that haven't been
// given.
pub spec fn Problem.is_next(self, given: [Route<N, C>], route: Route<N, C>) -> Bool {
  opaque
  @has_route(route)
    and @is_direct(route.nodes)
    and not is_among(route.nodes, given)
    and every walk: List<Stop<N, C>> {
      if not @has_negative_step()
          and @has_walk(walk)
          and @is_direct(nodes_of(walk))
          and not is_among(nodes_of(walk), given) {
        route.cost.is_at_most(walk[walk.size - 1].cost)
      }
    }
}

pub spec fn is_among<N: Key + Copy + Owned, C: Cost>(nodes: [N], routes: [Route<N, C>]) -> Bool {
  any route in routes { route.nodes == nodes }
}

// The promise when the alternatives run out. Every path with no loop has been given.
pub spec fn Problem.has_no_path_but(self, given: [Route<N, C>]) -> Bool {
  every nodes: List<N> {
    if @has_direct_path(nodes) { is_among(nodes, given) }
  }
}

// ---- Varied routes ----

// The promise about a search for varied routes that returns.
pub spec fn allows_selection<N: Key + Copy + Owned, C: Cost, E>(
  problem: Problem<N, C>,
  count: Size,
  limits: fn(C) -> Limits<C> fails E,
  selection: Selection<N, C>,
) -> Bool {
  match selection {
    :found(routes) => problem.has_cheapest_first(routes, count)
      and (if routes.size > 1 {
        limits(routes[0].cost) returns given and problem.has_variety(routes, given)
      })
    :no_route => problem.has_no_path()
    :paused(search) => search.is_solving(problem) and search.is_set_by(count, limits)
  }
}

// The promise about the length of a list of varied routes, and its first.
pub spec fn Problem.has_cheapest_first(self, routes: [Route<N, C>], count: Size) -> Bool {
  min(count, 1) <= routes.size <= count and (if count > 0 { @has_cheapest(routes[0]) })
}

pub spec fn Problem.has_cheapest(self, route: Route<N, C>) -> Bool {
  opaque
  @has_direct_route(route) and (if not @has_negative_step() { @has_nothing_below(route.cost) })
}

// The promise about the others. Each is real, and keeps to the limits.
pub spec fn Problem.has_variety(self, routes: [Route<N, C>], limits: Limits<C>) -> Bool {
  every later in 1..routes.size {
    @has_direct_route(routes[later])
      and routes[later].cost.is_at_most(limits.ceiling)
      and every earlier in 0..later {
        @differs(routes[later].nodes, routes[earlier].nodes, limits.overlap)
      }
  }
}

pub spec fn Problem.differs(self, nodes: [N], other: [N], overlap: C) -> Bool {
  opaque
  if not @has_negative_step() { is_no_more<C>(@shared(nodes, other), overlap) }
}

// What a route shares with another: the sum, in its own order, of the steps that both take.
pub spec fn Problem.shared(self, nodes: [N], other: [N]) -> C? {
  @shared_up_to(nodes.size - 1, nodes, other)
}

pub spec fn Problem.shared_up_to(self, at: Int, nodes: [N], other: [N]) -> C? {
  require at < nodes.size
  decreases at

  if at <= 0 { return C.zero() }
  sum_of(@shared_up_to(at - 1, nodes, other), @shared_step(nodes[at - 1], nodes[at], other))
}

pub spec fn Problem.shared_step(self, from: N, to: N, other: [N]) -> C? {
  opaque
  is_taken = any i in 1..other.size { other[i - 1] == from and other[i] == to }
  if is_taken { cheapest_to(to, @steps_from(from)) } else { C.zero() }
}

// Of parallel steps, only the cheapest counts.
pub spec fn cheapest_to<N: Key + Copy + Owned, C: Cost>(node: N, steps: [Step<N, C>]) -> C? {
  claim if result is some(cost) {
    any step in steps { step.node == node and identical(step.cost, cost) }
  }

  claim every step in steps {
    if is_lawful<C>() and step.node == node { is_no_more<C>(result, step.cost) }
  }

  last = try steps.last()
  others = cheapest_to(node, steps[..steps.size - 1])
  if last.node != node or is_no_more<C>(others, last.cost) { others } else { last.cost }
}

// ---- Failures ----

// The promise about `:negative_step`. The step is negative, and the search has a way to it.
pub spec fn Problem.allows_negative_step(self, from: N, to: N) -> Bool {
  opaque
  if @direction == :forward {
    @is_negative(from, to) and @leads_to(from)
  } else {
    @is_negative(to, from) and @leads_to(to)
  }
}

pub spec fn Problem.allows_negative_step_from_both_ends(self, from: N, to: N) -> Bool {
  @allows_negative_step(from, to) or @reversed().allows_negative_step(from, to)
}

// The promise about `:overflow`. No route fits, and some sum really is too large.
pub spec fn Problem.allows_overflow(self) -> Bool {
  (if @meets_conditions() { @has_no_walk() })
    and (if is_lawful<C>() { @has_no_fair_walk() and @can_overflow() })
}

pub spec fn Problem.allows_overflow_from_both_ends(self) -> Bool {
  (if not @has_negative_step() { @has_no_walk() })
    and (@can_overflow() or @reversed().can_overflow())
}

// The promise when alternatives end in `:overflow`. Every one that fits has been given, and some
// sum doesn't.
pub spec fn Problem.allows_overflow_after(self, given: [Route<N, C>]) -> Bool {
  @can_overflow() and every walk: List<Stop<N, C>> {
    if not @has_negative_step() and @has_walk(walk) and @is_direct(nodes_of(walk)) {
      is_among(nodes_of(walk), given)
    }
  }
}

// A list of any length, since the code never builds the ways that explain a failure.
pub spec data Way<N: Key + Copy + Owned, C: Cost> { stops: List<Stop<N, C>> }

// Whether a search could get to the last of these stops without being shown a negative step.
pub spec fn Problem.is_clear(self, stops: [Stop<N, C>]) -> Bool {
  opaque
  every i in 0..stops.size - 1 {
    every step in @steps_from(stops[i].node) { C.zero().is_at_most(step.cost) }
  }
}

pub spec fn Problem.leads_to(self, node: N) -> Bool {
  any way: Way<N, C> {
    @has_way(way.stops) and @is_clear(way.stops) and way.stops[way.stops.size - 1].node == node
  }
}

pub spec fn Problem.is_negative(self, from: N, to: N) -> Bool {
  any step in @steps_from(from) { step.node == to and not C.zero().is_at_most(step.cost) }
}

// The way mustn't have a loop, since going round one often enough would overflow in most graphs.
pub spec fn Problem.can_overflow(self) -> Bool {
  any way: Way<N, C> { @overflows_after(way.stops) }
}

pub spec fn Problem.overflows_after(self, stops: [Stop<N, C>]) -> Bool {
  @has_way(stops)
    and @is_clear(stops)
    and @is_direct(nodes_of(stops))
    and @overflows_at(stops[stops.size - 1].node, stops[stops.size - 1].cost)
}

// Whether a step from a node doesn't fit on top of `cost`.
pub spec fn Problem.overflows_at(self, node: N, cost: C) -> Bool {
  any step in @steps_from(node) { extended(@direction, cost, step.cost) is none }
}

pub spec fn Problem.has_negative_step(self) -> Bool {
  any node: N {
    any step in @steps_from(node) { not C.zero().is_at_most(step.cost) }
  }
}

// Whether no steps lead from the start to a goal at a cost that fits.
pub spec fn Problem.has_no_walk(self) -> Bool {
  every walk: List<Stop<N, C>> { not @has_walk(walk) }
}

// Whether every walk overflows, or has an estimate that overshoots.
pub spec fn Problem.has_no_fair_walk(self) -> Bool {
  every walk: List<Stop<N, C>> { not (@has_walk(walk) and @never_overshoots(walk)) }
}

pub spec fn always_answers<N: Key + Copy + Owned, T: Owned, E>(ask: fn(N) -> T fails E) -> Bool {
  opaque
  every node: N { ask(node) returns _ }
}

// ---- Pausing ----

// How a search ends, after any pauses. `failed` is a negative step, or the caller's own failure.
// proved.stet claims that it's the same, whatever the budgets are.
pub type Ending<N, C> = found(Route<N, C>) | no_route | overflow | failed

// The same, of a search for varied routes.
pub type ListEnding<N, C> = found(List<Route<N, C>>) | no_route | overflow | failed

// ---- Problems ----

// Everything that a search is about, as data. The claims are for every problem that the caller's
// functions describe, so the proofs never have to look inside those.
pub spec data Problem<N: Key + Copy + Owned, C: Cost> {
  start: N,
  goals: Set<N>,
  steps: SpecMap<N, List<Step<N, C>>>,
  estimates: SpecMap<N, C>,
  incoming: SpecMap<N, List<Step<N, C>>> = SpecMap(),
  // A caller's problem is always forward. Half of a bidirectional search solves a backward one,
  // from the goals to the start, whose `steps` lead into each node.
  direction: Direction = :forward,
  // This is zero, except in the search for an alternative, which starts partway along a route.
  start_cost: C = C.zero(),
}

// Whether it's a problem that a caller could set.
pub spec fn Problem.is_whole(self) -> Bool {
  @direction == :forward and identical(@start_cost, C.zero())
}

pub spec fn Problem.reversed(self) -> Problem<N, C> {
  Problem { ..self, steps: @incoming, incoming: @steps, direction: :backward }
}

// Whether two problems differ only in their goals and estimates.
pub spec fn Problem.is_like(self, other: Problem<N, C>) -> Bool {
  identical(self, Problem { ..other, goals: @goals, estimates: @estimates })
}

// What the search for alternatives supposes.
pub spec fn Problem.is_plain(self) -> Bool {
  @is_whole() and is_lawful<C>() and @has_no_estimates()
}

// What a bidirectional search supposes. The steps into each node are the same as those out of them.
pub spec fn Problem.is_two_way(self) -> Bool {
  @is_whole()
    and is_lawful<C>()
    and is_associative<C>()
    and @has_no_estimates()
    and @is_mirrored_in(@reversed())
    and @reversed().is_mirrored_in(self)
}

pub spec fn Problem.is_mirrored_in(self, other: Problem<N, C>) -> Bool {
  every node: N {
    every step in @steps_from(node) {
      any twin in other.steps_from(step.node) {
        twin.node == node and identical(twin.cost, step.cost)
      }
    }
  }
}

pub spec fn Problem.is_origin(self, node: N) -> Bool {
  if @direction == :forward { node == @start } else { @goals.has(node) }
}

pub spec fn Problem.is_target(self, node: N) -> Bool {
  if @direction == :forward { @goals.has(node) } else { node == @start }
}

pub spec fn Problem.steps_from(self, node: N) -> [Step<N, C>] {
  if @steps.get(node) is some(listed) { listed } else { [] }
}

// A negative estimate says no more than zero does.
pub spec fn Problem.estimate_at(self, node: N) -> C {
  if @estimates.get(node) is some(guess) and C.zero().is_at_most(guess) { guess } else { C.zero() }
}

pub spec fn Problem.has_ends(self, start: N, goals: [N]) -> Bool {
  @is_whole() and @start == start and @goals == Set.of(goals)
}

// Whether `steps` lists the problem's steps, for each node that it doesn't fail on.
pub spec fn Problem.has_steps<N, C, E>(self, steps: fn(N) -> List<Step<N, C>> fails E) -> Bool {
  opaque
  every node: N {
    if steps(node) returns listed { identical(listed[..], @steps_from(node)) }
  }
}

// Whether `estimate` gives the problem's estimate, for each node that it doesn't fail on.
pub spec fn Problem.has_estimates<N, C, E>(self, estimate: fn(N) -> C fails E) -> Bool {
  opaque
  every node: N {
    if estimate(node) returns guess { identical(guess, @estimates.get(node) else C.zero()) }
  }
}

pub spec fn Problem.has_no_estimates(self) -> Bool {
  every node: N { @estimates.get(node) is none }
}

// ---- Walks, routes and paths ----

// Whether a step leads from one node to another, and takes the total from `before` to `after`.
pub spec fn Problem.has_step(self, from: N, before: C, to: N, after: C) -> Bool {
  any step in @steps_from(from) {
    step.node == to
      and extended(@direction, before, step.cost) is some(sum)
      and identical(sum, after)
  }
}

// Whether there's a first stop, and a step leads from each to the next.
pub spec fn Problem.has_chain(self, stops: [Stop<N, C>]) -> Bool {
  stops.size > 0 and every i in 1..stops.size {
    @has_step(stops[i - 1].node, stops[i - 1].cost, stops[i].node, stops[i].cost)
  }
}

// A way is such a chain from the start. Its costs are the running totals.
pub spec fn Problem.has_way(self, way: [Stop<N, C>]) -> Bool {
  @has_chain(way) and @is_origin(way[0].node) and identical(way[0].cost, @start_cost)
}

// A walk is a way that ends at a goal. It may have loops.
pub spec fn Problem.has_walk(self, walk: [Stop<N, C>]) -> Bool {
  @has_way(walk) and @is_target(walk[walk.size - 1].node)
}

// Whether the route is a walk, and costs what its steps add up to.
pub spec fn Problem.has_route(self, route: Route<N, C>) -> Bool {
  any walk: List<Stop<N, C>> { @has_walk(walk) and is_route_along(route, walk) }
}

pub spec fn is_route_along<N: Key + Copy + Owned, C: Cost>(
  route: Route<N, C>,
  stops: [Stop<N, C>],
) -> Bool {
  stops.size > 0
    and identical(route.cost, stops[stops.size - 1].cost)
    and route.nodes == nodes_of(stops)
}

pub spec fn nodes_of<N: Key + Copy + Owned, C: Cost>(stops: [Stop<N, C>]) -> [N] {
  claim result.size == stops.size and every i in 0..stops.size { result[i] == stops[i].node }

  stops.map(stop => copy stop.node)
}

// Whether no node comes twice, and none but the last is a goal.
pub spec fn Problem.is_direct(self, nodes: [N]) -> Bool {
  (every i in 0..nodes.size - 1 { not @is_target(nodes[i]) }) and has_no_repeats(nodes)
}

pub spec fn has_no_repeats<N: Key + Copy + Owned>(nodes: [N]) -> Bool {
  every later in 0..nodes.size {
    every earlier in 0..later { nodes[earlier] != nodes[later] }
  }
}

pub spec fn Problem.has_direct_route(self, route: Route<N, C>) -> Bool {
  opaque
  @has_route(route) and @is_direct(route.nodes)
}

// Whether steps lead from the start through `nodes` to a goal, whatever they cost.
pub spec fn Problem.has_path(self, nodes: [N]) -> Bool {
  nodes.size > 0
    and @is_origin(nodes[0])
    and @is_target(nodes[nodes.size - 1])
    and every i in 1..nodes.size {
      any step in @steps_from(nodes[i - 1]) { step.node == nodes[i] }
    }
}

pub spec fn Problem.has_direct_path(self, nodes: [N]) -> Bool {
  @has_path(nodes) and @is_direct(nodes)
}

// ---- Costs ----

// Whether costs are ranked, adding zero changes nothing, and addition preserves order.
pub spec fn is_lawful<C: Cost>() -> Bool {
  (every a: C { a.plus(C.zero()) is some(sum) and identical(sum, a) })
    and (every a: C {
      every b: C { a.is_at_most(b) or b.is_at_most(a) }
    })
    and every a: C {
      every b: C {
        every c: C { preserves_order(a, b, c) }
      }
    }
}

// This is only about adding what isn't negative, since an Int can also overflow downward.
spec fn preserves_order<C: Cost>(a: C, b: C, c: C) -> Bool {
  if a.is_at_most(b) {
    (if b.is_at_most(c) { a.is_at_most(c) })
      and (if C.zero().is_at_most(c) { is_no_more(a.plus(c), b.plus(c)) })
      and (if C.zero().is_at_most(a) { is_no_more(c.plus(a), c.plus(b)) })
  }
}

// Whether it makes no difference how a sum of costs is grouped, or that it begins with zero.
pub spec fn is_associative<C: Cost>() -> Bool {
  (every a: C { identical(C.zero().plus(a), a) }) and every a: C {
    every b: C {
      every c: C { regroups(a, b, c) }
    }
  }
}

pub spec fn regroups<C: Cost>(a: C, b: C, c: C) -> Bool {
  if C.zero().is_at_most(a) and C.zero().is_at_most(b) and C.zero().is_at_most(c) {
    identical(
      if a.plus(b) is some(front) { front.plus(c) } else { none },
      if b.plus(c) is some(back) { a.plus(back) } else { none },
    )
  }
}

// Compares two sums. One that doesn't fit is more than any that does.
pub spec fn is_no_more<C: Cost>(sum: C?, other: C?) -> Bool {
  if other is some(high) { sum is some(low) and low.is_at_most(high) } else { true }
}

// Costs are added in the order that they're traveled.
pub spec fn extended<C: Cost>(direction: Direction, total: C, step: C) -> C? {
  if direction == :forward { total.plus(step) } else { step.plus(total) }
}

// Adds two sums, either of which may not have fit.
pub spec fn sum_of<C: Cost>(first: C?, second: C?) -> C? { (try first).plus(try second) }
