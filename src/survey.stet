// Chooses varied routes from a part of a graph that has been explored from both ends.

part proofs/varied/choices, proofs/varied/overlap

import ../wayfinder { Cost, Limits, Route, Step }
import ./frontier { Direction, Frontier, bridge_is_real }
import ./promises {
  Problem, has_no_repeats, is_associative, is_between, is_lawful, is_no_more, nodes_of, sum_of,
  sums_regroup, sums_stay_between,
}

pub data Survey<N: Key + Copy + Owned, C: Cost> {
  forward: Frontier<N, C>,
  backward: Frontier<N, C>,
  // The cheapest step from one node to another, of all that either side saw.
  steps: Map<(N, N), C>,
  goals: Set<N>,
}

// The way to a forward label, one step, and the way on from a backward label. It may have a loop,
// and several may make the same route.
type Candidate<C> { ahead: Size, behind: Size, cost: C }

// Returns `first`, and then each candidate that keeps to the limits, until there are `count`.
pub fn Survey.choose(
  self,
  take first: Route<N, C>,
  limits: Limits<C>,
  count: Size,
) -> List<Route<N, C>> {
  claim 1 <= result.size <= max(count, 1) and identical(result[0], first)
  claim every problem: Problem<N, C> {
    if @is_of(problem) and problem.has_direct_route(first) { problem.has_variety(result, limits) }
  }

  var routes: List<Route<N, C>> = [first], waiting = @candidates(limits.ceiling)
  while routes.size < count {
    invariant 1 <= routes.size <= max(count, 1) and identical(routes[0], old first)
    invariant every candidate in waiting {
      @has(candidate) and candidate.cost.is_at_most(limits.ceiling)
    }

    invariant every problem: Problem<N, C> {
      if @is_of(problem) and problem.has_direct_route(routes[0]) {
        problem.has_variety(routes, limits) and every candidate in waiting {
          every earlier in 0..routes.size - 1 {
            @differs(candidate, routes[earlier].nodes, limits.overlap, problem)
          }
        }
      }
    }

    @sift(edit waiting, routes[routes.size - 1].nodes, limits.overlap)
    routes.push(@take_cheapest(edit waiting) else break)
  }

  routes
}

// Returns the candidates that cost at most `ceiling`, with the cheapest last.
fn Survey.candidates(self, ceiling: C) -> List<Candidate<C>> {
  claim every candidate in result { @has(candidate) and candidate.cost.is_at_most(ceiling) }

  var candidates = List<Candidate<C>>()
  for (from, to), step in @steps {
    invariant every each in candidates { @has(each) and each.cost.is_at_most(ceiling) }

    candidate = @candidate(from, to, step) else continue
    if candidate.cost.is_at_most(ceiling) { candidates.push(candidate) }
  }

  candidates.sort_with((a, b) => comes_before(b, a))
  candidates
}

// Returns the candidate that's made with a step, if there's one whose cost fits.
fn Survey.candidate(self, from: N, to: N, step: C) -> Candidate<C>? {
  if @goals.has(from) { return none }
  ahead = try @forward.label_of(from)
  behind = try @backward.label_of(to)
  cost = try (try @forward.cost(ahead).plus(step)).plus(@backward.cost(behind))
  Candidate { ahead, behind, cost }
}

// Ties go to the older labels, which puts a route before any that adds a loop to it. The order of
// `steps` wouldn't do, since a closed step can change that.
fn comes_before<C: Cost>(a: Candidate<C>, b: Candidate<C>) -> Bool {
  if not b.cost.is_at_most(a.cost) { return true }
  a.cost.is_at_most(b.cost) and (a.ahead, a.behind) < (b.ahead, b.behind)
}

// Removes candidates until one makes a route that has no loop.
fn Survey.take_cheapest(self, edit waiting: List<Candidate<C>>) -> Route<N, C>? {
  proved require every each in waiting { @has(each) }
  claim waiting.is_prefix_of(old waiting)
  claim if result is some(route) {
    waiting.size < old waiting.size and @makes((old waiting)[waiting.size], route)
  }

  claim every problem: Problem<N, C> {
    if @is_of(problem) and result is some(route) { problem.has_direct_route(route) }
  }

  while waiting.pop() is some(candidate) {
    nodes =
      @forward.route(candidate.ahead).nodes + @backward.route(candidate.behind).nodes.reversed()
    if has_loop(nodes) { continue }
    route = Route { nodes, cost: copy candidate.cost }
    proof candidate_is_real(self, candidate, route)
    return route
  }

  none
}

fn has_loop<N: Key + Copy + Owned>(nodes: [N]) -> Bool {
  claim result == not has_no_repeats(nodes)

  var visited = Set<N>()
  for node in nodes {
    if not visited.add(node) { return true }
  }

  false
}

// Drops the candidates that share more than `overlap` with a route. It takes one pass over each
// side and one over the candidates, however long their routes are.
//
// It also drops those that share as many steps as the route has, since each is the same route or
// has a loop. So with lawful costs, `take_cheapest` never spends time on a candidate with a loop.
// Cutting the loop out makes an earlier candidate that shares no more. If that one is dropped, so
// is this, and if it's chosen, this takes all of its steps.
fn Survey.sift(self, edit waiting: List<Candidate<C>>, route: [N], overlap: C) {
  proved require every each in waiting { @has(each) }
  claim every kept in waiting {
    any each in old waiting { identical(each, kept) }
  }

  claim every problem: Problem<N, C> {
    every kept in waiting {
      if @is_of(problem) and has_no_repeats(route) { @differs(kept, route, overlap, problem) }
    }
  }

  onward = @steps_along(route)
  before = shares(@forward, :forward, onward)
  after = shares(@backward, :backward, onward)
  waiting.retain(candidate => {
    Candidate { ahead, behind, .. } = candidate
    between = Share<C>.of_step(@forward.node(ahead), @backward.node(behind), onward)
    share = before[ahead].then(between).then(after[behind])
    share.steps < route.size - 1 and share.cost is some(cost) and cost.is_at_most(overlap)
  })

  // That share is the candidate's charge, which is at least what it really shares.
  prove every kept in waiting { @has(kept) and is_no_more<C>(@charge(kept, onward), overlap) }
  proof kept_ones_differ(self, waiting, onward, route, overlap)
}

// Returns a route's step from each of its nodes.
fn Survey.steps_along(self, route: [N]) -> Map<N, Step<N, C>> {
  claim every problem: Problem<N, C> {
    if is_lawful<C>()
        and problem.has_all_of(@steps)
        and not problem.has_negative_step()
        and has_no_repeats(route) {
      charges_enough(problem, result, route)
    }
  }

  var onward = Map<N, Step<N, C>>()
  for at in 1..route.size {
    invariant every from: N {
      if onward.get(from) is some(step) { identical(@steps.get((from, step.node)), step.cost) }
    }

    invariant if has_no_repeats(route) {
      every done in 1..at {
        onward.get(route[done - 1]) is some(step) and step.node == route[done]
      }
    }

    onward[route[at - 1]] = Step { node: route[at], cost: @steps[(route[at - 1], route[at])] }
  }

  onward
}

// How many of a way's steps a route also takes, and what they cost, or none if that doesn't fit.
type Share<C: Cost> { steps: Int, cost: C? }

fn Share.nothing() -> Share<C> { Share { steps: 0, cost: C.zero() } }

// `onward` has the route's step from each of its nodes.
fn Share.of_step<C, N: Key + Copy + Owned>(from: N, to: N, onward: Map<N, Step<N, C>>) -> Share<C> {
  if onward.get(from) is some(step) and step.node == to {
    return Share { steps: 1, cost: step.cost }
  }

  Share.nothing()
}

fn Share.then(self, later: Share<C>) -> Share<C> {
  cost = if @cost is some(front) and later.cost is some(back) { front.plus(back) } else { none }
  Share { steps: @steps + later.steps, cost }
}

// Returns what each label's way shares with a route.
fn shares<N: Key + Copy + Owned, C: Cost>(
  side: Frontier<N, C>,
  direction: Direction,
  onward: Map<N, Step<N, C>>,
) -> List<Share<C>> {
  claim result.size == side.label_count() and every at, share in result {
    identical(share.cost, way_charge(side, direction, at, onward))
  }

  var totals = List<Share<C>>()
  for label in 0..side.label_count() {
    invariant totals.size == label and every at, share in totals {
      identical(share.cost, way_charge(side, direction, at, onward))
    }

    parent = side.parent(label) else {
      totals.push(Share.nothing())
      continue
    }

    totals.push(match direction {
      :forward => totals[parent].then(Share.of_step(side.node(parent), side.node(label), onward))
      :backward =>
        Share<C>.of_step(side.node(label), side.node(parent), onward).then(totals[parent])
    })
  }

  totals
}
