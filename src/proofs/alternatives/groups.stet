// The groups that alternatives are split into. Each is searched as a smaller problem of its own.

part of promises

// The routes that begin with `stops[..=fork]`, and don't go next to any of `taken`.
pub spec data Group<N: Key + Copy + Owned, C: Cost> {
  stops: List<Stop<N, C>>,
  fork: Int,
  taken: Set<N>,
} where 0 <= fork < stops.size

pub spec fn Group.has(self, nodes: [N]) -> Bool {
  begins_with(nodes, @stops, @fork)
    and (nodes.size == @fork + 1 or not @taken.has(nodes[@fork + 1]))
}

// Whether `nodes` has the nodes of `stops[..=last]` at its front.
pub spec fn begins_with<N: Key + Copy + Owned, C: Cost>(
  nodes: [N],
  stops: [Stop<N, C>],
  last: Int,
) -> Bool {
  last < nodes.size and last < stops.size and every i in 0..=last { nodes[i] == stops[i].node }
}

pub spec fn Group.is_behind(self, node: N) -> Bool {
  any i in 0..@fork { @stops[i].node == node }
}

// Whether the search from the fork may step from one node to another.
pub spec fn Group.allows(self, from: N, to: N) -> Bool {
  not @is_behind(to) and not (from == @stops[@fork].node and @taken.has(to))
}

pub spec fn Group.allowed(self, from: N, steps: [Step<N, C>]) -> [Step<N, C>] {
  steps.filter(step => @allows(from, step.node) or not C.zero().is_at_most(step.cost))
}

pub spec fn Problem.has_group(self, group: Group<N, C>) -> Bool {
  @is_plain()
    and @has_way(group.stops)
    and @is_clear(group.stops)
    and @is_direct(nodes_of(group.stops))
    and @is_thrifty(group.stops)
}

// The problem of getting from the fork to a goal.
pub spec fn Problem.within(self, group: Group<N, C>) -> Problem<N, C> {
  opaque

  claim result.start == group.stops[group.fork].node
    and identical(result.start_cost, group.stops[group.fork].cost)
  claim identical(result.goals, @goals)
    and identical(result.estimates, @estimates)
    and result.direction == @direction
  claim every node: N {
    identical(result.steps_from(node), group.allowed(node, @steps_from(node)))
  }

  Problem {
    ..self,
    start: group.stops[group.fork].node,
    start_cost: group.stops[group.fork].cost,
    steps: @allowed_steps(group, @steps.keys()),
  }
}

spec fn Problem.allowed_steps(
  self,
  group: Group<N, C>,
  nodes: [N],
) -> SpecMap<N, List<Step<N, C>>> {
  claim every node: N {
    if result.get(node) is some(listed) {
      identical(listed[..], group.allowed(node, @steps_from(node)))
    } else {
      not nodes.has(node)
    }
  }

  last = nodes.last() else return SpecMap()
  @allowed_steps(group, nodes[..nodes.size - 1])
    .with_entry(last, group.allowed(last, @steps_from(last)))
}

proof fn steps_within<N: Key + Copy + Owned, C: Cost>(problem: Problem<N, C>, group: Group<N, C>) {
  spec part = problem.within(group)
  claim every node: N {
    every step in part.steps_from(node) {
      (group.allows(node, step.node) or not C.zero().is_at_most(step.cost))
        and any each in problem.steps_from(node) { identical(each, step) }
    }
  }

  claim every node: N {
    every step in problem.steps_from(node) {
      if group.allows(node, step.node) or not C.zero().is_at_most(step.cost) {
        any each in part.steps_from(node) { identical(each, step) }
      }
    }
  }
}

// A way from the fork, after the stops that lead there, is a way from the start.
pub proof fn way_leaves_fork<N: Key + Copy + Owned, C: Cost>(
  problem: Problem<N, C>,
  group: Group<N, C>,
  way: [Stop<N, C>],
) {
  require problem.has_group(group), problem.within(group).has_way(way)
  require problem.within(group).is_clear(way)

  spec whole = group.stops[..group.fork] + way
  claim problem.has_way(whole) and group.has(nodes_of(whole))
  claim problem.is_clear(whole)
  claim if problem.is_direct(nodes_of(way)) { problem.is_direct(nodes_of(whole)) }
  claim if problem.within(group).is_thrifty(way) { problem.is_thrifty(whole) }

  steps_within(problem, group)

  // The way takes no negative step, so it takes only those that the group allows.
  prove problem.is_clear(way)
  prove every i in 1..way.size {
    group.allows(way[i - 1].node, way[i].node)
      and problem.has_step(way[i - 1].node, way[i - 1].cost, way[i].node, way[i].cost)
  }

  // The way's first stop is the fork's own.
  prove every i in 0..=group.fork {
    whole[i].node == group.stops[i].node and identical(whole[i].cost, group.stops[i].cost)
  }

  prove every i in 0..way.size { not group.is_behind(way[i].node) }
  prove if problem.within(group).is_thrifty(way) { problem.is_thrifty(way) }
}

// So what goes wrong in a group's search would go wrong on a way from the start.
pub proof fn failures_leave_fork<N: Key + Copy + Owned, C: Cost>(
  problem: Problem<N, C>,
  group: Group<N, C>,
) {
  require problem.has_group(group)

  spec part = problem.within(group)
  claim every from: N {
    every to: N {
      if part.allows_negative_step(from, to) { problem.allows_negative_step(from, to) }
    }
  }

  claim if part.can_overflow() { problem.can_overflow() }

  steps_within(problem, group)
  prove every way: Way<N, C> {
    if part.has_way(way.stops) and part.is_clear(way.stops) {
      last = way.stops[way.stops.size - 1]
      problem.leads_to(last.node)
        and (if part.is_direct(nodes_of(way.stops)) and part.overflows_at(last.node, last.cost) {
          problem.can_overflow()
        })
    }
  } by {
    way_leaves_fork(problem, group, way.stops)
  }
}

spec fn Problem.has_walk_in(self, group: Group<N, C>, walk: [Stop<N, C>]) -> Bool {
  @has_walk(walk) and @is_direct(nodes_of(walk)) and group.has(nodes_of(walk))
}

// Whether no walk in the group costs less than `cost`.
pub spec fn Problem.has_nothing_in(self, group: Group<N, C>, cost: C) -> Bool {
  opaque
  every way: Way<N, C> {
    if not @has_negative_step() and @has_walk_in(group, way.stops) {
      cost.is_at_most(way.stops[way.stops.size - 1].cost)
    }
  }
}

pub proof fn walk_is_above<N: Key + Copy + Owned, C: Cost>(
  problem: Problem<N, C>,
  group: Group<N, C>,
  cost: C,
  way: Way<N, C>,
) {
  require not problem.has_negative_step(), problem.has_nothing_in(group, cost)
  require problem.has_walk_in(group, way.stops)
  claim cost.is_at_most(way.stops[way.stops.size - 1].cost)
}

// Whether some walk in the group costs no more than `cost`.
pub spec fn Problem.has_something_in(self, group: Group<N, C>, cost: C) -> Bool {
  opaque
  any way: Way<N, C> {
    @has_walk_in(group, way.stops) and way.stops[way.stops.size - 1].cost.is_at_most(cost)
  }
}

pub proof fn something_stays_in<N: Key + Copy + Owned, C: Cost>(
  problem: Problem<N, C>,
  group: Group<N, C>,
  low: C,
  high: C,
) {
  require is_lawful<C>(), problem.has_something_in(group, low), low.is_at_most(high)
  claim problem.has_something_in(group, high)
}

// Whether the group's own stops are its cheapest walk.
pub spec fn Problem.has_best(self, group: Group<N, C>) -> Bool {
  opaque
  @has_group(group)
    and @has_walk(group.stops)
    and group.has(nodes_of(group.stops))
    and @has_nothing_in(group, group.stops[group.stops.size - 1].cost)
}

pub proof fn bounds_are_ordered<N: Key + Copy + Owned, C: Cost>(
  problem: Problem<N, C>,
  group: Group<N, C>,
  low: C,
  high: C,
) {
  require is_lawful<C>(), not problem.has_negative_step()
  require problem.has_nothing_in(group, low), problem.has_something_in(group, high)
  claim low.is_at_most(high)
}

// After the fork, a path in a group only takes steps that the group allows.
proof fn path_is_allowed<N: Key + Copy + Owned, C: Cost>(
  problem: Problem<N, C>,
  group: Group<N, C>,
  nodes: [N],
) {
  require problem.is_direct(nodes), group.has(nodes)
  claim every i in group.fork + 1..nodes.size { group.allows(nodes[i - 1], nodes[i]) }
}

pub proof fn path_stays_within<N: Key + Copy + Owned, C: Cost>(
  problem: Problem<N, C>,
  group: Group<N, C>,
  nodes: [N],
) {
  require problem.has_group(group), problem.has_direct_path(nodes), group.has(nodes)
  claim problem.within(group).has_path(nodes[group.fork..])

  path_is_allowed(problem, group, nodes)
}

// A walk in a group gets to the fork at no less cost, and the rest of it is within the group.
pub proof fn walk_stays_within<N: Key + Copy + Owned, C: Cost>(
  problem: Problem<N, C>,
  group: Group<N, C>,
  walk: [Stop<N, C>],
) {
  require problem.has_group(group), not problem.has_negative_step()
  require problem.has_walk(walk), problem.is_direct(nodes_of(walk)), group.has(nodes_of(walk))
  claim problem.within(group).has_chain(walk[group.fork..])
    and not problem.within(group).has_negative_step()
  claim group.stops[group.fork].cost.is_at_most(walk[group.fork].cost)

  steps_within(problem, group)
  path_is_allowed(problem, group, nodes_of(walk))
  thrift_is_cheapest(problem, group.stops, walk, group.fork)
  prove every i in group.fork + 1..walk.size {
    problem.within(group).has_step(walk[i - 1].node, walk[i - 1].cost, walk[i].node, walk[i].cost)
  }
}

proof fn thrift_is_cheapest<N: Key + Copy + Owned, C: Cost>(
  problem: Problem<N, C>,
  thrifty: [Stop<N, C>],
  other: [Stop<N, C>],
  at: Int,
) {
  require problem.is_plain(),
    not problem.has_negative_step(),
    problem.has_way(thrifty),
    problem.has_way(other)
  require problem.is_thrifty(thrifty), at >= 0, begins_with(nodes_of(other), thrifty, at)
  decreases at
  claim thrifty[at].cost.is_at_most(other[at].cost)

  if at > 0 {
    thrift_is_cheapest(problem, thrifty, other, at - 1)
    step = problem.step_between(other[at - 1], other[at])
    prove problem.has_no_cheaper_step(thrifty[at - 1], thrifty[at])
    steps_keep_order(thrifty[at - 1].cost, other[at - 1].cost, step.cost)
  }
}

// Whether no walk through these nodes has a cost that fits.
pub spec fn Problem.is_too_costly(self, nodes: [N]) -> Bool {
  opaque
  every walk: List<Stop<N, C>> {
    if not @has_negative_step() and @has_walk(walk) { nodes_of(walk) != nodes }
  }
}

// Neither goes through a goal, so a path that follows a walk until one of them ends is the same.
pub proof fn paths_end_together<N: Key + Copy + Owned, C: Cost>(
  problem: Problem<N, C>,
  walk: [Stop<N, C>],
  nodes: [N],
  last: Int,
) {
  require problem.has_walk(walk), problem.is_direct(nodes_of(walk)), problem.has_direct_path(nodes)
  require last >= 0, begins_with(nodes, walk, last)
  claim nodes == nodes_of(walk) or last + 1 < nodes.size and last + 1 < walk.size
}

pub proof fn ranking_grows<N: Key + Copy + Owned, C: Cost>(
  routes: [Route<N, C>],
  route: Route<N, C>,
) {
  claim every problem: Problem<N, C> {
    if problem.has_ranking(routes) and problem.is_next(routes, route) {
      problem.has_ranking(routes + [route])
    }
  }
}
