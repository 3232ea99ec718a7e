// The groups that alternatives are split into. Each is searched as a smaller problem of its own.

part of promises

// The routes that begin with `stops[..=fork]`, and don't go next to any of `taken`.
pub spec data Group<N: Key + Copy + Owned, C: Cost> {
  stops: List<Stop<N, C>>,
  fork: Int,
  taken: Set<N>,
} where 0 <= fork < stops.size

pub spec fn Group.has(self, nodes: [N]) -> Bool {
  begins_with(nodes, @stops, @fork)
    and (nodes.size == @fork + 1 or not @taken.has(nodes[@fork + 1]))
}

// Whether `nodes` has the nodes of `stops[..=last]` at its front.
pub spec fn begins_with<N: Key + Copy + Owned, C: Cost>(
  nodes: [N],
  stops: [Stop<N, C>],
  last: Int,
) -> Bool {
  last < nodes.size and last < stops.size and every i in 0..=last { nodes[i] == stops[i].node }
}

pub spec fn Group.is_behind(self, node: N) -> Bool {
  any i in 0..@fork { @stops[i].node == node }
}

// Whether the search from the fork may step from one node to another.
pub spec fn Group.allows(self, from: N, to: N) -> Bool {
  not @is_behind(to) and not (from == @stops[@fork].node and @taken.has(to))
}

pub spec fn Group.allowed(self, from: N, steps: [Step<N, C>]) -> [Step<N, C>] {
  steps.filter(step => @allows(from, step.node))
}

pub spec fn Problem.has_group(self, group: Group<N, C>) -> Bool {
  @is_plain()
    and @has_way(group.stops)
    and @is_direct(nodes_of(group.stops))
    and @is_thrifty(group.stops)
}

// The problem of getting from the fork to a goal.
pub spec fn Problem.within(self, group: Group<N, C>) -> Problem<N, C> {
  opaque

  claim result.start == group.stops[group.fork].node
    and identical(result.start_cost, group.stops[group.fork].cost)
  claim identical(result.goals, @goals)
    and identical(result.estimates, @estimates)
    and result.direction == @direction
  claim every node: N {
    identical(result.steps_from(node), group.allowed(node, @steps_from(node)))
  }

  Problem {
    ..self,
    start: group.stops[group.fork].node,
    start_cost: group.stops[group.fork].cost,
    steps: @allowed_steps(group, @steps.keys()),
  }
}

spec fn Problem.allowed_steps(
  self,
  group: Group<N, C>,
  nodes: [N],
) -> SpecMap<N, List<Step<N, C>>> {
  claim every node: N {
    if result.get(node) is some(listed) {
      identical(listed[..], group.allowed(node, @steps_from(node)))
    } else {
      not nodes.has(node)
    }
  }

  last = nodes.last() else return SpecMap()
  @allowed_steps(group, nodes[..nodes.size - 1])
    .with_entry(last, group.allowed(last, @steps_from(last)))
}

proof fn steps_within<N: Key + Copy + Owned, C: Cost>(problem: Problem<N, C>, group: Group<N, C>) {
  spec part = problem.within(group)
  claim every node: N {
    every step in part.steps_from(node) {
      group.allows(node, step.node)
        and any each in problem.steps_from(node) { identical(each, step) }
    }
  }

  claim every node: N {
    every step in problem.steps_from(node) {
      if group.allows(node, step.node) {
        any each in part.steps_from(node) { identical(each, step) }
      }
    }
  }
}

// A way from the fork, after the stops that lead there, is a way from the start.
pub proof fn way_leaves_fork<N: Key + Copy + Owned, C: Cost>(
  problem: Problem<N, C>,
  group: Group<N, C>,
  way: [Stop<N, C>],
) {
  require problem.has_group(group), problem.within(group).has_way(way)

  spec whole = group.stops[..group.fork] + way
  claim problem.has_way(whole) and group.has(nodes_of(whole))
  claim if problem.is_direct(nodes_of(way)) { problem.is_direct(nodes_of(whole)) }
  claim if problem.within(group).is_thrifty(way) { problem.is_thrifty(whole) }

  steps_within(problem, group)
  prove every i in 1..way.size {
    group.allows(way[i - 1].node, way[i].node)
      and problem.has_step(way[i - 1].node, way[i - 1].cost, way[i].node, way[i].cost)
  }

  prove every i in 0..=group.fork {
    whole[i].node == group.stops[i].node and identical(whole[i].cost, group.stops[i].cost)
  }

  prove every i in 0..way.size { not group.is_behind(way[i].node) }
  prove if problem.within(group).is_thrifty(way) { problem.is_thrifty(way) }
}

// So what goes wrong in a group's search would go wrong on a way from the start.
pub proof fn failures_leave_fork<N: Key + Copy + Owned, C: Cost>(
  problem: Problem<N, C>,
  group: Group<N, C>,
) {
  require problem.has_group(group)

  spec part = problem.within(group)
  claim every from: N {
    every to: N {
      if part.allows_negative_step(from, to) { problem.allows_negative_step(from, to) }
    }
  }

  claim if part.can_overflow() { problem.can_overflow() }

  steps_within(problem, group)
  prove every way: Way<N, C> {
    if part.has_way(way.stops) {
      last = way.stops[way.stops.size - 1]
      problem.leads_to(last.node)
        and (if part.is_direct(nodes_of(way.stops)) and part.overflows_at(last.node, last.cost) {
          problem.can_overflow()
        })
    }
  } by {
    way_leaves_fork(problem, group, way.stops)
    way_is_evidence(problem, group.stops[..group.fork] + way.stops)
  }
}
