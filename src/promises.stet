// The words that the searches' claims are written in. None of this is ever built.

import ../wayfinder { Cost, Route, Step }

// Everything that a search is about, as data. The claims are for every problem that the caller's
// functions describe, so the proofs never have to look inside those.
pub data Problem<N: Key + Copy + Owned, C: Cost> {
  start: N,
  goals: Set<N>,
  steps: Map<N, List<Step<N, C>>>,
}

pub spec fn Problem.steps_from(self, node: N) -> [Step<N, C>] {
  if @steps.get(node) is some(listed) { listed } else { [] }
}

pub spec fn Problem.has_ends(self, start: N, goals: [N]) -> Bool {
  @start == start and @goals == Set.of(goals)
}

// Whether `steps` lists the problem's steps, for each node that it doesn't fail on.
pub spec fn Problem.has_steps<N, C, E>(self, steps: fn(N) -> List<Step<N, C>> fails E) -> Bool {
  opaque
  every node: N {
    if steps(node) returns listed { identical(listed[..], @steps_from(node)) }
  }
}

// Whether a step leads from one node to another, and takes the total from `before` to `after`.
pub spec fn Problem.has_step(self, from: N, before: C, to: N, after: C) -> Bool {
  any step in @steps_from(from) {
    step.node == to and before.plus(step.cost) is some(sum) and identical(sum, after)
  }
}

// Whether steps lead from the start through `nodes` to a goal, with these running totals.
pub spec fn Problem.has_walk(self, nodes: [N], totals: [C]) -> Bool {
  nodes.size == totals.size
    and nodes.size > 0
    and nodes[0] == @start
    and identical(totals[0], C.zero())
    and @goals.has(nodes[nodes.size - 1])
    and every i in 1..nodes.size { @has_step(nodes[i - 1], totals[i - 1], nodes[i], totals[i]) }
}

// Whether the route is such a walk, and costs what its steps add up to.
pub spec fn Problem.has_route(self, route: Route<N, C>) -> Bool {
  any totals: List<C> {
    @has_walk(route.nodes, totals) and identical(totals[totals.size - 1], route.cost)
  }
}
