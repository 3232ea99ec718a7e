// What stays true of a forward search, and why that makes its answer right.

part of frontier

// Every label is the start's, or follows from its parent's by one of the problem's steps.
pub spec fn Frontier.is_sound(self, problem: Problem<N, C>) -> Bool {
  @direction == :forward and every at, label in @labels {
    match label.parent {
      some(parent) => problem.has_step(@node(parent), @labels[parent].cost, @node(at), label.cost)
      none => @node(at) == problem.start and identical(label.cost, C.zero())
    }
  }
}

// Labels are only ever added.
spec fn Frontier.grew_from(self, earlier: Frontier<N, C>) -> Bool {
  @direction == earlier.direction
    and earlier.labels.size <= @labels.size
    and every label in 0..earlier.labels.size {
      identical(@labels[label], earlier.labels[label]) and @node(label) == earlier.node(label)
    }
}

// Whether `trail` has the labels that lead from an origin to `label`.
spec fn Frontier.is_trail(self, trail: [Size], label: Size) -> Bool {
  trail.size > 0
    and (every each in trail { each < @labels.size })
    and @labels[trail[0]].parent is none
    and trail[trail.size - 1] == label
    and every i in 1..trail.size { @labels[trail[i]].parent == trail[i - 1] }
}

// Whether a route has the nodes and the cost of the way to `label`.
pub spec fn Frontier.is_route_to(self, route: Route<N, C>, label: Size) -> Bool {
  any trail: List<Size> { @is_route_along(route, trail, label) }
}

spec fn Frontier.is_route_along(self, route: Route<N, C>, trail: [Size], label: Size) -> Bool {
  @is_trail(trail, label)
    and identical(route.cost, @labels[label].cost)
    and route.nodes.size == trail.size
    and every i, each in trail { route.nodes[i] == @node(each) }
}

// A trail is a walk, whose totals are the costs of its labels.
pub proof fn route_is_real<N: Key + Copy + Owned, C: Cost>(
  frontier: Frontier<N, C>,
  route: Route<N, C>,
  label: Size,
  problem: Problem<N, C>,
) {
  require frontier.is_route_to(route, label), frontier.is_sound(problem)
  require problem.goals.has(frontier.node(label))
  claim problem.has_route(route)

  prove every trail: List<Size> {
    if frontier.is_route_along(route, trail, label) {
      problem.has_walk(route.nodes, trail.map(each => frontier.labels[each].cost))
    }
  }
}
