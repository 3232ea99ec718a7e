// What stays true of Dijkstra's search and A* when their goals change, and how the lemmas in
// nearest.stet make their answers right.

part of wayfinder

// Whether two searches have explored the very same, and have the same nodes waiting.
spec fn AStar.has_explored_as(self, other: AStar<N, C>) -> Bool {
  identical(@frontier, other.frontier)
}

spec fn Dijkstra.has_explored_as(self, other: Dijkstra<N, C>) -> Bool {
  @search.has_explored_as(other.search)
}

// Like `is_solving`, but of the goals that it had before any new ones.
spec fn AStar.is_aimed_at(self, problem: Problem<N, C>) -> Bool {
  @goals == problem.goals
    and if @known is some(label) {
      label < @frontier.label_count()
        and @goals.has(@frontier.node(label))
        and @frontier.is_solving(problem.without_goals())
    } else {
      @frontier.is_solving(problem)
    }
}

// Whether it has had the same goals all along.
spec fn AStar.is_unchanged(self) -> Bool { @known is none and @new_goals is none }

proof fn nearest_is_right<N: Key + Copy + Owned, C: Cost>(
  search: AStar<N, C>,
  label: Size,
  route: Route<N, C>,
) {
  require search.known is not none, search.new_goals is none
  require search.frontier.is_nearest(label, search.goals),
    is_route_along(route, search.frontier.way_to(label))
  claim every problem: Problem<N, C> {
    if search.is_solving(problem)
        and (if is_lawful<C>() { search.frontier.has_nothing_before(label) }) {
      problem.allows(Outcome<N, C, AStar<N, C>>.found(route))
    }
  } by {
    nearest_is_real(search.frontier, problem, label)
    if is_lawful<C>() { nearest_is_cheapest(search.frontier, problem, label) }
    if problem.meets_conditions() { no_walk_overshoots(problem) }
  }
}
