// What stays true of Dijkstra's search and A*, and how a frontier's lemmas make their answers
// right.

part of wayfinder

// How many times the search has asked for a node's steps, in all of its calls.
internal spec fn AStar.expansions(self) -> Int { @frontier.asked.size }

internal spec fn Dijkstra.expansions(self) -> Int { @search.expansions() }

// Whether the search is partway through solving this problem.
internal spec fn AStar.is_solving(self, problem: Problem<N, C>) -> Bool {
  problem.is_whole()
    and if @new_goals is some(goals) {
      goals.value == problem.goals
        and any earlier: Problem<N, C> { earlier.is_like(problem) and @is_aimed_at(earlier) }
    } else {
      @is_aimed_at(problem)
    }
}

internal spec fn Dijkstra.is_solving(self, problem: Problem<N, C>) -> Bool {
  @search.new_goals is none and @search.is_solving(problem)
}

// Whether the search has ended, and `progress` is why.
spec fn AStar.has_stopped_for(self, progress: Progress) -> Bool {
  @new_goals is none and match progress {
    :reached(label) => label < @frontier.label_count()
      and @goals.has(@frontier.node(label))
      and if @known is none {
        @frontier.is_first(label)
      } else {
        @frontier.is_nearest(label, @goals)
      }
    :exhausted => @goals.is_empty() or @known is none and @frontier.is_drained()
    :out_of_budget(_) => false
  }
}

proof fn found_is_right<N: Key + Copy + Owned, C: Cost>(
  search: AStar<N, C>,
  label: Size,
  route: Route<N, C>,
) {
  require search.is_unchanged(),
    label < search.frontier.label_count(),
    is_route_along(route, search.frontier.way_to(label)),
    search.frontier.is_first(label),
    search.goals.has(search.frontier.node(label))
  claim every problem: Problem<N, C> {
    if search.is_solving(problem) { problem.allows(Outcome<N, C, AStar<N, C>>.found(route)) }
  } by {
    way_is_real(search.frontier, problem, label)
    if is_lawful<C>() {
      way_is_direct(search.frontier, problem, label)
      first_is_cheapest(search.frontier, problem, label)
    }

    if problem.meets_conditions() { no_walk_overshoots(problem) }
  }
}

proof fn exhausted_is_right<N: Key + Copy + Owned, C: Cost>(search: AStar<N, C>) {
  require search.new_goals is none
  require search.goals.is_empty() or search.known is none and search.frontier.is_drained()
  claim every problem: Problem<N, C> {
    if search.is_solving(problem) and is_lawful<C>() {
      if search.frontier.has_overflowed and not search.goals.is_empty() {
        problem.allows_overflow()
      } else {
        problem.has_no_path()
      }
    }
  } by {
    if problem.meets_conditions() { no_walk_overshoots(problem) }
    if search.known is none and search.frontier.is_drained() {
      drained_has_no_walk(search.frontier, problem)
      if not search.frontier.has_overflowed { drained_has_no_path(search.frontier, problem) }
    }
  }
}
