// Why pausing A* changes nothing, which it takes from frontier/pausing.stet.

part of wayfinder

// Whether this search, if it's never paused, comes to the state of a later one.
internal spec fn AStar.comes_to<N, C, E>(
  self,
  later: AStar<N, C>,
  steps: fn(N) -> List<Step<N, C>> fails E,
  estimate: fn(N) -> C fails E,
) -> Bool {
  later.is_unchanged()
    and identical(later.goals, @goals)
    and @frontier.comes_to(later.frontier, @goals, steps, estimate)
}

// Whether this search, if it's never paused, ends in this way.
internal spec fn AStar.ends_in<N, C, E>(
  self,
  ending: Ending<N, C>,
  steps: fn(N) -> List<Step<N, C>> fails E,
  estimate: fn(N) -> C fails E,
) -> Bool {
  @frontier.ends_in(ending, @goals, steps, estimate)
}

// Whether this search, if it's never paused, comes to this outcome, or to where it has paused.
internal spec fn AStar.foretells<N, C, E>(
  self,
  outcome: Outcome<N, C, AStar<N, C>>,
  steps: fn(N) -> List<Step<N, C>> fails E,
  estimate: fn(N) -> C fails E,
) -> Bool {
  match outcome {
    :found(route) => @ends_in(:found(route), steps, estimate)
    :no_route => @ends_in(:no_route, steps, estimate)
    :paused(later) => @comes_to(later, steps, estimate)
  }
}

internal proof fn AStar.has_one_ending<N, C, E>(
  self,
  steps: fn(N) -> List<Step<N, C>> fails E,
  estimate: fn(N) -> C fails E,
) {
  claim every one: Ending<N, C> {
    every other: Ending<N, C> {
      if @ends_in(one, steps, estimate) and @ends_in(other, steps, estimate) {
        identical(one, other)
      }
    }
  } by {
    @frontier.has_one_ending(one, other, @goals, steps, estimate)
  }
}
