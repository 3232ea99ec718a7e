// The searches that work outward from the start.

part of wayfinder

// A call of `dijkstra` that has paused.
pub type Dijkstra<N: Key + Copy + Owned, C: Cost> { goals: Set<N>, frontier: Frontier<N, C> }

// Finds the cheapest route from `start` to any of `goals`. `steps` lists the steps out of a node,
// and is asked about each node at most once. Given a budget, the search pauses sooner than call
// `steps` more times than that.
pub fn dijkstra<N: Key + Copy + Owned, C: Cost, E>(
  start: N,
  goals: [N],
  steps: fn(N) -> List<Step<N, C>> fails E,
  budget: Size? = none,
) -> Outcome<N, C, Dijkstra<N, C>> fails E | SearchError<N> {
  Dijkstra<N, C> { goals: Set.of(goals), frontier: Frontier.new(start) }.resume(steps, budget)
}

// Carries on with a new budget. `steps` has to describe the same graph as before.
pub fn Dijkstra.resume<N, C, E>(
  take self,
  steps: fn(N) -> List<Step<N, C>> fails E,
  budget: Size? = none,
) -> Outcome<N, C, Dijkstra<N, C>> fails E | SearchError<N> {
  var allowance = Budget { left: budget }
  match @frontier.search(@goals, edit allowance, steps) {
    :reached(label) => :found(@frontier.route(label))
    :exhausted if @frontier.has_overflowed => fail SearchError<N>.overflow
    :exhausted => :no_route
    :out_of_budget => :paused(self)
  }
}
