// The searches that work outward from the start.

part of wayfinder

// A call of `dijkstra` that has paused.
pub type Dijkstra<N: Key + Copy + Owned, C: Cost> { search: AStar<N, C> }

// A call of `a_star` that has paused.
pub type AStar<N: Key + Copy + Owned, C: Cost> { goals: Set<N>, frontier: Frontier<N, C> }

// Finds the cheapest route from `start` to any of `goals`. `steps` lists the steps out of a node,
// and is asked about each node at most once. Given a budget, the search pauses sooner than call
// `steps` more times than that.
pub fn dijkstra<N: Key + Copy + Owned, C: Cost, E>(
  start: N,
  goals: [N],
  steps: fn(N) -> List<Step<N, C>> fails E,
  budget: Size? = none,
) -> Outcome<N, C, Dijkstra<N, C>> fails E | SearchError<N> {
  claim if succeeds and budget is none { result is not :paused(_) }
  claim every problem: Problem<N, C> {
    if succeeds and problem.has_ends(start, goals) and problem.has_steps(steps) {
      is_dijkstra_right(result, problem)
    }
  }

  Dijkstra<N, C> { search: AStar.new(start, goals) }.resume(steps, budget)
}

// Carries on with a new budget. `steps` has to describe the same graph as before.
pub fn Dijkstra.resume<N, C, E>(
  take self,
  steps: fn(N) -> List<Step<N, C>> fails E,
  budget: Size? = none,
) -> Outcome<N, C, Dijkstra<N, C>> fails E | SearchError<N> {
  claim if succeeds and budget is none { result is not :paused(_) }
  claim every problem: Problem<N, C> {
    if succeeds and (old self).is_solving(problem) and problem.has_steps(steps) {
      is_dijkstra_right(result, problem)
    }
  }

  match @search.resume(steps, _ => C.zero(), budget) {
    :found(route) => :found(route)
    :no_route => :no_route
    :paused(search) => :paused(Dijkstra { search })
  }
}

// Like `dijkstra`, but guided by an estimate of the cost from a node to the nearest goal. The route
// is the cheapest if the estimate never overshoots. It needn't be consistent, but then `steps` may
// be asked about a node again, each time that a cheaper way to it is found.
pub fn a_star<N: Key + Copy + Owned, C: Cost, E>(
  start: N,
  goals: [N],
  steps: fn(N) -> List<Step<N, C>> fails E,
  estimate: fn(N) -> C fails E,
  budget: Size? = none,
) -> Outcome<N, C, AStar<N, C>> fails E | SearchError<N> {
  claim if succeeds and budget is none { result is not :paused(_) }
  claim every problem: Problem<N, C> {
    if succeeds and problem.has_ends(start, goals) and problem.has_steps(steps) {
      is_a_star_right(result, problem)
    }
  }

  AStar<N, C>.new(start, goals).resume(steps, estimate, budget)
}

fn AStar.new(start: N, goals: [N]) -> AStar<N, C> {
  AStar { goals: Set.of(goals), frontier: Frontier.forward_from(start, C.zero()) }
}

// Carries on with a new budget. The functions have to give the same answers as before.
pub fn AStar.resume<N, C, E>(
  take self,
  steps: fn(N) -> List<Step<N, C>> fails E,
  estimate: fn(N) -> C fails E,
  budget: Size? = none,
) -> Outcome<N, C, AStar<N, C>> fails E | SearchError<N> {
  claim if succeeds and budget is none { result is not :paused(_) }
  claim every problem: Problem<N, C> {
    if succeeds and (old self).is_solving(problem) and problem.has_steps(steps) {
      is_a_star_right(result, problem)
    }
  }

  var allowance = Budget { left: budget }
  match @frontier.search(@goals, edit allowance, steps, estimate) {
    :reached(label) => {
      route = @frontier.route(label)
      prove every problem: Problem<N, C> {
        if @is_solving(problem) { problem.has_route(route) }
      } by {
        route_is_real(@frontier, route, label, problem)
      }

      :found(route)
    }
    :exhausted if @frontier.has_overflowed => fail SearchError<N>.overflow
    :exhausted => :no_route
    :out_of_budget => :paused(self)
  }
}

// Whether the search is partway through solving this problem.
spec fn AStar.is_solving(self, problem: Problem<N, C>) -> Bool {
  @goals == problem.goals and @frontier.is_sound(problem)
}

spec fn Dijkstra.is_solving(self, problem: Problem<N, C>) -> Bool { @search.is_solving(problem) }

spec fn is_a_star_right<N: Key + Copy + Owned, C: Cost>(
  outcome: Outcome<N, C, AStar<N, C>>,
  problem: Problem<N, C>,
) -> Bool {
  match outcome {
    :found(route) => problem.has_route(route)
    :no_route => true
    :paused(search) => search.is_solving(problem)
  }
}

spec fn is_dijkstra_right<N: Key + Copy + Owned, C: Cost>(
  outcome: Outcome<N, C, Dijkstra<N, C>>,
  problem: Problem<N, C>,
) -> Bool {
  match outcome {
    :found(route) => problem.has_route(route)
    :no_route => true
    :paused(search) => search.is_solving(problem)
  }
}
