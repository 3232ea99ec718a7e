// The searches that work outward from the start.

part of wayfinder

// A call of `dijkstra` that has paused.
pub type Dijkstra<N: Key + Copy + Owned, C: Cost> { search: AStar<N, C> }

// A call of `a_star` that has paused.
pub type AStar<N: Key + Copy + Owned, C: Cost> {
  goals: Set<N>,
  frontier: Frontier<N, C>,
  known: Size? = none,  // The label of the nearest goal, if any was reached before it became one.
  // These take over at the next `resume`, which brings their estimate. The box keeps a search quick
  // to move, as it is at every pause.
  new_goals: Box<Set<N>>? = none,
}

// Finds the cheapest route from `start` to any of `goals`. `steps` lists the steps out of a node,
// and is asked about each node at most once. Given a budget, the search pauses sooner than call
// `steps` more times than that.
pub fn dijkstra<N: Key + Copy + Owned, C: Cost, E>(
  start: N,
  goals: [N],
  steps: fn(N) -> List<Step<N, C>> fails E,
  budget: Size? = none,
) -> Outcome<N, C, Dijkstra<N, C>> fails E | SearchError<N> {
  claim if succeeds and result is :paused(search) {
    budget is some(limit) and search.expansions() == limit
  }

  claim every problem: Problem<N, C> {
    if problem.has_ends(start, goals) and problem.has_steps(steps) and problem.has_no_estimates() {
      (if succeeds { problem.allows(result) })
        and (if succeeds and result is :paused(search) { search.is_solving(problem) })
        and (if fails :negative_step(from, to) { problem.allows_negative_step(from, to) })
        and (if fails :overflow { problem.allows_overflow() })
    }
  }

  claim if fails and always_answers(steps) { fails :negative_step(_, _) or fails :overflow }

  Dijkstra<N, C> { search: AStar.new(start, goals, is_guided: false) }.resume(steps, budget)
}

// Carries on with a new budget. `steps` has to describe the same graph as before.
pub fn Dijkstra.resume<N, C, E>(
  take self,
  steps: fn(N) -> List<Step<N, C>> fails E,
  budget: Size? = none,
) -> Outcome<N, C, Dijkstra<N, C>> fails E | SearchError<N> {
  claim if succeeds and result is :paused(search) {
    budget is some(limit) and search.expansions() == @expansions() + limit
  }

  claim every problem: Problem<N, C> {
    if (old self).is_solving(problem) and problem.has_steps(steps) and problem.has_no_estimates() {
      (if succeeds { problem.allows(result) })
        and (if succeeds and result is :paused(search) { search.is_solving(problem) })
        and (if fails :negative_step(from, to) { problem.allows_negative_step(from, to) })
        and (if fails :overflow { problem.allows_overflow() })
    }
  }

  claim if fails and always_answers(steps) { fails :negative_step(_, _) or fails :overflow }

  match @search.resume(steps, _ => C.zero(), budget) {
    :found(route) => :found(route)
    :no_route => :no_route
    :paused(search) => :paused(Dijkstra { search })
  }
}

// Replaces the goals, and keeps all that has been explored. No node is asked about again.
pub fn Dijkstra.with_goals(take self, goals: [N]) -> Dijkstra<N, C> {
  claim result.has_explored_as(old self)
  claim every problem: Problem<N, C> {
    if (old self).is_solving(problem) {
      result.is_solving(Problem { ..problem, goals: Set.of(goals) })
    }
  }

  // Its queue doesn't depend on the goals, so there's no estimate to wait for.
  @search.aim_at(Set.of(goals))
  self
}

// Like `dijkstra`, but guided by an estimate of the cost from a node to the nearest goal. The route
// is the cheapest if the estimate never overshoots. It needn't be consistent, but then `steps` may
// be asked about a node again, each time that a cheaper way to it is found. `estimate` is asked
// about a node once at most, until the goals change.
pub fn a_star<N: Key + Copy + Owned, C: Cost, E>(
  start: N,
  goals: [N],
  steps: fn(N) -> List<Step<N, C>> fails E,
  estimate: fn(N) -> C fails E,
  budget: Size? = none,
) -> Outcome<N, C, AStar<N, C>> fails E | SearchError<N> {
  claim if succeeds and result is :paused(search) {
    budget is some(limit) and search.expansions() == limit
  }

  claim every problem: Problem<N, C> {
    if problem.has_ends(start, goals)
        and problem.has_steps(steps)
        and problem.has_estimates(estimate) {
      (if succeeds { problem.allows(result) })
        and (if succeeds and result is :paused(search) { search.is_solving(problem) })
        and (if fails :negative_step(from, to) { problem.allows_negative_step(from, to) })
        and (if fails :overflow { problem.allows_overflow() })
    }
  }

  claim if fails and always_answers(steps) and always_answers(estimate) {
    fails :negative_step(_, _) or fails :overflow
  }

  claim if succeeds {
    AStar<N, C>.new(start, goals).foretells(result, steps, estimate)
  } else {
    AStar<N, C>.new(start, goals)
      .ends_in(if fails :overflow { :overflow } else { :failed }, steps, estimate)
  }

  AStar<N, C>.new(start, goals).resume(steps, estimate, budget)
}

internal fn AStar.new(start: N, goals: [N], is_guided: Bool = true) -> AStar<N, C> {
  AStar { goals: Set.of(goals), frontier: Frontier.forward_from(start, C.zero(), is_guided) }
}

// Replaces the goals, and keeps all that has been explored. Give the next `resume` an estimate of
// the cost to the new goals. It asks that about each node that's waiting to be expanded.
pub fn AStar.with_goals(take self, goals: [N]) -> AStar<N, C> {
  claim result.has_explored_as(old self)
  claim every problem: Problem<N, C> {
    every later: Problem<N, C> {
      if (old self).is_solving(problem)
          and later.is_like(problem)
          and later.goals == Set.of(goals) {
        result.is_solving(later)
      }
    }
  }

  @new_goals = Box.of(Set.of(goals))
  self
}

// Carries on with a new budget. The functions have to give the same answers as before, except for
// the estimate after a call of `with_goals`.
pub fn AStar.resume<N, C, E>(
  take self,
  steps: fn(N) -> List<Step<N, C>> fails E,
  estimate: fn(N) -> C fails E,
  budget: Size? = none,
) -> Outcome<N, C, AStar<N, C>> fails E | SearchError<N> {
  claim if succeeds and result is :paused(search) {
    budget is some(limit) and search.expansions() == @expansions() + limit
  }

  claim every problem: Problem<N, C> {
    if (old self).is_solving(problem)
        and problem.has_steps(steps)
        and problem.has_estimates(estimate) {
      (if succeeds { problem.allows(result) })
        and (if succeeds and result is :paused(search) { search.is_solving(problem) })
        and (if fails :negative_step(from, to) { problem.allows_negative_step(from, to) })
        and (if fails :overflow { problem.allows_overflow() })
    }
  }

  claim if fails and always_answers(steps) and always_answers(estimate) {
    fails :negative_step(_, _) or fails :overflow
  }

  claim if succeeds and result is :paused(search) { search.new_goals is none }
  claim every first: AStar<N, C> {
    if first.comes_to(self, steps, estimate) {
      if succeeds {
        first.foretells(result, steps, estimate)
      } else {
        first.ends_in(if fails :overflow { :overflow } else { :failed }, steps, estimate)
      }
    }
  }

  if @new_goals is some(goals) {
    // With no goals, there's nothing to estimate the cost to.
    if goals.is_empty() { return :no_route }
    @take_new_goals(estimate)
  }

  prove every problem: Problem<N, C> {
    if (old self).is_solving(problem) and problem.has_estimates(estimate) {
      problem.is_whole() and @new_goals is none and @is_aimed_at(problem)
    }
  }

  proof goals_change_no_step(steps, estimate)
  var remaining = Budget { left: budget }
  progress = @frontier.search(@goals, edit @known, edit remaining, steps, estimate)

  // The claims above would allow a call that ignored its budget, and never paused.
  prove if budget is some(limit) { @expansions() <= (old self).expansions() + limit }
  if progress is :out_of_budget(_) { return :paused(self) }
  if @answer(progress) is some(route) { :found(route) } else { :no_route }
}

// Returns the route of a search that has ended, or none if there isn't one.
fn AStar.answer(self, progress: Progress) -> Route<N, C>? fails SearchError<N> {
  proved require @has_stopped_for(progress)

  if progress is :reached(label) {
    route = @frontier.route(label)
    proof if @known is none {
      found_is_right(self, label, route)
    } else {
      nearest_is_right(self, label, route)
    }

    return route
  }

  proof exhausted_is_right(self)
  if @frontier.has_overflowed and not @goals.is_empty() { fail SearchError<N>.overflow }
  none
}

// Puts the goals from `with_goals` in force, now that there's an estimate for them.
fn AStar.take_new_goals<N, C, E>(edit self, estimate: fn(N) -> C fails E) fails E {
  proved require @new_goals is not none
  claim @expansions() == (old self).expansions() and @new_goals is none
  claim if always_answers(estimate) { succeeds }
  claim every problem: Problem<N, C> {
    if succeeds and (old self).is_solving(problem) and problem.has_estimates(estimate) {
      @is_solving(problem)
    }
  }

  goals = @new_goals.take() else panic("there are new goals")
  @frontier.estimate_again(estimate)
  prove every problem: Problem<N, C> {
    every earlier: Problem<N, C> {
      if earlier.is_like(problem)
          and (old self).is_aimed_at(earlier)
          and problem.has_estimates(estimate) {
        @is_aimed_at(Problem { ..problem, goals: earlier.goals })
      }
    }
  } by {
    prove Problem { ..problem, goals: earlier.goals }.has_estimates(estimate)
    prove problem.without_goals().has_estimates(estimate)
  }

  @aim_at(take goals.value)
}

// Replaces the goals, and notes the nearest that has been reached. The queue is left as it is.
fn AStar.aim_at(edit self, take goals: Set<N>) {
  claim identical(@frontier, old @frontier) and identical(@new_goals, old @new_goals)
  claim every problem: Problem<N, C> {
    every later: Problem<N, C> {
      if (old self).is_aimed_at(problem)
          and problem.is_whole()
          and identical(later, Problem { ..problem, goals: later.goals })
          and later.goals == old goals {
        @is_aimed_at(later)
      }
    }
  } by {
    goals_may_change(
      @frontier,
      if old @known is none { problem } else { problem.without_goals() },
      if @known is none { later } else { later.without_goals() },
    )
  }

  // The same goals keep their places in the queue, even if their estimates overshoot.
  if goals == @goals { return }
  @known = @frontier.nearest(goals)
  @goals = goals
}
