// The problem that a frontier is said to solve, once it may have expanded one of its goals.

part of promises

pub spec fn Problem.without_goals(self) -> Problem<N, C> { Problem { ..self, goals: Set() } }

// Whether a frontier that's solving this problem may search for these goals, by these functions. If
// it may have expanded one of them, its problem has no goals.
pub spec fn Problem.suits<N, C, E>(
  self,
  goals: Set<N>,
  steps: fn(N) -> List<Step<N, C>> fails E,
  estimate: fn(N) -> C fails E,
) -> Bool {
  @direction == :forward
    and (@goals == goals or @goals.is_empty())
    and @has_steps(steps)
    and @has_estimates(estimate)
}

// A problem without its goals has the same steps and estimates.
pub proof fn goals_change_no_step<N: Key + Copy + Owned, C: Cost, E>(
  steps: fn(N) -> List<Step<N, C>> fails E,
  estimate: fn(N) -> C fails E,
) {
  claim every problem: Problem<N, C> {
    if problem.is_whole() and problem.has_steps(steps) and problem.has_estimates(estimate) {
      problem.without_goals().has_steps(steps) and problem.without_goals().has_estimates(estimate)
    }
  }

  claim every problem: Problem<N, C> {
    every from: N {
      every to: N {
        if problem.is_whole() and problem.without_goals().allows_negative_step(from, to) {
          problem.allows_negative_step(from, to)
        }
      }
    }
  }
}
