// Why the routes that a survey chooses are real, and keep to the limits.

part of survey

// Whether each of the survey's ways and steps is one of this problem's.
pub spec fn Survey.is_of(self, problem: Problem<N, C>) -> Bool {
  problem.is_two_way()
    and @goals == problem.goals
    and problem.has_all_of(@steps)
    and @forward.is_sound(problem)
    and @backward.is_sound(problem.reversed())
    and @backward.began_at(problem.goals)
}

// Whether one of the survey's steps joins the candidate's labels, and all three add up to its cost.
spec fn Survey.has(self, candidate: Candidate<C>) -> Bool {
  Candidate { ahead, behind, cost } = candidate
  ahead < @forward.label_count()
    and behind < @backward.label_count()
    and not @goals.has(@forward.node(ahead))
    and @steps.get((@forward.node(ahead), @backward.node(behind))) is some(step)
    and @forward.cost(ahead).plus(step) is some(so_far)
    and identical(so_far.plus(@backward.cost(behind)), cost)
}

spec fn Survey.nodes(self, candidate: Candidate<C>) -> [N] {
  require @has(candidate)

  nodes_of(@forward.way_to(candidate.ahead))
    + nodes_of(@backward.way_to(candidate.behind)).reversed()
}

spec fn Survey.makes(self, candidate: Candidate<C>, route: Route<N, C>) -> Bool {
  @has(candidate) and route.nodes == @nodes(candidate) and identical(route.cost, candidate.cost)
}

proof fn candidate_is_real<N: Key + Copy + Owned, C: Cost>(
  survey: Survey<N, C>,
  candidate: Candidate<C>,
  route: Route<N, C>,
) {
  require survey.makes(candidate, route), has_no_repeats(route.nodes)
  claim every problem: Problem<N, C> {
    if survey.is_of(problem) { problem.has_direct_route(route) }
  } by {
    Survey { forward, backward, .. } = survey
    Candidate { ahead, behind, .. } = candidate
    if survey.steps.get((forward.node(ahead), backward.node(behind))) is some(step)
        and forward.cost(ahead).plus(step) is some(so_far) {
      bridge_is_real(forward, backward, problem, ahead, step, so_far, behind, route)
    }
  }
}
