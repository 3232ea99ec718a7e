// What stays true of a search for alternatives, and why that makes each of them right.

part of wayfinder

// How many times the search has asked for a node's steps, in all of its calls.
internal spec fn Alternatives.expansions(self) -> Int {
  @asked.size + if @branch is some(branch) { branch.frontier.asked.size } else { 0 }
}

// Whether the search is partway through ranking this problem's routes.
internal spec fn Alternatives.is_solving(self, problem: Problem<N, C>) -> Bool {
  problem.is_plain()
    and @goals == problem.goals
    and (if @branch is some(branch) { branch.is_solving(problem) })
    and every candidate in @candidates.items() { candidate.is_right(problem) }
}

spec fn Candidate.group(self) -> Group<N, C> { Group { stops: @stops, fork: @fork, taken: @taken } }

spec fn Candidate.is_right(self, problem: Problem<N, C>) -> Bool {
  opaque
  problem.has_group(@group()) and problem.has_walk(@stops) and @group().has(nodes_of(@stops))
}

spec fn Branch.group(self) -> Group<N, C> { Group { stops: @stops, fork: @fork, taken: @taken } }

spec fn Branch.is_solving(self, problem: Problem<N, C>) -> Bool {
  opaque
  problem.has_group(@group())
    and @frontier.is_solving(problem.within(@group()))
    and (@stops.size == 1
      or problem.has_walk(@stops)
        and @fork + 1 < @stops.size
        and @taken.has(@stops[@fork + 1].node))
}

// Whether `positions` says where each of the stops is, and has no other node.
spec fn indexes<N: Key + Copy + Owned, C: Cost>(
  positions: Map<N, Int>,
  stops: [Stop<N, C>],
) -> Bool {
  (every stop in stops { positions.has(stop.node) }) and every node, position in positions {
    0 <= position < stops.size and stops[position].node == node
  }
}

proof fn candidate_is_right<N: Key + Copy + Owned, C: Cost>(
  branch: Branch<N, C>,
  label: Size,
  candidate: Candidate<N, C>,
) {
  require branch.frontier.is_first(label), label < branch.frontier.label_count()
  require identical(
    candidate.stops[..],
    branch.stops[..branch.fork] + branch.frontier.way_to(label),
  )
  require candidate.fork == branch.fork, identical(candidate.taken, branch.taken)
  claim every problem: Problem<N, C> {
    if branch.is_solving(problem) and problem.goals.has(branch.frontier.node(label)) {
      candidate.is_right(problem)
    }
  } by {
    part = problem.within(branch.group())
    way_is_real(branch.frontier, part, label)
    way_is_direct(branch.frontier, part, label)
    first_is_thrifty(branch.frontier, part, label)
    way_leaves_fork(problem, branch.group(), branch.frontier.way_to(label))
  }
}

proof fn branch_fails_truly<N: Key + Copy + Owned, C: Cost>(branch: Branch<N, C>) {
  claim every problem: Problem<N, C> {
    if branch.is_solving(problem) {
      every from: N {
        every to: N {
          if problem.within(branch.group()).allows_negative_step(from, to) {
            problem.allows_negative_step(from, to)
          }
        }
      }
    }
  } by {
    failures_leave_fork(problem, branch.group())
  }
}
