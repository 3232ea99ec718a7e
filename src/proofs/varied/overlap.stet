// Why a candidate that `sift` keeps shares no more than the overlap. `sift` adds up each way by
// itself, and these lemmas regroup those sums into the order that the route is traveled.

part of survey

// What `sift` counts for one step.
spec fn charge<N: Key + Copy + Owned, C: Cost>(from: N, to: N, onward: Map<N, Step<N, C>>) -> C {
  if onward.get(from) is some(step) and step.node == to { step.cost } else { C.zero() }
}

// What it counts for a label's way.
spec fn way_charge<N: Key + Copy + Owned, C: Cost>(
  side: Frontier<N, C>,
  direction: Direction,
  label: Size,
  onward: Map<N, Step<N, C>>,
) -> C? {
  require label < side.label_count()
  decreases label

  parent = side.parent(label) else return C.zero()
  rest = way_charge(side, direction, parent, onward)
  match direction {
    :forward => sum_of<C>(rest, charge(side.node(parent), side.node(label), onward))
    :backward => sum_of<C>(charge(side.node(label), side.node(parent), onward), rest)
  }
}

// And for a whole candidate.
spec fn Survey.charge(self, candidate: Candidate<C>, onward: Map<N, Step<N, C>>) -> C? {
  require @has(candidate)

  Candidate { ahead, behind, .. } = candidate
  between = charge(@forward.node(ahead), @backward.node(behind), onward)
  sum_of<C>(
    sum_of<C>(way_charge(@forward, :forward, ahead, onward), between),
    way_charge(@backward, :backward, behind, onward),
  )
}

// Whether `onward` charges each step at least what it shares with `other`.
spec fn charges_enough<N: Key + Copy + Owned, C: Cost>(
  problem: Problem<N, C>,
  onward: Map<N, Step<N, C>>,
  other: [N],
) -> Bool {
  opaque
  every from: N {
    every to: N {
      is_between<C>(problem.shared_step(from, to, other), charge(from, to, onward))
    }
  }
}

proof fn way_charge_is_not_negative<N: Key + Copy + Owned, C: Cost>(
  problem: Problem<N, C>,
  side: Frontier<N, C>,
  label: Size,
  onward: Map<N, Step<N, C>>,
  other: [N],
) {
  require is_lawful<C>(), charges_enough(problem, onward, other), label < side.label_count()
  decreases label
  claim is_no_more<C>(C.zero(), way_charge(side, :backward, label, onward))

  if side.parent(label) is some(parent) {
    way_charge_is_not_negative(problem, side, parent, onward, other)
    step = charge(side.node(label), side.node(parent), onward)
    rest = way_charge(side, :backward, parent, onward)
    sums_stay_between<C>(
      problem.shared_step(side.node(label), side.node(parent), other),
      step,
      rest,
      rest,
    )
  }
}

// A route that begins with a label's way shares at most that way's charge, as far as its end.
proof fn way_there_is_charged<N: Key + Copy + Owned, C: Cost>(
  problem: Problem<N, C>,
  side: Frontier<N, C>,
  label: Size,
  onward: Map<N, Step<N, C>>,
  nodes: [N],
  other: [N],
) {
  require is_lawful<C>(), charges_enough(problem, onward, other), label < side.label_count()
  require side.way_to(label).size <= nodes.size
  require every i, stop in side.way_to(label) { nodes[i] == stop.node }
  decreases label

  spec at = side.way_to(label).size - 1
  claim is_between(
    problem.shared_up_to(at, nodes, other),
    way_charge(side, :forward, label, onward),
  )

  if side.parent(label) is some(parent) {
    way_there_is_charged(problem, side, parent, onward, nodes, other)
    sums_stay_between<C>(
      problem.shared_up_to(at - 1, nodes, other),
      way_charge(side, :forward, parent, onward),
      problem.shared_step(nodes[at - 1], nodes[at], other),
      charge(nodes[at - 1], nodes[at], onward),
    )
  }
}

// If a route goes on from `at` by a backward label's way, that adds at most the way's charge.
proof fn way_on_is_charged<N: Key + Copy + Owned, C: Cost>(
  problem: Problem<N, C>,
  side: Frontier<N, C>,
  label: Size,
  onward: Map<N, Step<N, C>>,
  nodes: [N],
  other: [N],
  at: Int,
  so_far: C?,
) {
  require is_lawful<C>(), is_associative<C>(), charges_enough(problem, onward, other)
  require label < side.label_count(), 0 <= at, at + side.way_to(label).size == nodes.size
  require every i, stop in side.way_to(label) { nodes[nodes.size - 1 - i] == stop.node }
  require is_between(problem.shared_up_to(at, nodes, other), so_far)
  decreases label
  claim is_no_more(
    problem.shared(nodes, other),
    sum_of(so_far, way_charge(side, :backward, label, onward)),
  )

  if side.parent(label) is some(parent) {
    step = charge(nodes[at], nodes[at + 1], onward)
    sums_stay_between<C>(
      problem.shared_up_to(at, nodes, other),
      so_far,
      problem.shared_step(nodes[at], nodes[at + 1], other),
      step,
    )
    way_on_is_charged(problem, side, parent, onward, nodes, other, at + 1, sum_of<C>(so_far, step))
    way_charge_is_not_negative(problem, side, parent, onward, other)
    sums_regroup<C>(so_far, step, way_charge(side, :backward, parent, onward))
  }
}

proof fn candidate_is_charged<N: Key + Copy + Owned, C: Cost>(
  problem: Problem<N, C>,
  survey: Survey<N, C>,
  candidate: Candidate<C>,
  onward: Map<N, Step<N, C>>,
  other: [N],
) {
  require is_lawful<C>(), is_associative<C>(), charges_enough(problem, onward, other)
  require survey.has(candidate)

  spec nodes = survey.nodes(candidate)
  claim is_no_more(problem.shared(nodes, other), survey.charge(candidate, onward))

  Survey { forward, backward, .. } = survey
  Candidate { ahead, behind, .. } = candidate
  at = forward.way_to(ahead).size
  there = way_charge(forward, :forward, ahead, onward)
  step = charge(nodes[at - 1], nodes[at], onward)
  way_there_is_charged(problem, forward, ahead, onward, nodes, other)
  sums_stay_between<C>(
    problem.shared_up_to(at - 1, nodes, other),
    there,
    problem.shared_step(nodes[at - 1], nodes[at], other),
    step,
  )
  way_on_is_charged(problem, backward, behind, onward, nodes, other, at, sum_of<C>(there, step))
}

// Whether a candidate shares at most `overlap` with another route.
spec fn Survey.differs(
  self,
  candidate: Candidate<C>,
  other: [N],
  overlap: C,
  problem: Problem<N, C>,
) -> Bool {
  opaque
  @has(candidate) and problem.differs(@nodes(candidate), other, overlap)
}

proof fn kept_ones_differ<N: Key + Copy + Owned, C: Cost>(
  survey: Survey<N, C>,
  kept: [Candidate<C>],
  onward: Map<N, Step<N, C>>,
  other: [N],
  overlap: C,
) {
  require every each in kept {
    survey.has(each) and is_no_more<C>(survey.charge(each, onward), overlap)
  }

  claim every problem: Problem<N, C> {
    if problem.is_two_way()
        and (problem.has_negative_step() or charges_enough(problem, onward, other)) {
      every each in kept { survey.differs(each, other, overlap, problem) }
    }
  } by {
    prove every each in kept { survey.differs(each, other, overlap, problem) } by {
      if not problem.has_negative_step() {
        candidate_is_charged(problem, survey, each, onward, other)
      }
    }
  }
}
