// What it means that the steps which a search for varied routes keeps are the problem's own.

part of promises

// Whether a step that isn't negative leads from one node to another at this cost.
pub spec fn Problem.lists(self, from: N, to: N, cost: C) -> Bool {
  opaque
  C.zero().is_at_most(cost)
    and any step in @steps_from(from) { step.node == to and identical(step.cost, cost) }
}

// The same, of each of some steps out of a node, or going backward, into it.
pub spec fn Problem.lists_each(self, side: Direction, node: N, steps: [Step<N, C>]) -> Bool {
  opaque
  every step in steps {
    if side == :forward {
      @lists(node, step.node, step.cost)
    } else {
      @lists(step.node, node, step.cost)
    }
  }
}

pub spec fn Problem.has_all_of(self, steps: Map<(N, N), C>) -> Bool {
  every pair: (N, N) {
    if steps.get(pair) is some(cost) { @lists(pair.0, pair.1, cost) }
  }
}

pub proof fn steps_back_are_listed<N: Key + Copy + Owned, C: Cost>(node: N, steps: [Step<N, C>]) {
  require every step in steps { C.zero().is_at_most(step.cost) }
  claim every problem: Problem<N, C> {
    if problem.is_two_way() and identical(steps, problem.reversed().steps_from(node)) {
      problem.lists_each(:backward, node, steps)
    }
  }
}
