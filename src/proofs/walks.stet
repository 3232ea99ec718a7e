// Facts about walks, which don't depend on any search.

part of promises

pub proof fn sums_rise<C: Cost>(low: C, step: C) {
  require is_lawful<C>(), C.zero().is_at_most(step)
  claim if low.plus(step) is some(sum) { low.is_at_most(sum) }
  claim if is_associative<C>() and step.plus(low) is some(sum) and C.zero().is_at_most(low) {
    low.is_at_most(sum)
  }
}

pub proof fn steps_keep_order<C: Cost>(low: C, high: C, step: C) {
  require is_lawful<C>(), low.is_at_most(high), C.zero().is_at_most(step)
  claim is_no_more(low.plus(step), high.plus(step))
  claim if C.zero().is_at_most(low) { is_no_more(step.plus(low), step.plus(high)) }
}

pub proof fn sums_keep_order<C: Cost>(first: C, high_first: C, second: C, high_second: C) {
  require is_lawful<C>(), C.zero().is_at_most(first), C.zero().is_at_most(second)
  require first.is_at_most(high_first), second.is_at_most(high_second)
  claim is_no_more(first.plus(second), high_first.plus(high_second))

  steps_keep_order(first, high_first, second)
  steps_keep_order(second, high_second, high_first)
}

// Whether a sum is between zero and `high`.
pub spec fn is_between<C: Cost>(sum: C?, high: C?) -> Bool {
  is_no_more<C>(C.zero(), sum) and is_no_more(sum, high)
}

pub proof fn sums_stay_between<C: Cost>(first: C?, high_first: C?, second: C?, high_second: C?) {
  require is_lawful<C>(), is_between(first, high_first), is_between(second, high_second)
  claim is_between(sum_of(first, second), sum_of(high_first, high_second))

  if first is some(a) and second is some(b) { sums_rise(a, b) }
}

pub proof fn sums_regroup<C: Cost>(first: C?, second: C?, third: C?) {
  require is_associative<C>()
  require is_no_more<C>(C.zero(), first),
    is_no_more<C>(C.zero(), second),
    is_no_more<C>(C.zero(), third)
  claim identical(sum_of(sum_of(first, second), third), sum_of(first, sum_of(second, third)))
}

pub proof fn walk_is_path<N: Key + Copy + Owned, C: Cost>(
  problem: Problem<N, C>,
  walk: [Stop<N, C>],
) {
  require problem.has_walk(walk)
  claim problem.has_path(nodes_of(walk))
}

// Without negative steps, the running total never falls.
pub proof fn totals_rise<N: Key + Copy + Owned, C: Cost>(
  problem: Problem<N, C>,
  chain: [Stop<N, C>],
  from: Int,
  to: Int,
) {
  require is_lawful<C>(), not problem.has_negative_step(), problem.has_chain(chain)
  require problem.direction == :forward, 0 <= from <= to < chain.size
  decreases to
  claim chain[from].cost.is_at_most(chain[to].cost)

  if from < to {
    totals_rise(problem, chain, from, to - 1)

    // The last step doesn't lower it either.
    sums_rise(chain[to - 1].cost, problem.step_between(chain[to - 1], chain[to]).cost)
  }
}

// Whether a chain takes the cheapest step between each two of its nodes.
pub spec fn Problem.is_thrifty(self, chain: [Stop<N, C>]) -> Bool {
  every i in 1..chain.size { @has_no_cheaper_step(chain[i - 1], chain[i]) }
}

pub spec fn Problem.has_no_cheaper_step(self, from: Stop<N, C>, to: Stop<N, C>) -> Bool {
  every step in @steps_from(from.node) {
    if step.node == to.node {
      is_no_more(to.cost, extended(@direction, from.cost, step.cost))
    }
  }
}

// A step that leads from one stop to another, if there is one.
pub spec fn Problem.step_between(self, from: Stop<N, C>, to: Stop<N, C>) -> Step<N, C> {
  claim if @has_step(from.node, from.cost, to.node, to.cost) {
    (any step in @steps_from(from.node) { identical(step, result) })
      and result.node == to.node
      and identical(extended(@direction, from.cost, result.cost), to.cost)
  }

  @steps_from(from.node).first_where(step => {
    step.node == to.node and identical(extended(@direction, from.cost, step.cost), to.cost)
  }) else Step { node: to.node, cost: C.zero() }
}

// A part of a chain, with its costs counted from where the part begins.
spec fn Problem.leg(self, chain: [Stop<N, C>], from: Int, to: Int) -> [Stop<N, C>] {
  require 0 <= from <= to < chain.size
  decreases to
  claim result.size == to - from + 1 and result[to - from].node == chain[to].node
  claim result[0].node == chain[from].node and identical(result[0].cost, C.zero())

  if from == to {
    return [Stop<N, C> { node: chain[from].node, cost: C.zero() }]
  }

  earlier = @leg(chain, from, to - 1)
  cost =
    earlier[earlier.size - 1].cost.plus(@step_between(chain[to - 1], chain[to]).cost) else C.zero()
  earlier + [Stop<N, C> { node: chain[to].node, cost }]
}

// A leg is a chain too, and its cost is what it adds to the total.
proof fn leg_adds_up<N: Key + Copy + Owned, C: Cost>(
  problem: Problem<N, C>,
  way: [Stop<N, C>],
  from: Int,
  to: Int,
) {
  require is_lawful<C>(), is_associative<C>(), not problem.has_negative_step()
  require problem.is_whole(), problem.has_way(way), 0 <= from <= to < way.size
  decreases to

  spec leg = problem.leg(way, from, to)
  claim problem.has_chain(leg) and C.zero().is_at_most(leg[to - from].cost)
  claim identical(way[from].cost.plus(leg[to - from].cost), way[to].cost)

  if from < to {
    leg_adds_up(problem, way, from, to - 1)
    totals_rise(problem, way, 0, from)
    so_far = problem.leg(way, from, to - 1)[to - 1 - from].cost
    step = problem.step_between(way[to - 1], way[to])
    prove regroups(way[from].cost, so_far, step.cost)
    sums_rise(so_far, step.cost)
  }
}

// So under the spec's conditions, what's proved of the walks that never overshoot is true of all.
pub proof fn no_walk_overshoots<N: Key + Copy + Owned, C: Cost>(problem: Problem<N, C>) {
  require problem.meets_conditions()
  claim every walk: List<Stop<N, C>> {
    if problem.has_walk(walk) { problem.never_overshoots(walk) }
  } by {
    prove every at in 0..walk.size {
      is_no_more(walk[at].cost.plus(problem.estimate_at(walk[at].node)), walk[walk.size - 1].cost)
    } by {
      leg_adds_up(problem, walk, at, walk.size - 1)
    }
  }
}

pub proof fn step_is_mirrored<N: Key + Copy + Owned, C: Cost>(
  problem: Problem<N, C>,
  from: N,
  step: Step<N, C>,
  rest: C,
  sum: C,
) {
  require problem.is_mirrored_in(problem.reversed()), identical(step.cost.plus(rest), sum)
  require any each in problem.steps_from(from) { identical(each, step) }
  claim problem.reversed().has_step(step.node, rest, from, sum)
}

pub proof fn step_back_is_mirrored<N: Key + Copy + Owned, C: Cost>(
  problem: Problem<N, C>,
  to: N,
  step: Step<N, C>,
  so_far: C,
  sum: C,
) {
  require problem.direction == :forward, problem.reversed().is_mirrored_in(problem)
  require identical(so_far.plus(step.cost), sum)
  require any each in problem.reversed().steps_from(to) { identical(each, step) }
  claim problem.has_step(step.node, so_far, to, sum)
}

// A path can be followed backward, by the steps into each of its nodes.
pub proof fn no_path_back_is_no_path<N: Key + Copy + Owned, C: Cost>(problem: Problem<N, C>) {
  require problem.is_two_way(), problem.reversed().has_no_path()
  claim problem.has_no_path()

  prove every nodes: List<N> {
    if problem.has_path(nodes) { problem.reversed().has_path(nodes.reversed()) }
  }
}

// What the steps after one of a chain's stops cost, added up from its end.
pub spec fn Problem.rest_of(self, chain: [Stop<N, C>], at: Int) -> C {
  require 0 <= at < chain.size
  decreases chain.size - at

  if at + 1 == chain.size { return C.zero() }
  @step_between(chain[at], chain[at + 1]).cost.plus(@rest_of(chain, at + 1)) else C.zero()
}

pub proof fn rest_adds_up<N: Key + Copy + Owned, C: Cost>(
  problem: Problem<N, C>,
  way: [Stop<N, C>],
  at: Int,
) {
  require is_lawful<C>(), is_associative<C>(), not problem.has_negative_step()
  require problem.is_whole(), problem.has_way(way), 0 <= at < way.size
  decreases way.size - at

  spec rest = problem.rest_of(way, at)
  claim C.zero().is_at_most(rest) and identical(way[at].cost.plus(rest), way[way.size - 1].cost)
  claim if at + 1 < way.size {
    problem.rest_of(way, at + 1).is_at_most(rest)
      and identical(
        problem.step_between(way[at], way[at + 1]).cost.plus(problem.rest_of(way, at + 1)),
        rest,
      )
  }

  if at + 1 < way.size {
    rest_adds_up(problem, way, at + 1)
    totals_rise(problem, way, 0, at)
    step = problem.step_between(way[at], way[at + 1])
    prove regroups(way[at].cost, step.cost, problem.rest_of(way, at + 1))
    sums_rise(problem.rest_of(way, at + 1), step.cost)
  }
}
