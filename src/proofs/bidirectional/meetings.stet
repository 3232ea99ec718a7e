// Why two frontiers that have met give the right answer.

part of frontier

// Whether each goal has a label that's older than any which has a parent.
pub spec fn Frontier.began_at(self, goals: Set<N>) -> Bool {
  every goal in goals {
    any label in 0..@labels.size { @node(label) == goal and @is_among_first(label) }
  }
}

spec fn Frontier.is_among_first(self, label: Size) -> Bool {
  label < @labels.size and every earlier in 0..=label { @labels[earlier].parent is none }
}

pub proof fn growth_keeps_beginning<N: Key + Copy + Owned, C: Cost>(
  earlier: Frontier<N, C>,
  later: Frontier<N, C>,
) {
  require later.grew_from(earlier)
  claim every goals: Set<N> {
    if earlier.began_at(goals) { later.began_at(goals) }
  }
}

pub spec fn Frontier.has_no_negative_cost(self) -> Bool {
  every label in @labels { C.zero().is_at_most(label.cost) }
}

pub proof fn no_cost_is_negative<N: Key + Copy + Owned, C: Cost>(
  frontier: Frontier<N, C>,
  problem: Problem<N, C>,
) {
  require is_lawful<C>(), is_associative<C>(), frontier.is_sound(problem)
  require identical(problem.start_cost, C.zero())
  claim frontier.has_no_negative_cost()

  prove every label in 0..frontier.labels.size {
    C.zero().is_at_most(frontier.labels[label].cost)
  } by {
    way_is_direct(frontier, problem, label)
  }
}

// The cost of the route that a label from each side makes, if they're for the same node.
pub spec fn Frontier.joined(self, ahead: Int, backward: Frontier<N, C>, behind: Int) -> C? {
  if 0 <= ahead < @labels.size
      and 0 <= behind < backward.labels.size
      and @node(ahead) == backward.node(behind) {
    @labels[ahead].cost.plus(backward.labels[behind].cost)
  } else {
    none
  }
}

// Whether no two labels, of the first so many on each side, make a route that beats `best`.
pub spec fn Frontier.has_met(self, backward: Frontier<N, C>, counts: (Int, Int), best: C?) -> Bool {
  every ahead in 0..counts.0 {
    every behind in 0..counts.1 { is_no_more(best, @joined(ahead, backward, behind)) }
  }
}

pub spec fn Frontier.has_met_all(self, backward: Frontier<N, C>, best: C?) -> Bool {
  @has_met(backward, (@labels.size, backward.labels.size), best)
}

// Whether two labels make a route at this cost, and no two older ones do as well.
pub spec fn Frontier.first_meets(
  self,
  ahead: Size,
  backward: Frontier<N, C>,
  behind: Size,
  cost: C,
) -> Bool {
  identical(@joined(ahead, backward, behind), cost) and every older in 0..ahead {
    every other in 0..behind { not is_no_more(@joined(older, backward, other), cost) }
  }
}

// A new label need only meet the other side's best label for its node.
pub proof fn forward_label_has_met<N: Key + Copy + Owned, C: Cost>(
  forward: Frontier<N, C>,
  backward: Frontier<N, C>,
  ahead: Size,
  best: C?,
) {
  require is_lawful<C>(),
    forward.has_no_negative_cost(),
    backward.has_no_negative_cost(),
    ahead < forward.labels.size
  require forward.has_met(backward, (ahead, backward.labels.size), best)
  require if backward.label_of(forward.node(ahead)) is some(other) {
    is_no_more(best, forward.joined(ahead, backward, other))
  }

  claim forward.has_met(backward, (ahead + 1, backward.labels.size), best)

  prove every behind in 0..backward.labels.size {
    is_no_more(best, forward.joined(ahead, backward, behind))
  }
}

pub proof fn backward_label_has_met<N: Key + Copy + Owned, C: Cost>(
  forward: Frontier<N, C>,
  backward: Frontier<N, C>,
  behind: Size,
  best: C?,
) {
  require is_lawful<C>(),
    forward.has_no_negative_cost(),
    backward.has_no_negative_cost(),
    behind < backward.labels.size
  require forward.has_met(backward, (forward.labels.size, behind), best)
  require if forward.label_of(backward.node(behind)) is some(other) {
    is_no_more(best, forward.joined(other, backward, behind))
  }

  claim forward.has_met(backward, (forward.labels.size, behind + 1), best)

  prove every ahead in 0..forward.labels.size {
    is_no_more(best, forward.joined(ahead, backward, behind))
  }
}

// A meeting that beats the best so far beats all that came before it.
pub proof fn better_meeting_is_first<N: Key + Copy + Owned, C: Cost>(
  forward: Frontier<N, C>,
  backward: Frontier<N, C>,
  ahead: Size,
  behind: Size,
  best: C?,
  cost: C,
) {
  claim every counts: (Int, Int) {
    if is_lawful<C>()
        and forward.has_met(backward, counts, best)
        and not is_no_more(best, cost)
        and ahead <= counts.0
        and behind <= counts.1
        and identical(forward.joined(ahead, backward, behind), cost) {
      forward.has_met(backward, counts, cost) and forward.first_meets(ahead, backward, behind, cost)
    }
  }
}

// If the label at the front of either queue is at the far end, the best route costs no more than
// it.
pub proof fn target_has_been_met<N: Key + Copy + Owned, C: Cost>(
  forward: Frontier<N, C>,
  backward: Frontier<N, C>,
  problem: Problem<N, C>,
  ahead: Size,
  behind: Size,
  best: C?,
) {
  require problem.is_two_way(), forward.is_solving(problem), backward.is_solving(problem.reversed())
  require forward.is_first(ahead), backward.is_first(behind), forward.has_met_all(backward, best)
  claim (forward.may_go_on(problem) and backward.may_go_on(problem.reversed()))
    or best is not none
      and is_no_more(best, forward.labels[ahead].cost.plus(backward.labels[behind].cost))

  no_cost_is_negative(forward, problem)
  no_cost_is_negative(backward, problem.reversed())
  there = forward.labels[ahead].cost
  back = backward.labels[behind].cost
  sums_rise(there, back)
  sums_rise(back, there)
  if problem.is_target(forward.node(ahead)) {
    prove problem.reversed().is_origin(forward.node(ahead))
    halves_have_met(forward, backward, forward.node(ahead), there, C.zero(), best)
  }

  if problem.reversed().is_target(backward.node(behind)) {
    halves_have_met(forward, backward, backward.node(behind), C.zero(), back, best)
  }
}

proof fn halves_have_met<N: Key + Copy + Owned, C: Cost>(
  forward: Frontier<N, C>,
  backward: Frontier<N, C>,
  node: N,
  there: C,
  back: C,
  best: C?,
) {
  require is_lawful<C>(), forward.has_no_negative_cost(), backward.has_no_negative_cost()
  require forward.reaches(node, there),
    backward.reaches(node, back),
    forward.has_met_all(backward, best)
  claim is_no_more(best, there.plus(back))

  if forward.cheapest.get(node) is some(ahead) and backward.cheapest.get(node) is some(behind) {
    prove is_no_more(best, forward.joined(ahead, backward, behind))
    sums_keep_order(forward.labels[ahead].cost, there, backward.labels[behind].cost, back)
  }
}

// A way from the start can be carried on to a goal, by the steps that led the other side to it.
proof fn way_goes_on<N: Key + Copy + Owned, C: Cost>(
  backward: Frontier<N, C>,
  problem: Problem<N, C>,
  way: [Stop<N, C>],
  behind: Size,
  route: Route<N, C>,
) {
  require problem.is_two_way(),
    backward.is_sound(problem.reversed()),
    backward.has_no_negative_cost()
  require problem.has_way(way), behind < backward.labels.size
  require way[way.size - 1].node == backward.node(behind),
    C.zero().is_at_most(way[way.size - 1].cost)
  require identical(way[way.size - 1].cost.plus(backward.labels[behind].cost), route.cost)
  require route.nodes
    == nodes_of(way)[..way.size - 1] + nodes_of(backward.way_to(behind)).reversed()
  decreases behind
  claim problem.has_route(route)

  so_far = way[way.size - 1].cost
  if backward.labels[behind].parent is some(parent) {
    step = problem.reversed().step_between(backward.stop(parent), backward.stop(behind))
    prove regroups(so_far, step.cost, backward.labels[parent].cost)
    sums_rise(so_far, step.cost)
    if so_far.plus(step.cost) is some(cost) {
      longer = way + [Stop<N, C> { node: backward.node(parent), cost }]
      step_back_is_mirrored(problem, backward.node(parent), step, so_far, cost)
      way_goes_on(backward, problem, longer, parent, route)
    }
  }
}

// Whether a route is the way to one label, and then the way back from the other.
pub spec fn Frontier.joins_into(
  self,
  ahead: Size,
  backward: Frontier<N, C>,
  behind: Size,
  route: Route<N, C>,
) -> Bool {
  ahead < @labels.size
    and behind < backward.labels.size
    and route.nodes
      == nodes_of(@way_to(ahead))[..@way_to(ahead).size - 1]
        + nodes_of(backward.way_to(behind)).reversed()
}

pub proof fn meeting_is_real<N: Key + Copy + Owned, C: Cost>(
  forward: Frontier<N, C>,
  backward: Frontier<N, C>,
  problem: Problem<N, C>,
  ahead: Size,
  behind: Size,
  route: Route<N, C>,
) {
  require problem.is_two_way(), forward.is_solving(problem), backward.is_solving(problem.reversed())
  require forward.first_meets(ahead, backward, behind, route.cost),
    forward.joins_into(ahead, backward, behind, route)
  claim problem.has_route(route)

  no_cost_is_negative(forward, problem)
  way_is_real(forward, problem, ahead)
  way_goes_on(backward, problem, forward.way_to(ahead), behind, route)
}

// The halves share no other node, since the older labels for it would have made as cheap a route.
proof fn halves_are_apart<N: Key + Copy + Owned, C: Cost>(
  forward: Frontier<N, C>,
  backward: Frontier<N, C>,
  ahead: Size,
  behind: Size,
  cost: C,
  older: Size,
  other: Size,
) {
  require is_lawful<C>(), forward.has_no_negative_cost(), backward.has_no_negative_cost()
  require forward.first_meets(ahead, backward, behind, cost), older < ahead, other < behind
  require forward.labels[older].cost.is_at_most(forward.labels[ahead].cost)
  require backward.labels[other].cost.is_at_most(backward.labels[behind].cost)
  claim forward.node(older) != backward.node(other)

  sums_keep_order(
    forward.labels[older].cost,
    forward.labels[ahead].cost,
    backward.labels[other].cost,
    backward.labels[behind].cost,
  )
}

// A goal's first label costs nothing, so the way back from it comes to no other goal.
proof fn way_back_has_one_goal<N: Key + Copy + Owned, C: Cost>(
  backward: Frontier<N, C>,
  problem: Problem<N, C>,
  label: Size,
) {
  require is_lawful<C>(), backward.is_sound(problem), backward.began_at(problem.goals)
  require backward.has_no_negative_cost(), identical(problem.start_cost, C.zero())
  require label < backward.labels.size
  decreases label

  spec way = backward.way_to(label)
  claim every i in 1..way.size { not problem.goals.has(way[i].node) }

  if backward.labels[label].parent is some(parent) {
    way_back_has_one_goal(backward, problem, parent)
    prove not problem.goals.has(backward.node(label))
  }
}

pub proof fn meeting_is_direct<N: Key + Copy + Owned, C: Cost>(
  forward: Frontier<N, C>,
  backward: Frontier<N, C>,
  problem: Problem<N, C>,
  ahead: Size,
  behind: Size,
  route: Route<N, C>,
) {
  require problem.is_two_way(), forward.is_solving(problem), backward.is_solving(problem.reversed())
  require forward.first_meets(ahead, backward, behind, route.cost),
    forward.joins_into(ahead, backward, behind, route)
  require backward.began_at(problem.goals)
  claim problem.is_direct(route.nodes)

  no_cost_is_negative(forward, problem)
  way_is_direct(forward, problem, ahead)
  way_is_direct(backward, problem.reversed(), behind)
  way_back_has_one_goal(backward, problem.reversed(), behind)
  prove every older in 0..ahead {
    every other in 0..behind {
      if forward.labels[older].cost.is_at_most(forward.labels[ahead].cost)
          and backward.labels[other].cost.is_at_most(backward.labels[behind].cost) {
        forward.node(older) != backward.node(other)
      }
    }
  } by {
    halves_are_apart(forward, backward, ahead, behind, route.cost, older, other)
  }

  there = nodes_of(forward.way_to(ahead))
  back = nodes_of(backward.way_to(behind))
  prove every i in 0..there.size - 1 {
    every j in 0..back.size - 1 { there[i] != back[j] }
  }

  halves_make_direct(problem, there, back, route.nodes)
}

proof fn halves_make_direct<N: Key + Copy + Owned, C: Cost>(
  problem: Problem<N, C>,
  there: [N],
  back: [N],
  nodes: [N],
) {
  require there.size > 0, back.size > 0, there[there.size - 1] == back[back.size - 1]
  require nodes == there[..there.size - 1] + back.reversed()
  require problem.is_direct(there), has_no_repeats(back)
  require every j in 1..back.size { not problem.is_target(back[j]) }
  require every i in 0..there.size - 1 {
    every j in 0..back.size - 1 { there[i] != back[j] }
  }

  claim problem.is_direct(nodes)
}

// A way from each side, and a step between them, make a route that has no goal before its end.
pub proof fn bridge_is_real<N: Key + Copy + Owned, C: Cost>(
  forward: Frontier<N, C>,
  backward: Frontier<N, C>,
  problem: Problem<N, C>,
  ahead: Size,
  step: C,
  so_far: C,
  behind: Size,
  route: Route<N, C>,
) {
  require problem.is_two_way(), forward.is_sound(problem), backward.is_sound(problem.reversed())
  require backward.began_at(problem.goals),
    ahead < forward.labels.size,
    behind < backward.labels.size
  require problem.lists(forward.node(ahead), backward.node(behind), step),
    not problem.goals.has(forward.node(ahead))
  require identical(forward.cost(ahead).plus(step), so_far),
    identical(so_far.plus(backward.cost(behind)), route.cost)
  require route.nodes
    == nodes_of(forward.way_to(ahead)) + nodes_of(backward.way_to(behind)).reversed()
  claim problem.has_route(route)
  claim every i in 0..route.nodes.size - 1 { not problem.is_target(route.nodes[i]) }

  no_cost_is_negative(backward, problem.reversed())
  way_is_real(forward, problem, ahead)
  way_is_direct(forward, problem, ahead)
  way_back_has_one_goal(backward, problem.reversed(), behind)
  sums_rise(forward.cost(ahead), step)
  way = forward.way_to(ahead) + [Stop<N, C> { node: backward.node(behind), cost: so_far }]
  prove nodes_of(way)[..way.size - 1] == nodes_of(forward.way_to(ahead))
  way_goes_on(backward, problem, way, behind, route)
}

// Whether the label at the front of the queue costs at most this.
spec fn Frontier.waits_below(self, cost: C) -> Bool {
  @queue.items().size > 0 and @queue.items()[0].cost.is_at_most(cost)
}

// With no estimates, a node that has been reached is expanded unless the queue hasn't got that far.
proof fn reached_is_expanded<N: Key + Copy + Owned, C: Cost>(
  frontier: Frontier<N, C>,
  problem: Problem<N, C>,
  stop: Stop<N, C>,
) {
  require is_lawful<C>(),
    problem.has_no_estimates(),
    frontier.is_complete(problem),
    frontier.reaches(stop.node, stop.cost)
  claim frontier.waits_below(stop.cost)
    or frontier.cheapest.get(stop.node) is some(label)
      and frontier.node(label) == stop.node
      and frontier.is_expanded(label, problem)

  if frontier.cheapest.get(stop.node) is some(label) {
    if frontier.is_waiting(label, problem) { entries_are_ranked(frontier.queue.items()) }
  }
}

// The backward side keeps up with the end of any walk, as far as its queue has got.
proof fn keeps_pace_back<N: Key + Copy + Owned, C: Cost>(
  backward: Frontier<N, C>,
  problem: Problem<N, C>,
  walk: [Stop<N, C>],
  at: Int,
) {
  require problem.is_two_way(),
    not problem.has_negative_step(),
    problem.has_walk(walk),
    0 <= at < walk.size
  require backward.is_complete(problem.reversed()), backward.has_no_negative_cost()
  decreases walk.size - at

  spec rest = problem.rest_of(walk, at)
  claim backward.reaches(walk[at].node, rest) or backward.waits_below(rest)

  if at + 1 < walk.size {
    keeps_pace_back(backward, problem, walk, at + 1)
    rest_adds_up(problem, walk, at)
    later = Stop<N, C> { node: walk[at + 1].node, cost: problem.rest_of(walk, at + 1) }
    if not backward.waits_below(later.cost) {
      reached_is_expanded(backward, problem.reversed(), later)
      step_is_mirrored(
        problem,
        walk[at].node,
        problem.step_between(walk[at], walk[at + 1]),
        later.cost,
        rest,
      )
      if backward.cheapest.get(later.node) is some(label) {
        step_is_followed(backward, problem.reversed(), label, later.cost, Stop {
          node: walk[at].node,
          cost: rest,
        })
      }
    }
  }
}

// Whether a queue is empty, or their fronts add up to no less than the best route.
pub spec fn Frontier.has_settled(self, backward: Frontier<N, C>, best: C?) -> Bool {
  @is_drained()
    or backward.is_drained()
    or best is not none
      and is_no_more(best, @queue.items()[0].cost.plus(backward.queue.items()[0].cost))
}

// Along any walk, either the two sides meet, or each has a label waiting that's no further on.
proof fn best_keeps_pace<N: Key + Copy + Owned, C: Cost>(
  forward: Frontier<N, C>,
  backward: Frontier<N, C>,
  problem: Problem<N, C>,
  best: C?,
  walk: [Stop<N, C>],
  at: Int,
) {
  require problem.is_two_way(),
    not problem.has_negative_step(),
    problem.has_walk(walk),
    0 <= at < walk.size
  require forward.is_complete(problem), forward.has_no_negative_cost()
  require backward.is_complete(problem.reversed()), backward.has_no_negative_cost()
  require forward.has_met_all(backward, best), forward.has_settled(backward, best)
  require forward.reaches(walk[at].node, walk[at].cost)
  decreases walk.size - at
  claim is_no_more(best, walk[walk.size - 1].cost)

  rest = problem.rest_of(walk, at)
  rest_adds_up(problem, walk, at)
  keeps_pace_back(backward, problem, walk, at)
  reached_is_expanded(forward, problem, walk[at])
  if backward.reaches(walk[at].node, rest) {
    halves_have_met(forward, backward, walk[at].node, walk[at].cost, rest, best)
  } else if forward.waits_below(walk[at].cost) {
    sums_keep_order(
      forward.queue.items()[0].cost,
      walk[at].cost,
      backward.queue.items()[0].cost,
      rest,
    )
  } else if forward.cheapest.get(walk[at].node) is some(label) {
    step_is_followed(forward, problem, label, walk[at].cost, walk[at + 1])
    best_keeps_pace(forward, backward, problem, best, walk, at + 1)
  }
}

pub proof fn settled_is_cheapest<N: Key + Copy + Owned, C: Cost>(
  forward: Frontier<N, C>,
  backward: Frontier<N, C>,
  problem: Problem<N, C>,
  best: C?,
) {
  require problem.is_two_way(), forward.is_solving(problem), backward.is_solving(problem.reversed())
  require not problem.has_negative_step(),
    forward.has_met_all(backward, best),
    forward.has_settled(backward, best)
  claim if best is some(cost) { problem.has_nothing_below(cost) } else { problem.has_no_walk() }

  no_cost_is_negative(forward, problem)
  prove every walk: List<Stop<N, C>> {
    if problem.has_walk(walk) { is_no_more(best, walk[walk.size - 1].cost) }
  } by {
    best_keeps_pace(forward, backward, problem, best, walk, 0)
  }
}
