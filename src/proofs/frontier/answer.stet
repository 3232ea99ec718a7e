// What stays true of a frontier, and why that makes its answer right.

part of frontier

// Whether the search is partway through solving this problem.
pub spec fn Frontier.is_solving(self, problem: Problem<N, C>) -> Bool {
  opaque
  @is_sound(problem)
    and (if is_lawful<C>() {
      @is_complete(problem)
        and @explains_overflow(problem)
        and @has_thrifty_ways(problem)
        and @remembers(problem)
    })
}

spec fn Frontier.remembers(self, problem: Problem<N, C>) -> Bool {
  @estimates.are_true_of(@cheapest, problem)
}

// Whether each estimate that's remembered is the problem's, for the node at its position.
spec fn Estimates.are_true_of<C, N: Key + Copy + Owned>(
  self,
  reached: Map<N, Size>,
  problem: Problem<N, C>,
) -> Bool {
  opaque
  every position: Size {
    if @get(position) is some(guess) {
      position < reached.size and identical(guess, problem.estimate_at(reached.key_at(position)))
    }
  }
}

spec fn keeps_positions<N: Key + Copy + Owned>(earlier: Map<N, Size>, later: Map<N, Size>) -> Bool {
  earlier.size <= later.size
    and every at in 0..earlier.size { later.key_at(at) == earlier.key_at(at) }
}

// The search only says that it has overflowed if it has. The label where it did may have been
// pruned.
spec fn Frontier.explains_overflow(self, problem: Problem<N, C>) -> Bool {
  if @has_overflowed
      and (problem.direction == :forward
        or is_associative<C>() and identical(problem.start_cost, C.zero())) {
    overflows_among(problem, @cheapest)
  }
}

// Whether a step overflows at the end of a way that has only nodes which have been reached.
spec fn overflows_among<N: Key + Copy + Owned, C: Cost>(
  problem: Problem<N, C>,
  reached: Map<N, Size>,
) -> Bool {
  opaque
  any way: Way<N, C> {
    problem.overflows_after(way.stops) and every stop in way.stops { reached.has(stop.node) }
  }
}

proof fn overflow_stays_among<N: Key + Copy + Owned, C: Cost>(
  problem: Problem<N, C>,
  reached: Map<N, Size>,
  more: Map<N, Size>,
) {
  require every node: N {
    if reached.has(node) { more.has(node) }
  }

  claim if overflows_among(problem, reached) { overflows_among(problem, more) }
}

proof fn expansion_explains_overflow<N: Key + Copy + Owned, C: Cost>(
  earlier: Frontier<N, C>,
  later: Frontier<N, C>,
  expanded: Size,
  problem: Problem<N, C>,
) {
  require is_lawful<C>(), earlier.is_solving(problem), later.keeps_up_with(earlier)
  require expanded < earlier.labels.size
  require if later.has_overflowed {
    earlier.has_overflowed or problem.overflows_at(earlier.node(expanded), earlier.cost(expanded))
  }

  claim later.explains_overflow(problem)

  if problem.direction == :forward
      or is_associative<C>() and identical(problem.start_cost, C.zero()) {
    way_is_real(earlier, problem, expanded)
    way_is_direct(earlier, problem, expanded)
    way = Way<N, C> { stops: earlier.way_to(expanded) }
    prove every stop in way.stops { earlier.cheapest.has(stop.node) }
    prove if later.has_overflowed and not earlier.has_overflowed {
      problem.overflows_after(way.stops)
    }

    prove every node: N {
      if earlier.cheapest.get(node) is some(label) { earlier.reaches(node, earlier.cost(label)) }
    }

    overflow_stays_among(problem, earlier.cheapest, later.cheapest)
  }
}

// Every label is an origin's, or follows from its parent's by one of the problem's steps.
pub spec fn Frontier.is_sound(self, problem: Problem<N, C>) -> Bool {
  @direction == problem.direction and every at, label in @labels {
    match label.parent {
      some(parent) => problem.has_step(@node(parent), @labels[parent].cost, @node(at), label.cost)
        and @may_expand(parent, problem)
      none => problem.is_origin(@node(at)) and identical(label.cost, problem.start_cost)
    }
  }
}

// A search only goes on from a node that isn't a goal, and has no negative step.
spec fn Frontier.may_expand(self, label: Size, problem: Problem<N, C>) -> Bool {
  not problem.is_target(@node(label))
    and every step in problem.steps_from(@node(label)) { C.zero().is_at_most(step.cost) }
}

// Labels are only ever added.
pub spec fn Frontier.grew_from(self, earlier: Frontier<N, C>) -> Bool {
  @direction == earlier.direction
    and earlier.labels.size <= @labels.size
    and every label in 0..earlier.labels.size {
      identical(@labels[label], earlier.labels[label]) and @node(label) == earlier.node(label)
    }
}

// The stops that lead from an origin to a label.
pub spec fn Frontier.way_to(self, label: Int) -> [Stop<N, C>] {
  require 0 <= label < @labels.size
  decreases label
  claim 0 < result.size <= label + 1
  claim result[result.size - 1].node == @node(label)
  claim identical(result[result.size - 1].cost, @labels[label].cost)

  if @labels[label].parent is some(parent) {
    @way_to(parent) + [@stop(label)]
  } else {
    [@stop(label)]
  }
}

spec fn Frontier.stop(self, label: Int) -> Stop<N, C> {
  require 0 <= label < @labels.size

  Stop { node: @node(label), cost: @labels[label].cost }
}

// Whether `trail` has the labels that lead from an origin to `label`.
spec fn Frontier.is_trail(self, trail: [Size], label: Size) -> Bool {
  trail.size > 0
    and (every each in trail { each < @labels.size })
    and @labels[trail[0]].parent is none
    and trail[trail.size - 1] == label
    and every i in 1..trail.size { @labels[trail[i]].parent == trail[i - 1] }
}

// A trail's labels are the stops of the way to any one of them.
proof fn trail_is_way<N: Key + Copy + Owned, C: Cost>(
  frontier: Frontier<N, C>,
  trail: [Size],
  at: Int,
) {
  require 0 <= at < trail.size, frontier.is_trail(trail, trail[trail.size - 1])
  decreases at
  claim frontier.way_to(trail[at]).size == at + 1 and every i in 0..=at {
    frontier.way_to(trail[at])[i].node == frontier.node(trail[i])
      and identical(frontier.way_to(trail[at])[i].cost, frontier.labels[trail[i]].cost)
  }

  if at > 0 { trail_is_way(frontier, trail, at - 1) }
}

pub proof fn way_is_real<N: Key + Copy + Owned, C: Cost>(
  frontier: Frontier<N, C>,
  problem: Problem<N, C>,
  label: Size,
) {
  require frontier.is_sound(problem), label < frontier.labels.size
  decreases label
  claim problem.has_way(frontier.way_to(label)) and problem.is_clear(frontier.way_to(label))

  if frontier.labels[label].parent is some(parent) { way_is_real(frontier, problem, parent) }
}

// Whether the stop is that of an older label than this one, from which the search went on.
spec fn Frontier.came_through(self, label: Size, stop: Stop<N, C>, problem: Problem<N, C>) -> Bool {
  any earlier in 0..label {
    @node(earlier) == stop.node
      and identical(@labels[earlier].cost, stop.cost)
      and @may_expand(earlier, problem)
  }
}

// Costs never fall along a way, and a node's later labels are cheaper, so no way has a node twice.
pub proof fn way_is_direct<N: Key + Copy + Owned, C: Cost>(
  frontier: Frontier<N, C>,
  problem: Problem<N, C>,
  label: Size,
) {
  require is_lawful<C>(),
    problem.direction == :forward or is_associative<C>() and identical(problem.start_cost, C.zero())
  require frontier.is_sound(problem), label < frontier.labels.size
  decreases label

  spec way = frontier.way_to(label)
  claim problem.start_cost.is_at_most(frontier.labels[label].cost)
  claim every i in 0..way.size - 1 {
    frontier.came_through(label, way[i], problem)
      and way[i].cost.is_at_most(frontier.labels[label].cost)
  }

  claim problem.is_direct(nodes_of(way))

  if frontier.labels[label].parent is some(parent) {
    way_is_direct(frontier, problem, parent)
    prove every step in problem.steps_from(frontier.node(parent)) {
      is_no_more(
        frontier.labels[parent].cost,
        extended(problem.direction, frontier.labels[parent].cost, step.cost),
      )
    } by {
      sums_rise(frontier.labels[parent].cost, step.cost)
    }

    prove frontier.labels[parent].cost.is_at_most(frontier.labels[label].cost)
    prove every i in 0..way.size - 1 {
      frontier.came_through(label, way[i], problem)
        and way[i].cost.is_at_most(frontier.labels[label].cost)
    }

    prove every earlier in 0..label {
      if frontier.labels[earlier].cost.is_at_most(frontier.labels[label].cost) {
        frontier.labels[earlier].position != frontier.labels[label].position
          and frontier.node(earlier) != frontier.node(label)
      }
    }

    prove every i in 0..way.size - 1 { way[i].node != frontier.node(label) }
  }
}

pub proof fn overflow_is_real<N: Key + Copy + Owned, C: Cost>(
  frontier: Frontier<N, C>,
  problem: Problem<N, C>,
) {
  require is_lawful<C>(),
    problem.direction == :forward or is_associative<C>() and identical(problem.start_cost, C.zero())
  require frontier.is_solving(problem), frontier.has_overflowed
  claim problem.can_overflow()
}

// Whether a way to `node` is known that costs at most `cost`.
spec fn Frontier.reaches(self, node: N, cost: C) -> Bool {
  @cheapest.get(node) is some(label) and @labels[label].cost.is_at_most(cost)
}

// Whether a step has been taken from a node that was reached at `cost`.
spec fn Frontier.has_followed(self, cost: C, step: Step<N, C>) -> Bool {
  if extended(@direction, cost, step.cost) is some(sum) {
    @reaches(step.node, sum)
  } else {
    @has_overflowed
  }
}

// Whether the label is in the queue, no later than its estimate puts it.
spec fn Frontier.is_waiting(self, label: Size, problem: Problem<N, C>) -> Bool {
  @is_listed(label, @queue.items(), problem)
}

spec fn Frontier.is_listed(self, label: Size, entries: [Entry<C>], problem: Problem<N, C>) -> Bool {
  bound = @labels[label].cost.plus(problem.estimate_at(@node(label)))
  any entry in entries { entry.label == label and is_no_more(entry.bound, bound) }
}

spec fn Frontier.is_expanded(self, label: Size, problem: Problem<N, C>) -> Bool {
  not problem.is_target(@node(label)) and every step in problem.steps_from(@node(label)) {
    C.zero().is_at_most(step.cost) and @has_followed(@labels[label].cost, step)
  }
}

// No way forward has been lost: each node's best label is either waiting or expanded.
pub spec fn Frontier.is_complete(self, problem: Problem<N, C>) -> Bool {
  @is_complete_but(problem, none, none) and every node: N {
    if problem.is_origin(node) { @reaches(node, problem.start_cost) }
  }
}

// In the middle of an expansion, up to two labels are neither.
spec fn Frontier.is_complete_but(
  self,
  problem: Problem<N, C>,
  expanding: Size?,
  unqueued: Size?,
) -> Bool {
  @direction == problem.direction and every position in 0..@cheapest.size {
    label = @cheapest.value_at(position)
    label == expanding
      or label == unqueued
      or @is_waiting(label, problem)
      or @is_expanded(label, problem)
  }
}

proof fn expansion_is_complete<N: Key + Copy + Owned, C: Cost>(
  earlier: Frontier<N, C>,
  later: Frontier<N, C>,
  expanded: Size,
  problem: Problem<N, C>,
) {
  require earlier.is_complete(problem), later.keeps_up_with(earlier), expanded < later.labels.size
  require later.is_complete_but(problem, expanded, none), later.is_expanded(expanded, problem)
  claim later.is_complete(problem)
}

// Whatever had been reached still has, at no more cost.
spec fn Frontier.keeps_up_with(self, earlier: Frontier<N, C>) -> Bool {
  (if earlier.has_overflowed { @has_overflowed }) and every node: N {
    every cost: C {
      if earlier.reaches(node, cost) { @reaches(node, cost) }
    }
  }
}

pub spec fn Frontier.is_first(self, label: Size) -> Bool {
  @queue.items().size > 0 and @queue.items()[0].label == label and @is_best(label)
}

spec fn Frontier.is_best(self, label: Size) -> Bool {
  @cheapest.value_at(@labels[label].position) == label
}

// Whether the label at the front of the queue isn't a goal's.
pub spec fn Frontier.may_go_on(self, problem: Problem<N, C>) -> Bool {
  @queue.items().size > 0
    and @is_best(@queue.items()[0].label)
    and not problem.is_target(@node(@queue.items()[0].label))
}

pub spec fn Frontier.is_drained(self) -> Bool { @queue.items().size == 0 }

proof fn entries_are_ranked<C: Cost>(entries: [Entry<C>]) {
  claim if is_lawful<C>() { is_strict_weak_order(entries, comes_before) }
}

// An expanded label keeps up with any step that's taken from its node at no less cost.
proof fn step_is_followed<N: Key + Copy + Owned, C: Cost>(
  frontier: Frontier<N, C>,
  problem: Problem<N, C>,
  label: Size,
  before: C,
  next: Stop<N, C>,
) {
  require is_lawful<C>(), frontier.direction == problem.direction, label < frontier.labels.size
  require frontier.is_expanded(label, problem), frontier.labels[label].cost.is_at_most(before)
  require problem.direction == :forward or C.zero().is_at_most(frontier.labels[label].cost)
  require problem.has_step(frontier.node(label), before, next.node, next.cost)
  claim frontier.reaches(next.node, next.cost)
}

// The search keeps up with any walk, until it comes to a node that's waiting in the queue.
proof fn keeps_pace<N: Key + Copy + Owned, C: Cost>(
  frontier: Frontier<N, C>,
  problem: Problem<N, C>,
  walk: [Stop<N, C>],
  at: Int,
) {
  require is_lawful<C>(), frontier.is_complete(problem)
  require problem.direction == :forward
  require problem.has_chain(walk),
    problem.is_target(walk[walk.size - 1].node),
    problem.never_overshoots(walk)
  require 0 <= at < walk.size, frontier.reaches(walk[at].node, walk[at].cost)
  decreases walk.size - at
  claim any entry in frontier.queue.items() { is_no_more(entry.bound, walk[walk.size - 1].cost) }

  if frontier.cheapest.get(walk[at].node) is some(label) {
    prove frontier.is_waiting(label, problem) or frontier.is_expanded(label, problem)
    if frontier.is_expanded(label, problem) {
      step_is_followed(frontier, problem, label, walk[at].cost, walk[at + 1])
      keeps_pace(frontier, problem, walk, at + 1)
    }
  }
}

// So the label at the front of the queue costs no more than any walk.
pub proof fn first_is_cheapest<N: Key + Copy + Owned, C: Cost>(
  frontier: Frontier<N, C>,
  problem: Problem<N, C>,
  label: Size,
) {
  require is_lawful<C>(), frontier.is_complete(problem), frontier.is_first(label)
  require problem.direction == :forward
  claim problem.has_nothing_fair_below(frontier.labels[label].cost)

  entries_are_ranked(frontier.queue.items())
  prove is_minimum(frontier.queue.items()[0], frontier.queue.items(), comes_before)
  prove every walk: List<Stop<N, C>> {
    if problem.has_walk(walk) and problem.never_overshoots(walk) {
      frontier.labels[label].cost.is_at_most(walk[walk.size - 1].cost)
    }
  } by {
    keeps_pace(frontier, problem, walk, 0)
  }
}

pub proof fn drained_has_no_walk<N: Key + Copy + Owned, C: Cost>(
  frontier: Frontier<N, C>,
  problem: Problem<N, C>,
) {
  require is_lawful<C>(), frontier.is_complete(problem), frontier.is_drained()
  require problem.direction == :forward
  claim problem.has_no_fair_walk()

  prove every walk: List<Stop<N, C>> {
    not (problem.has_walk(walk) and problem.never_overshoots(walk))
  } by {
    keeps_pace(frontier, problem, walk, 0)
  }
}

// With no estimates, that's true too of a chain that leaves the start at a higher cost.
pub proof fn first_is_below_chain<N: Key + Copy + Owned, C: Cost>(
  frontier: Frontier<N, C>,
  problem: Problem<N, C>,
  chain: [Stop<N, C>],
) {
  require is_lawful<C>(), frontier.is_solving(problem), problem.direction == :forward
  require problem.has_no_estimates(), not problem.has_negative_step(), problem.has_chain(chain)
  require chain[0].node == problem.start, problem.start_cost.is_at_most(chain[0].cost)
  require problem.goals.has(chain[chain.size - 1].node)
  claim not frontier.is_drained() and every label: Size {
    if frontier.is_first(label) { frontier.cost(label).is_at_most(chain[chain.size - 1].cost) }
  }

  prove every at in 0..chain.size { chain[at].cost.is_at_most(chain[chain.size - 1].cost) } by {
    totals_rise(problem, chain, at, chain.size - 1)
  }

  keeps_pace(frontier, problem, chain, 0)
  entries_are_ranked(frontier.queue.items())
}

// With nothing waiting, the search has reached every node of any path, and none is a goal.
proof fn covers_path<N: Key + Copy + Owned, C: Cost>(
  frontier: Frontier<N, C>,
  problem: Problem<N, C>,
  nodes: List<N>,
  at: Int,
) {
  require frontier.is_complete(problem), frontier.is_drained(), not frontier.has_overflowed
  require problem.has_path(nodes), 0 <= at < nodes.size
  claim frontier.cheapest.get(nodes[at]) is some(label)
    and frontier.node(label) == nodes[at]
    and frontier.is_expanded(label, problem)

  if at > 0 { covers_path(frontier, problem, nodes, at - 1) }
}

pub proof fn drained_has_no_path<N: Key + Copy + Owned, C: Cost>(
  frontier: Frontier<N, C>,
  problem: Problem<N, C>,
) {
  require is_lawful<C>(),
    frontier.is_solving(problem),
    frontier.is_drained(),
    not frontier.has_overflowed
  claim problem.has_no_path()

  prove every nodes: List<N> { not problem.has_path(nodes) } by {
    covers_path(frontier, problem, nodes, nodes.size - 1)
  }
}

// Of parallel steps, each node's best label came by the cheapest, and so did each label's parent.
spec fn Frontier.has_thrifty_ways(self, problem: Problem<N, C>) -> Bool {
  opaque
  every at, label in @labels {
    (if @is_best(at) { @came_cheaply(at, problem) })
      and (if label.parent is some(parent) { @came_cheaply(parent, problem) })
  }
}

spec fn Frontier.came_cheaply(self, label: Size, problem: Problem<N, C>) -> Bool {
  if @labels[label].parent is some(parent) {
    problem.has_no_cheaper_step(@stop(parent), @stop(label))
  }
}

proof fn expansion_is_thrifty<N: Key + Copy + Owned, C: Cost>(
  earlier: Frontier<N, C>,
  later: Frontier<N, C>,
  expanded: Size,
) {
  require later.grew_from(earlier), expanded < earlier.labels.size
  require every label in earlier.labels.size..later.labels.size {
    later.labels[label].parent == expanded
  }

  claim every problem: Problem<N, C> {
    if earlier.has_thrifty_ways(problem)
        and earlier.is_best(expanded)
        and later.direction == problem.direction
        and later.is_expanded(expanded, problem) {
      later.has_thrifty_ways(problem)
    }
  }
}

pub proof fn first_is_thrifty<N: Key + Copy + Owned, C: Cost>(
  frontier: Frontier<N, C>,
  problem: Problem<N, C>,
  label: Size,
) {
  require is_lawful<C>(), frontier.is_solving(problem), frontier.is_first(label)
  claim problem.is_thrifty(frontier.way_to(label))

  way_is_thrifty(frontier, problem, label)
}

proof fn way_is_thrifty<N: Key + Copy + Owned, C: Cost>(
  frontier: Frontier<N, C>,
  problem: Problem<N, C>,
  label: Size,
) {
  require frontier.has_thrifty_ways(problem),
    label < frontier.labels.size,
    frontier.came_cheaply(label, problem)
  decreases label
  claim problem.is_thrifty(frontier.way_to(label))

  if frontier.labels[label].parent is some(parent) { way_is_thrifty(frontier, problem, parent) }
}
