// Why a search is still right when its goals have changed. If it may have expanded one of them, its
// frontier is said to solve the problem without goals, and the answer is the nearest that it has.

part of frontier

// Whether the label is a goal's, and no other goal's label comes before it.
pub spec fn Frontier.is_nearest(self, label: Size, goals: Set<N>) -> Bool {
  label < @labels.size
    and goals.has(@node(label))
    and (if is_lawful<C>() {
      every goal in goals {
        if @cheapest.get(goal) is some(other) { @is_as_near(label, other) }
      }
    })
}

spec fn Frontier.is_as_near(self, label: Size, other: Size) -> Bool {
  @labels[label].cost.is_at_most(@labels[other].cost)
    and (label <= other or not @labels[other].cost.is_at_most(@labels[label].cost))
}

// Whether nothing in the queue has a lower bound than this label's cost.
pub spec fn Frontier.has_nothing_before(self, label: Size) -> Bool {
  every entry in @queue.items() { is_no_more<C>(@labels[label].cost, entry.bound) }
}

// An overflow is still real for other estimates, or for other goals if the new ones haven't been
// reached.
proof fn overflow_outlasts_goals<N: Key + Copy + Owned, C: Cost>(
  problem: Problem<N, C>,
  later: Problem<N, C>,
  reached: Map<N, Size>,
) {
  require later.is_like(problem)
  require later.goals == problem.goals
    or problem.direction == :forward
      and every goal in later.goals { problem.goals.has(goal) or not reached.has(goal) }
  claim if overflows_among(problem, reached) { overflows_among(later, reached) }

  prove every way: Way<N, C> {
    if problem.overflows_after(way.stops) and (every stop in way.stops { reached.has(stop.node) }) {
      later.overflows_after(way.stops)
    }
  }
}

// Any goal may be dropped, and any node that hasn't been reached may become one.
pub proof fn goals_may_change<N: Key + Copy + Owned, C: Cost>(
  frontier: Frontier<N, C>,
  problem: Problem<N, C>,
  later: Problem<N, C>,
) {
  require frontier.is_solving(problem), problem.direction == :forward
  require identical(later, Problem { ..problem, goals: later.goals })
  require every goal in later.goals { problem.goals.has(goal) or frontier.label_of(goal) is none }
  claim frontier.is_solving(later)

  overflow_outlasts_goals(problem, later, frontier.cheapest)
}

// Whether each label that was waiting in an earlier queue still is, by this problem's estimates.
spec fn Frontier.has_requeued(self, earlier: Frontier<N, C>, problem: Problem<N, C>) -> Bool {
  @remembers(problem) and every entry in earlier.queue.items() {
    if entry.label < @labels.size and @is_best(entry.label) { @is_waiting(entry.label, problem) }
  }
}

// Nothing but the queue and what's remembered depends on the estimates.
proof fn requeuing_keeps_solving<N: Key + Copy + Owned, C: Cost>(
  earlier: Frontier<N, C>,
  frontier: Frontier<N, C>,
  problem: Problem<N, C>,
  later: Problem<N, C>,
) {
  require identical(frontier, Frontier {
    ..earlier,
    queue: frontier.queue,
    estimates: frontier.estimates,
  })

  require earlier.is_solving(problem),
    identical(later, Problem { ..problem, estimates: later.estimates })
  require if is_lawful<C>() { frontier.has_requeued(earlier, later) }
  claim frontier.is_solving(later)

  prove frontier.is_sound(later)

  if is_lawful<C>() {
    overflow_outlasts_goals(problem, later, frontier.cheapest)
    prove frontier.has_thrifty_ways(later)
  }
}

// Each stop on a way has a best label that's cheaper than the way's end, or as cheap and older. So
// none before the end of the way to the nearest goal is a goal.
pub proof fn nearest_is_real<N: Key + Copy + Owned, C: Cost>(
  frontier: Frontier<N, C>,
  problem: Problem<N, C>,
  label: Size,
) {
  require problem.direction == :forward, frontier.is_solving(problem.without_goals())
  require frontier.is_nearest(label, problem.goals)
  claim problem.has_walk(frontier.way_to(label))
  claim if is_lawful<C>() { problem.is_direct(nodes_of(frontier.way_to(label))) }

  way_is_real(frontier, problem.without_goals(), label)
  if is_lawful<C>() {
    way_is_direct(frontier, problem.without_goals(), label)
    prove every earlier in 0..label {
      if frontier.labels[earlier].cost.is_at_most(frontier.labels[label].cost) {
        not problem.goals.has(frontier.node(earlier))
      }
    } by {
      best = frontier.cheapest.value_at(frontier.labels[earlier].position)
      prove frontier.cheapest.get(frontier.node(earlier)) == best
    }
  }
}

// The search keeps up with any walk, until it comes to its end or to a node that's waiting.
proof fn nearest_keeps_pace<N: Key + Copy + Owned, C: Cost>(
  frontier: Frontier<N, C>,
  problem: Problem<N, C>,
  label: Size,
  walk: [Stop<N, C>],
  at: Int,
) {
  require is_lawful<C>(), problem.direction == :forward
  require frontier.is_complete(problem.without_goals())
  require frontier.is_nearest(label, problem.goals), frontier.has_nothing_before(label)
  require problem.has_walk(walk), problem.never_overshoots(walk)
  require 0 <= at < walk.size, frontier.reaches(walk[at].node, walk[at].cost)
  decreases walk.size - at
  claim frontier.labels[label].cost.is_at_most(walk[walk.size - 1].cost)

  open = problem.without_goals()
  if at + 1 < walk.size and frontier.cheapest.get(walk[at].node) is some(best) {
    prove frontier.is_waiting(best, open) or frontier.is_expanded(best, open)
    if frontier.is_expanded(best, open) {
      step_is_followed(frontier, open, best, walk[at].cost, walk[at + 1])
      nearest_keeps_pace(frontier, problem, label, walk, at + 1)
    }
  }
}

pub proof fn nearest_is_cheapest<N: Key + Copy + Owned, C: Cost>(
  frontier: Frontier<N, C>,
  problem: Problem<N, C>,
  label: Size,
) {
  require is_lawful<C>(), problem.direction == :forward
  require frontier.is_solving(problem.without_goals())
  require frontier.is_nearest(label, problem.goals), frontier.has_nothing_before(label)
  claim problem.has_nothing_fair_below(frontier.labels[label].cost)

  prove every walk: List<Stop<N, C>> {
    if problem.has_walk(walk) and problem.never_overshoots(walk) {
      frontier.labels[label].cost.is_at_most(walk[walk.size - 1].cost)
    }
  } by {
    nearest_keeps_pace(frontier, problem, label, walk, 0)
  }
}

// Whether `held` is a label for the same node and cost as `before` was in an earlier frontier, or
// both are none.
pub spec fn Frontier.still_holds(
  self,
  held: Size?,
  earlier: Frontier<N, C>,
  before: Size?,
) -> Bool {
  was = before else return held is none
  held is some(label)
    and label < @labels.size
    and was < earlier.labels.size
    and @node(label) == earlier.node(was)
    and identical(@labels[label].cost, earlier.labels[was].cost)
}
