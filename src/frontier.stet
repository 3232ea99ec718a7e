// The part of a graph that a search has explored, and the queue of what to explore next.

part estimates, new_goals, pruning
part proofs/frontier/answer, proofs/frontier/pausing, proofs/frontier/pruning
part proofs/new_goals/nearest, proofs/bidirectional/meetings

import ../wayfinder { Cost, Route, SearchError, Step, is_closed }
import ./budget { Budget }
import ./promises {
  Ending, Problem, Way, always_answers, extended, has_no_repeats, is_associative, is_lawful,
  is_no_more, is_route_along, nodes_of, regroups, rest_adds_up, step_back_is_mirrored,
  step_is_mirrored, steps_keep_order, sums_keep_order, sums_rise, totals_rise,
}

// One way to reach a node: the way to `parent`, and then one more step. A cheaper way gets a new
// label, so a label's cost is always that of the steps that lead to it. Only `prune` removes any.
type Label<C> {
  position: Size,  // The node's position in `cheapest`.
  cost: C,
  parent: Size?,
}

// `bound` is the label's cost plus the estimate from its node, or none if that doesn't fit. Such a
// label goes last. It isn't dropped, since only its steps can show whether it leads to a goal.
type Entry<C> { bound: C?, cost: C, estimate: C, label: Size }

// Going backward, an origin is a goal, and a label's cost is that of getting from its node to
// there.
pub type Direction = forward | backward

// The label that a forward search begins with.
pub const origin_label = 0

pub type Frontier<N: Key + Copy + Owned, C: Cost> {
  direction: Direction,
  labels: List<Label<C>> = [],
  cheapest: Map<N, Size> = Map(),  // The best label so far, for each node that has been reached.
  queue: Heap<Entry<C>> = Heap(),
  estimates: Estimates<C> = Estimates {},
  pub readonly has_overflowed: Bool = false,  // A way was left out because its cost didn't fit.
  pub readonly expansions: Size = 0,
  pub readonly asked: ProofOnly<List<N>> = proof_only([]),  // Each node whose steps were asked for.
}
  claim @expansions == @asked.size
  claim every at, label in @labels {
    label.position < @cheapest.size
      and at <= @cheapest.value_at(label.position)
      and (label.parent is none or label.parent is some(parent) and parent < at)
  }
  claim every position in 0..@cheapest.size {
    @cheapest.value_at(position) < @labels.size
      and @labels[@cheapest.value_at(position)].position == position
  }
  claim every entry in @queue.items() {
    entry.label < @labels.size and identical(entry.cost, @labels[entry.label].cost)
  }
  // Each of a node's labels is cheaper than the ones before it.
  claim if is_lawful<C>() {
    every later in 0..@labels.size {
      every earlier in 0..later {
        if @labels[earlier].position == @labels[later].position {
          not @labels[earlier].cost.is_at_most(@labels[later].cost)
        }
      }
    }
  }
  claim if is_lawful<C>() {
    is_heap(@queue.items(), comes_before)
      and every entry in @queue.items() { is_no_more(entry.cost, entry.bound) }
  }

// A node on a route, with the whole cost of getting there.
pub data Stop<N, C> { node: N, cost: C }

// A label that has been expanded, and the steps that were listed for its node.
pub data Expansion<N, C> { label: Size, steps: List<Step<N, C>> }

// Why `search` stopped. A goal comes with the label that reached it, and a pause with the one
// that's to be expanded next.
pub type Progress = reached(Size) | exhausted | out_of_budget(Size)

// A search is guided if it has an estimate to ask.
pub fn Frontier.forward_from(start: N, cost: C, is_guided: Bool = false) -> Frontier<N, C> {
  claim result.is_tidy()
    and result.asked.size == 0
    and result.label_count() == 1
    and result.node(origin_label) == start
  claim every problem: Problem<N, C> {
    if problem.direction == :forward
        and problem.start == start
        and identical(cost, problem.start_cost) {
      result.is_solving(problem)
    }
  }

  var frontier = Frontier<N, C> {
    direction: :forward,
    estimates: Estimates { are_kept: is_guided },
  }

  frontier.add_origin(start, cost)
  frontier
}

pub fn Frontier.backward_from(goals: [N]) -> Frontier<N, C> {
  claim result.asked.size == 0 and result.began_at(Set.of(goals))
  claim every problem: Problem<N, C> {
    if problem.direction == :backward
        and problem.goals == Set.of(goals)
        and identical(problem.start_cost, C.zero()) {
      result.is_solving(problem)
    }
  }

  var frontier = Frontier<N, C> { direction: :backward }
  for at, goal in goals {
    invariant frontier.direction == :backward and frontier.asked.size == 0
    invariant frontier.estimates.guesses.size == 0
    invariant every label in frontier.labels { label.parent is none }
    invariant every done in 0..at { frontier.cheapest.has(goals[done]) }
    invariant if is_lawful<C>() {
      not frontier.has_overflowed
        and every done in 0..at { frontier.reaches(goals[done], C.zero()) }
    }

    invariant every problem: Problem<N, C> {
      if problem.direction == :backward
          and problem.goals == Set.of(goals)
          and identical(problem.start_cost, C.zero()) {
        frontier.is_sound(problem)
          and (if is_lawful<C>() { frontier.is_complete_but(problem, none, none) })
      }
    }

    frontier.add_origin(goal, C.zero())
  }

  frontier
}

fn Frontier.add_origin(edit self, node: N, cost: C) {
  claim @grew_from(old self)
    and identical(@asked, old @asked)
    and identical(@estimates, old @estimates)
  claim if is_lawful<C>() {
    @keeps_up_with(old self) and @reaches(node, cost) and @has_overflowed == old @has_overflowed
  }

  claim every problem: Problem<N, C> {
    if (old self).is_sound(problem)
        and problem.is_origin(node)
        and identical(cost, problem.start_cost) {
      @is_sound(problem)
    }
  }

  claim every problem: Problem<N, C> {
    if is_lawful<C>() and (old self).is_complete_but(problem, none, none) {
      @is_complete_but(problem, none, none)
    }
  }

  if @record(node, cost, none) is some(label) { @enqueue(label, C.zero()) }
}

// Labels are numbered from 0, in the order that they were made.
pub fn Frontier.label_count(self) -> Size { @labels.size }

// Returns the cheapest way to a node so far.
pub fn Frontier.label_of(self, node: N) -> Size? { try @cheapest.get(node) }

// Whether every node that can be reached has been expanded.
pub fn Frontier.has_tried_everything(self) -> Bool { @queue.is_empty() and not @has_overflowed }

pub fn Frontier.node(self, label: Size) -> read N { @cheapest.key_at(@labels[label].position) }

pub fn Frontier.cost(self, label: Size) -> read C { @labels[label].cost }

// Returns the label before this one on its way, which is always an older one.
pub fn Frontier.parent(self, label: Size) -> Size? { @labels[label].parent }

// Whether a cheaper way to the label's node has been found since. The claims say `is_best`, which
// is written apart from this so that they check it.
fn Frontier.is_beaten(self, label: Size) -> Bool {
  @cheapest.value_at(@labels[label].position) != label
}

// Returns the labels that lead from the origin to this one, in that order.
fn Frontier.trail(self, label: Size) -> List<Size> {
  require label < @labels.size
  claim @is_trail(result, label)

  var trail: List<Size> = [label], at = label
  while @labels[at].parent is some(parent) {
    invariant trail.size > 0 and trail[0] == label and trail[trail.size - 1] == at
    invariant every each in trail { each < @labels.size }
    decreases at

    trail.push(parent)
    at = parent
  }

  trail.reverse()
  trail
}

pub fn Frontier.route(self, label: Size) -> Route<N, C> {
  claim label < @labels.size and is_route_along(result, @way_to(label))

  trail = @trail(label)
  proof trail_is_way(self, trail, trail.size - 1)
  Route { nodes: trail.map(each => copy @node(each)), cost: @cost(label) }
}

pub fn Frontier.stops(self, label: Size) -> List<Stop<N, C>> {
  claim label < @labels.size and identical(result[..], @way_to(label))

  trail = @trail(label)
  proof trail_is_way(self, trail, trail.size - 1)
  trail.map(each => Stop { node: @node(each), cost: @cost(each) })
}

// Expands nodes until the next one is a goal. It only runs out of budget if it needs another
// expansion, and leaves everything in place for it, so a pause can't change what happens next.
//
// `known` is the label of a node that was reached before it became a goal, if there's one. The
// search then also stops when that label's turn has come, and ends at the nearest goal that it has.
pub fn Frontier.search<N, C, E>(
  edit self,
  goals: Set<N>,
  edit known: Size?,
  edit budget: Budget,
  steps: fn(N) -> List<Step<N, C>> fails E,
  estimate: fn(N) -> C fails E,
) -> Progress fails E | SearchError<N> {
  require if known is some(label) { label < @labels.size }
  claim budget.has_spent(old budget, @asked.size - old @asked.size)
  claim if succeeds { @still_holds(known, old self, old known) }
  claim if succeeds and result is :out_of_budget(label) {
    budget.left == 0 and label < @label_count() and @is_first(label)
  }

  claim if succeeds and result is :reached(label) {
    label < @label_count() and goals.has(@node(label))
  }

  claim if succeeds and result is :reached(label) {
    if known is some(goal) {
      @is_nearest(label, goals)
        and (if is_lawful<C>() and goals.has(@node(goal)) { @has_nothing_before(label) })
    } else {
      @is_first(label)
    }
  }

  claim if succeeds and result is :exhausted { goals.is_empty() or known is none and @is_drained() }
  claim never fails :overflow
  claim if fails and always_answers(steps) and always_answers(estimate) {
    fails :negative_step(_, _)
  }

  claim every problem: Problem<N, C> {
    if (old self).is_solving(problem) and problem.suits(goals, steps, estimate) {
      (if succeeds { @is_solving(problem) })
        and (if fails :negative_step(from, to) { problem.allows_negative_step(from, to) })
    }
  }

  claim every first: Frontier<N, C> {
    if old known is none and first.comes_to(old self, goals, steps, estimate) {
      if succeeds {
        first.comes_to(self, goals, steps, estimate)
      } else {
        first.ends_in(:failed, goals, steps, estimate)
      }
    }
  }

  if goals.is_empty() { return :exhausted }

  while @next() is some(label) and not goals.has(@node(label)) and not @has_come_to(known) {
    // Each expansion is paid for.
    invariant budget.has_spent(old budget, @asked.size - old @asked.size)
    invariant @still_holds(known, old self, old known)
    invariant every problem: Problem<N, C> {
      if (old self).is_solving(problem) and problem.suits(goals, steps, estimate) {
        @is_solving(problem)
      }
    }

    invariant every first: Frontier<N, C> {
      if old known is none and first.comes_to(old self, goals, steps, estimate) {
        identical(
          first.after(@asked.size, goals, steps, estimate),
          if @is_tidy() { self } else { @tidied() },
        )
      }
    }

    prove every first: Frontier<N, C> {
      if old known is none and first.comes_to(old self, goals, steps, estimate) {
        first.comes_to(self, goals, steps, estimate)
      }
    }

    if not budget.spend() { return :out_of_budget(label) }
    known = @advance(known, steps, estimate)
  }

  if known is not none {
    proof entries_are_ranked(@queue.items())
    return :reached(@nearest(goals) else panic("a goal has been reached"))
  }

  if @queue.peek() is some(goal) { :reached(goal.label) } else { :exhausted }
}

// Expands the next node, and prunes the labels if it's time to. Returns the new number of `held`,
// which pruning keeps. It's apart from `search` so that the proof about pauses can take one turn of
// that loop, and inline because a call would add up to 6% to the loop's instructions.
inline fn Frontier.advance<N, C, E>(
  edit self,
  held: Size?,
  steps: fn(N) -> List<Step<N, C>> fails E,
  estimate: fn(N) -> C fails E,
) -> ignorable Size? fails E | SearchError<N> {
  claim @asked.size == old @asked.size + 1
  claim if succeeds and (if held is some(label) { label < old @labels.size }) {
    @still_holds(result, old self, held)
  }

  claim never fails :overflow
  claim if fails and always_answers(steps) and always_answers(estimate) {
    fails :negative_step(_, _)
  }

  claim every problem: Problem<N, C> {
    if (old self).is_solving(problem)
        and (old self).may_go_on(problem)
        and problem.has_steps(steps)
        and problem.has_estimates(estimate) {
      (if succeeds { @is_solving(problem) })
        and (if fails :negative_step(from, to) { problem.allows_negative_step(from, to) })
    }
  }

  @expand(steps, estimate)
  if not @is_cluttered() { return held }
  spec cluttered = self
  plan = @prune(held)
  proof pruning_keeps_solving(cluttered, self, plan)
  plan.number_of(held)
}

// Returns the label to expand next, and leaves it in the queue. Labels that have been beaten since
// they were queued are dropped on the way. It's inline because a bidirectional search calls it
// twice for each expansion, and calls would add up to 8% to its instructions.
pub inline fn Frontier.next(edit self) -> Size? {
  claim identical(self, Frontier { ..old self, queue: @queue })
  claim if (old self).is_tidy() { identical(self, old self) }
  claim if result is some(label) { label < @labels.size }
  claim if result is some(label) { @is_first(label) } else { @is_drained() }
  claim every problem: Problem<N, C> {
    if (old self).is_solving(problem) { @is_solving(problem) }
  }

  loop {
    invariant every problem: Problem<N, C> {
      if (old self).is_complete(problem) { @is_complete(problem) }
    }

    invariant if (old self).is_tidy() { identical(self, old self) }

    label = (try @queue.peek()).label
    if not @is_beaten(label) { return label }
    proof entries_are_ranked(@queue.items())
    @queue.pop(comes_before)
  }
}

// Whether the label to expand next costs at most `ceiling`. Labels for any of `ends` are dropped
// on the way, so that no way passes through one of those.
pub fn Frontier.has_next_within(edit self, ceiling: C, ends: Set<N>) -> Bool {
  claim identical(self, Frontier { ..old self, queue: @queue })
  claim if result {
    any label: Size { @is_first(label) and not ends.has(@node(label)) }
  }

  while @next() is some(label) and @cost(label).is_at_most(ceiling) {
    if not ends.has(@node(label)) { return true }
    proof entries_are_ranked(@queue.items())
    @queue.pop(comes_before)
  }

  false
}

// Takes the next label off the queue, and follows each step from its node. It's inline so that it's
// part of `search`'s loop, for the same gain as `advance`.
pub inline fn Frontier.expand<N, C, E>(
  edit self,
  steps: fn(N) -> List<Step<N, C>> fails E,
  estimate: fn(N) -> C fails E,
) -> ignorable Expansion<N, C> fails E | SearchError<N> {
  claim @grew_from(old self)
  claim @asked.size == old @asked.size + 1
  claim never fails :overflow
  claim if fails and always_answers(steps) and always_answers(estimate) {
    fails :negative_step(_, _)
  }

  claim every problem: Problem<N, C> {
    if (old self).is_solving(problem)
        and (old self).may_go_on(problem)
        and problem.has_steps(steps)
        and problem.has_estimates(estimate) {
      (if succeeds { @is_solving(problem) })
        and (if fails :negative_step(from, to) { problem.allows_negative_step(from, to) })
    }
  }

  claim if succeeds {
    result.label < @labels.size and every step in result.steps { C.zero().is_at_most(step.cost) }
  }

  claim every problem: Problem<N, C> {
    if (old self).is_sound(problem) and (old self).may_go_on(problem) and problem.has_steps(steps) {
      (if succeeds {
        @is_sound(problem) and identical(result.steps[..], problem.steps_from(@node(result.label)))
      }) and (if fails :negative_step(from, to) { problem.allows_negative_step(from, to) })
    }
  }

  proof entries_are_ranked(@queue.items())
  entry = @queue.pop(comes_before) else panic("`next` has found a label to expand")
  prove every problem: Problem<N, C> {
    if @is_sound(problem) { problem.leads_to(@node(entry.label)) }
  } by {
    way_is_real(self, problem, entry.label)
  }

  @asked = proof_only(@asked + [@node(entry.label)])
  @expansions += 1
  listed = checked_steps(@node(entry.label), @direction, steps)
  for at, step in listed {
    invariant if is_lawful<C>() {
      @keeps_up_with(old self) and every done in 0..at { @has_followed(entry.cost, listed[done]) }
    }

    invariant every problem: Problem<N, C> {
      if problem.has_estimates(estimate) and (old self).remembers(problem) { @remembers(problem) }
    }

    invariant every problem: Problem<N, C> {
      if is_lawful<C>()
          and problem.has_estimates(estimate)
          and (old self).remembers(problem)
          and (old self).is_complete(problem) {
        @is_complete_but(problem, entry.label, none)
      }
    }

    invariant every problem: Problem<N, C> {
      if problem.has_steps(steps) and problem.direction == @direction and @has_overflowed {
        old @has_overflowed or problem.overflows_at((old self).node(entry.label), entry.cost)
      }
    }

    invariant @grew_from(old self)
    invariant every problem: Problem<N, C> {
      if problem.has_steps(steps)
          and (old self).may_go_on(problem)
          and (old self).is_sound(problem) {
        @is_sound(problem)
      }
    }

    label = @follow(entry.label, step) else continue
    @enqueue_by(label, estimate)
  }

  prove every problem: Problem<N, C> {
    if is_lawful<C>()
        and (old self).is_solving(problem)
        and (old self).may_go_on(problem)
        and problem.has_steps(steps)
        and problem.has_estimates(estimate) {
      @is_complete(problem) and @has_thrifty_ways(problem) and @explains_overflow(problem)
    }
  } by {
    prove @is_expanded(entry.label, problem)
    expansion_is_complete(old self, self, entry.label, problem)
    expansion_is_thrifty(old self, self, entry.label)
    expansion_explains_overflow(old self, self, entry.label, problem)
  }

  Expansion { label: entry.label, steps: listed }
}

// Takes a step from a label's node. Returns the new label, if that's the best way so far. It's
// inline because it runs for every step, and a call would add up to 8% to a search's instructions.
inline fn Frontier.follow(edit self, from: Size, step: Step<N, C>) -> Size? {
  proved require from < @labels.size
  claim @grew_from(old self)
  claim if result is some(label) { label < @labels.size }
  claim every made in old @labels.size..@labels.size { @labels[made].parent == from }
  claim every problem: Problem<N, C> {
    if (old self).is_sound(problem)
        and (old self).may_expand(from, problem)
        and problem.steps_from((old self).node(from)).any(each => identical(each, step)) {
      @is_sound(problem)
    }
  }

  claim if is_lawful<C>() {
    @keeps_up_with(old self) and @has_followed(@labels[from].cost, step)
  }

  claim if result is some(label) { @node(label) == step.node }
  claim if @has_overflowed {
    old @has_overflowed or extended(@direction, @labels[from].cost, step.cost) is none
  }

  claim every problem: Problem<N, C> {
    if is_lawful<C>() and (old self).is_complete_but(problem, from, none) {
      @is_complete_but(problem, from, result)
    }
  }

  claim every problem: Problem<N, C> {
    if (old self).remembers(problem) { @remembers(problem) }
  }

  sum = match @direction {
    :forward => @labels[from].cost.plus(step.cost)
    :backward => step.cost.plus(@labels[from].cost)
  }

  cost = sum else {
    // No sum with a closed step fits, but no route is lost by it.
    if not is_closed(step.cost) { @has_overflowed = true }
    return none
  }

  @record(step.node, cost, from)
}

// Makes a label for a way to reach a node, unless one that's as cheap is known. It makes no
// difference whether the node was expanded before, which is how A* reopens it. It's inline for the
// same reason as `follow`.
inline fn Frontier.record(edit self, node: N, cost: C, parent: Size?) -> Size? {
  proved require if parent is some(from) { from < @labels.size }
  claim @grew_from(old self)
  claim if result is none { identical(self, old self) and @cheapest.has(node) }
  claim if result is some(label) {
    label == old @labels.size
      and @labels.size == label + 1
      and @node(label) == node
      and identical(@labels[label].cost, cost)
      and @labels[label].parent == parent
  }

  claim identical(@queue, old @queue) and @has_overflowed == old @has_overflowed
  claim identical(@estimates, old @estimates) and keeps_positions(old @cheapest, @cheapest)
  claim if is_lawful<C>() { @keeps_up_with(old self) and @reaches(node, cost) }
  claim every position in 0..@cheapest.size {
    @cheapest.value_at(position) == result
      or position < old @cheapest.size
        and @cheapest.value_at(position) == (old @cheapest).value_at(position)
  }

  label = @labels.size
  position = Size(@cheapest.position_or_insert(node, label))
  edit best = @cheapest.value_at(position)
  if best != label and @labels[best].cost.is_at_most(cost) { return none }

  best = label
  @labels.push(Label { position, cost, parent })
  label
}

// Queues a label by its node's estimate. It's inline for the same reason as `follow`.
inline fn Frontier.enqueue_by<N, C, E>(edit self, label: Size, estimate: fn(N) -> C fails E)
    fails E {
  require label < @labels.size
  claim identical(self, Frontier { ..old self, queue: @queue, estimates: @estimates })
  claim if always_answers(estimate) { succeeds }
  claim every problem: Problem<N, C> {
    if succeeds and problem.has_estimates(estimate) and (old self).remembers(problem) {
      @remembers(problem) and every expanding: Size? {
        if is_lawful<C>() and (old self).is_complete_but(problem, expanding, label) {
          @is_complete_but(problem, expanding, none)
        }
      }
    }
  }

  guess = @estimates.recall(@cheapest, @labels[label].position, estimate)
  @enqueue(label, guess)
}

fn Frontier.enqueue(edit self, label: Size, estimate: C) {
  require label < @labels.size
  proved require if is_lawful<C>() { C.zero().is_at_most(estimate) }
  claim identical(self, Frontier { ..old self, queue: @queue })
  claim every problem: Problem<N, C> {
    every expanding: Size? {
      if is_lawful<C>()
          and estimate.is_at_most(problem.estimate_at(@node(label)))
          and (old self).is_complete_but(problem, expanding, label) {
        @is_complete_but(problem, expanding, none)
      }
    }
  }

  cost = @labels[label].cost
  entry = Entry { bound: cost.plus(estimate), cost, estimate, label }
  proof entries_are_ranked(@queue.items() + [entry])
  @queue.push(entry, comes_before)
}

// Asks the caller for a node's steps, and fails if one of them is negative.
fn checked_steps<N: Key + Copy + Owned, C: Cost, E>(
  node: N,
  direction: Direction,
  steps: fn(N) -> List<Step<N, C>> fails E,
) -> List<Step<N, C>> fails E | SearchError<N> {
  claim if succeeds {
    every step in result { C.zero().is_at_most(step.cost) }
  }

  claim every problem: Problem<N, C> {
    if succeeds and problem.has_steps(steps) { identical(result[..], problem.steps_from(node)) }
  }

  claim never fails :overflow
  claim if fails and always_answers(steps) { fails :negative_step(_, _) }
  claim every problem: Problem<N, C> {
    if fails :negative_step(from, to) and problem.has_steps(steps) {
      if direction == :forward {
        from == node and problem.is_negative(from, to)
      } else {
        to == node and problem.is_negative(to, from)
      }
    }
  }

  listed = steps(node)
  negative = listed.first_where(step => not C.zero().is_at_most(step.cost)) else return listed
  fail match direction {
    :forward => SearchError<N>.negative_step(node, negative.node)
    :backward => SearchError<N>.negative_step(negative.node, node)
  }
}

// Asks the caller for an estimate, and raises it to zero. A negative one doesn't overshoot, but at
// a goal it would let a costly route jump the queue.
fn checked_estimate<N: Key + Copy + Owned, C: Cost, E>(node: N, estimate: fn(N) -> C fails E) -> C
    fails E {
  claim if succeeds and is_lawful<C>() { C.zero().is_at_most(result) }
  claim every problem: Problem<N, C> {
    if succeeds and problem.has_estimates(estimate) { identical(result, problem.estimate_at(node)) }
  }

  claim if always_answers(estimate) { succeeds }

  guess = estimate(node)
  if C.zero().is_at_most(guess) { guess } else { C.zero() }
}

// The lowest bound goes first. Of equal bounds, the lowest estimate does, so A* crosses open ground
// without trying every equal route. If costs still differ, the bounds have lost them to rounding or
// overflow, and the cheapest goes first so that it needn't be reopened. Then the oldest does, so no
// two entries tie.
fn comes_before<C: Cost>(a: Entry<C>, b: Entry<C>) -> Bool {
  if a.bound is some(bound) {
    other = b.bound else return true
    if not other.is_at_most(bound) { return true }
    if not bound.is_at_most(other) { return false }
    if not b.estimate.is_at_most(a.estimate) { return true }
    if not a.estimate.is_at_most(b.estimate) { return false }
  } else if b.bound is not none {
    return false
  }

  if not b.cost.is_at_most(a.cost) { return true }
  a.label < b.label and a.cost.is_at_most(b.cost)
}
