// Why pausing changes nothing. A search's state depends only on how many nodes it has expanded, and
// there's only one number at which it ends. Only proofs call the functions here.

part of frontier

// The frontier once `next` has dropped its beaten labels.
fn Frontier.tidied(self) -> Frontier<N, C>? {
  var frontier = copy self
  _ = frontier.next()
  frontier
}

// The frontier after one more expansion, or none if that fails.
fn Frontier.expanded<N, C, E>(
  self,
  steps: fn(N) -> List<Step<N, C>> fails E,
  estimate: fn(N) -> C fails E,
) -> Frontier<N, C>? {
  var frontier = copy self
  frontier.advance(none, steps, estimate) catch _ { return none }
  frontier
}

pub spec fn Frontier.is_tidy(self) -> Bool { @is_drained() or @is_best(@queue.items()[0].label) }

spec fn Frontier.has_ended(self, goals: Set<N>) -> Bool {
  goals.is_empty() or @is_drained() or goals.has(@node(@queue.items()[0].label))
}

// Where a search that's never paused has got to after so many expansions, if it makes that many.
spec fn Frontier.after<N, C, E>(
  self,
  expansions: Int,
  goals: Set<N>,
  steps: fn(N) -> List<Step<N, C>> fails E,
  estimate: fn(N) -> C fails E,
) -> Frontier<N, C>? {
  decreases expansions

  if expansions <= 0 { return self }
  before = try @after(expansions - 1, goals, steps, estimate)
  if before.has_ended(goals) { return none }
  grown = try before.expanded(steps, estimate)
  if grown.is_tidy() { grown } else { grown.tidied() }
}

// Whether a search that begins here, and is never paused, comes to `later`.
pub spec fn Frontier.comes_to<N, C, E>(
  self,
  later: Frontier<N, C>,
  goals: Set<N>,
  steps: fn(N) -> List<Step<N, C>> fails E,
  estimate: fn(N) -> C fails E,
) -> Bool {
  later.is_tidy() and identical(@after(later.asked.size, goals, steps, estimate), later)
}

// How a search ends if it has got here, or none if it goes on.
spec fn Frontier.ending<N, C, E>(
  self,
  goals: Set<N>,
  steps: fn(N) -> List<Step<N, C>> fails E,
  estimate: fn(N) -> C fails E,
) -> Ending<N, C>? {
  if not @has_ended(goals) {
    return if @expanded(steps, estimate) is none { :failed } else { none }
  }

  if goals.is_empty() { return :no_route }
  if @is_drained() {
    return if @has_overflowed { :overflow } else { :no_route }
  }

  label = @queue.items()[0].label
  :found(Route { nodes: nodes_of(@way_to(label)), cost: @labels[label].cost })
}

// Whether a search that begins here, and is never paused, ends in this way.
pub spec fn Frontier.ends_in<N, C, E>(
  self,
  ending: Ending<N, C>,
  goals: Set<N>,
  steps: fn(N) -> List<Step<N, C>> fails E,
  estimate: fn(N) -> C fails E,
) -> Bool {
  any last: Frontier<N, C> {
    @comes_to(last, goals, steps, estimate)
      and identical(last.ending(goals, steps, estimate), ending)
  }
}

proof fn course_stops<N: Key + Copy + Owned, C: Cost, E>(
  first: Frontier<N, C>,
  last: Frontier<N, C>,
  expansions: Int,
  goals: Set<N>,
  steps: fn(N) -> List<Step<N, C>> fails E,
  estimate: fn(N) -> C fails E,
) {
  require first.comes_to(last, goals, steps, estimate),
    last.ending(goals, steps, estimate) is not none
  require expansions > last.asked.size
  decreases expansions
  claim first.after(expansions, goals, steps, estimate) is none

  if expansions - 1 > last.asked.size {
    course_stops(first, last, expansions - 1, goals, steps, estimate)
  }
}

pub proof fn Frontier.has_one_ending<N, C, E>(
  self,
  one: Ending<N, C>,
  other: Ending<N, C>,
  goals: Set<N>,
  steps: fn(N) -> List<Step<N, C>> fails E,
  estimate: fn(N) -> C fails E,
) {
  claim if @ends_in(one, goals, steps, estimate) and @ends_in(other, goals, steps, estimate) {
    identical(one, other)
  }

  prove every last: Frontier<N, C> {
    every later: Frontier<N, C> {
      if @comes_to(last, goals, steps, estimate)
          and last.ending(goals, steps, estimate) is not none
          and later.asked.size > last.asked.size {
        not @comes_to(later, goals, steps, estimate)
      }
    }
  } by {
    course_stops(self, last, later.asked.size, goals, steps, estimate)
  }
}
