// The search for routes that really differ. A bidirectional search finds the first. Each of its
// sides then goes on as far as the ceiling, and survey.stet chooses the rest from what they saw.

part of wayfinder

// What each varied route after the first has to keep to. A limit that's negative or NaN admits no
// route, and an infinite one is no limit.
pub data Limits<C> {
  ceiling: C,  // The most that the route may cost.
  overlap: C,  // The most that the steps which it shares with any one earlier route may cost.
}

pub type Selection<N: Key + Copy + Owned, C: Cost> =
  // The routes, cheapest first. There's at least one, unless the count was 0.
  | found(List<Route<N, C>>)
  | no_route
  | paused(Varied<N, C>)

// A call of `varied_routes` that has paused.
pub type Varied<N: Key + Copy + Owned, C: Cost> {
  starts: Set<N>,  // Just the start, which is to the backward side as the goals are to the forward.
  goals: Set<N>,
  count: Size,
  sides: Bidirectional<N, C>,
  seen: Map<(N, N), C> = Map(),  // The cheapest step that was listed from one node to another.
  brief: Brief<N, C>? = none,
  turn: Direction?,  // The side to expand next, or none if there's nothing left to ask.
}

// The first route, and the limits that the caller set by its cost.
type Brief<N, C> { first: Route<N, C>, limits: Limits<C> }

// Finds a cheapest route, and then others that differ from it and from each other, up to `count` in
// all. `limits` is given the first one's cost. Each later route is the cheapest way to some node,
// one step, and the cheapest way on to a goal, so none makes two separate detours.
//
// `outgoing`, `incoming` and `budget` are as for `bidirectional`. Each function is asked about a
// node at most once.
pub fn varied_routes<N: Key + Copy + Owned, C: Cost, E>(
  start: N,
  goals: [N],
  outgoing: fn(N) -> List<Step<N, C>> fails E,
  incoming: fn(N) -> List<Step<N, C>> fails E,
  count: Size,
  limits: fn(C) -> Limits<C> fails E,
  budget: Size? = none,
) -> Selection<N, C> fails E | SearchError<N> {
  claim if succeeds and result is :paused(search) {
    budget is some(limit) and search.expansions() == limit
  }

  claim every problem: Problem<N, C> {
    if problem.is_two_way()
        and problem.has_ends(start, goals)
        and problem.has_steps(outgoing)
        and problem.reversed().has_steps(incoming) {
      (if succeeds { allows_selection(problem, count, limits, result) })
        and (if fails :overflow { problem.allows_overflow_from_both_ends() })
        and (if fails :negative_step(from, to) {
          problem.allows_negative_step_from_both_ends(from, to)
        })
    }
  }

  claim if succeeds {
    Varied<N, C>.new(start, goals, count).foretells(result, outgoing, incoming, limits)
  } else {
    Varied<N, C>.new(start, goals, count)
      .ends_in(if fails :overflow { :overflow } else { :failed }, outgoing, incoming, limits)
  }

  Varied<N, C>.new(start, goals, count).resume(outgoing, incoming, limits, budget)
}

internal fn Varied.new(start: N, goals: [N], count: Size) -> Varied<N, C> {
  claim result.expansions() == 0 and result.count == count and result.brief is none
  claim every problem: Problem<N, C> {
    if problem.is_two_way() and problem.has_ends(start, goals) { result.is_solving(problem) }
  }

  var sides = Bidirectional<N, C>.new(start, goals)
  turn: Direction? = if count > 0 and sides.could_improve() { sides.turn } else { none }
  Varied { starts: Set.of([start]), goals: Set.of(goals), count, sides, turn }
}

// Carries on with a new budget. The functions have to give the same answers as before.
pub fn Varied.resume<N, C, E>(
  take self,
  outgoing: fn(N) -> List<Step<N, C>> fails E,
  incoming: fn(N) -> List<Step<N, C>> fails E,
  limits: fn(C) -> Limits<C> fails E,
  budget: Size? = none,
) -> Selection<N, C> fails E | SearchError<N> {
  claim if succeeds and result is :paused(search) {
    budget is some(limit) and search.expansions() == @expansions() + limit
  }

  claim every problem: Problem<N, C> {
    if @is_solving(problem)
        and @is_set_by(@count, limits)
        and problem.has_steps(outgoing)
        and problem.reversed().has_steps(incoming) {
      (if succeeds { allows_selection(problem, @count, limits, result) })
        and (if fails :overflow { problem.allows_overflow_from_both_ends() })
        and (if fails :negative_step(from, to) {
          problem.allows_negative_step_from_both_ends(from, to)
        })
    }
  }

  claim every first: Varied<N, C> {
    if first.comes_to(self, outgoing, incoming, limits) {
      if succeeds {
        first.foretells(result, outgoing, incoming, limits)
      } else {
        first.ends_in(if fails :overflow { :overflow } else { :failed }, outgoing, incoming, limits)
      }
    }
  }

  var remaining = Budget { left: budget }
  while @turn is some(side) {
    invariant remaining.has_spent(Budget { left: budget }, @expansions() - (old self).expansions())
    invariant if (old self).is_set_by(old @count, limits) { @is_set_by(old @count, limits) }
    invariant every problem: Problem<N, C> {
      if (old self).is_solving(problem)
          and problem.has_steps(outgoing)
          and problem.reversed().has_steps(incoming) {
        @is_solving(problem)
      }
    }

    invariant every first: Varied<N, C> {
      if first.comes_to(old self, outgoing, incoming, limits) {
        first.comes_to(self, outgoing, incoming, limits)
      }
    }

    if not remaining.spend() { return :paused(self) }
    @take_turn(side, outgoing, incoming, limits)
  }

  // The claims above would allow a call that ignored its budget, and never paused.
  prove if budget is some(limit) { @expansions() <= (old self).expansions() + limit }
  @finish()
}

fn Varied.take_turn<N, C, E>(
  edit self,
  side: Direction,
  outgoing: fn(N) -> List<Step<N, C>> fails E,
  incoming: fn(N) -> List<Step<N, C>> fails E,
  limits: fn(C) -> Limits<C> fails E,
) {
  claim @expansions() == (old self).expansions() + 1
  claim never fails :overflow
  claim if succeeds and (old self).is_set_by(old @count, limits) { @is_set_by(old @count, limits) }
  claim every problem: Problem<N, C> {
    if (old self).is_solving(problem)
        and old @turn == side
        and problem.has_steps(outgoing)
        and problem.reversed().has_steps(incoming) {
      (if succeeds { @is_solving(problem) })
        and (if fails :negative_step(from, to) {
          problem.allows_negative_step_from_both_ends(from, to)
        })
    }
  }

  @expand(side, outgoing, incoming)
  @turn = @next_turn(limits)
}

// Expands one side's next node, and keeps the steps that were listed for it. It can't leave this to
// `Bidirectional.take_turn`, since the sides stop taking turns once the first route is known, and
// the node has to be read before pruning renumbers its label.
fn Varied.expand<N, C, E>(
  edit self,
  side: Direction,
  outgoing: fn(N) -> List<Step<N, C>> fails E,
  incoming: fn(N) -> List<Step<N, C>> fails E,
) {
  claim identical(self, Varied { ..old self, sides: @sides, seen: @seen })
  claim @expansions() == (old self).expansions() + 1
  claim never fails :overflow
  claim every problem: Problem<N, C> {
    if (old self).is_on_course(problem)
        and (old self).may_take(side, problem)
        and problem.has_steps(outgoing)
        and problem.reversed().has_steps(incoming) {
      (if succeeds { @is_on_course(problem) })
        and (if fails :negative_step(from, to) {
          problem.allows_negative_step_from_both_ends(from, to)
        })
    }
  }

  match side {
    :forward => {
      Expansion { label, steps } = @sides.expand_forward(outgoing)
      keep_cheapest(edit @seen, side, @sides.forward.node(label), steps)
    }
    :backward => {
      Expansion { label, steps } = @sides.expand_backward(incoming)
      keep_cheapest(edit @seen, side, @sides.backward.node(label), steps)
    }
  }

  // The survey needs only each node's cheapest way and the order of the labels, which this keeps.
  @sides.prune_if_cluttered(side)
}

fn keep_cheapest<N: Key + Copy + Owned, C: Cost>(
  edit seen: Map<(N, N), C>,
  side: Direction,
  node: N,
  steps: [Step<N, C>],
) {
  claim every problem: Problem<N, C> {
    if problem.has_all_of(old seen) and problem.lists_each(side, node, steps) {
      problem.has_all_of(seen)
    }
  }

  for step in steps {
    invariant every problem: Problem<N, C> {
      if problem.has_all_of(old seen) and problem.lists_each(side, node, steps) {
        problem.has_all_of(seen)
      }
    }

    pair: (N, N) = if side == :forward { (node, step.node) } else { (step.node, node) }
    edit least = seen.get_or_insert(pair, step.cost)
    if not least.is_at_most(step.cost) { least = step.cost }
  }
}

// Decides which side to expand next, and asks for the limits once the first route is known.
fn Varied.next_turn<N, C, E>(edit self, limits: fn(C) -> Limits<C> fails E) -> Direction? {
  claim if succeeds and (old self).is_set_by(@count, limits) { @is_set_by(@count, limits) }
  claim every problem: Problem<N, C> {
    if succeeds and (old self).is_on_course(problem) {
      @is_on_course(problem) and @may_take(result, problem)
    }
  }

  if @brief is none {
    if @sides.could_improve() { return @sides.turn }
    if @count == 1 { return none }
    first = try @sides.best_route()

    // A start that's a goal has no other route.
    if first.nodes.size == 1 { return none }
    @brief = Brief { limits: limits(first.cost), first }
  }

  Brief { first, limits: Limits { ceiling, overlap } } = try @brief
  if not (first.cost.is_at_most(ceiling) and C.zero().is_at_most(overlap)) { return none }
  if @sides.forward.has_next_within(ceiling, @goals) { return :forward }
  if @sides.backward.has_next_within(ceiling, @starts) { return :backward }
  none
}

fn Varied.finish(take self) -> Selection<N, C> fails SearchError<N> {
  claim if succeeds { result is not :paused(_) } else { fails :overflow }
  claim every problem: Problem<N, C> {
    if @is_solving(problem) and @turn is none {
      (if succeeds and result is :found(routes) {
        problem.has_cheapest_first(routes, @count)
          and (if routes.size > 1 {
            @brief is some(brief)
              and identical(routes[0], brief.first)
              and problem.has_variety(routes, brief.limits)
          })
      })
        and (if succeeds and result is :no_route { problem.has_no_path() })
        and (if fails { problem.allows_overflow_from_both_ends() })
    }
  }

  Varied { goals, count, sides, seen, brief, .. } = take self
  if count == 0 { return :found([]) }
  if brief is some(Brief { first, limits }) {
    survey = Survey { forward: sides.forward, backward: sides.backward, steps: seen, goals }
    return :found(survey.choose(first, limits, count))
  }

  if sides.answer() is some(only) { :found([only]) } else { :no_route }
}
