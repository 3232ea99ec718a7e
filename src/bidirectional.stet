// The search that works from both ends, until they meet.

part of wayfinder

// A call of `bidirectional` that has paused.
pub type Bidirectional<N: Key + Copy + Owned, C: Cost> {
  forward: Frontier<N, C>,
  backward: Frontier<N, C>,
  // The sides take strict turns, so the search ends if either of them has only so far to go.
  turn: Direction = :forward,
  best: Meeting<C>? = none,
}

// A label from each side for the same node, and the cost of the route that they make.
type Meeting<C> { forward: Size, backward: Size, cost: C }

// Like `dijkstra`, but it also searches back from the goals, which often expands far fewer nodes.
// `incoming` lists the steps into a node, each with the node that it comes from, and has to
// describe the same graph as `outgoing`. A call of either counts against the budget.
pub fn bidirectional<N: Key + Copy + Owned, C: Cost, E>(
  start: N,
  goals: [N],
  outgoing: fn(N) -> List<Step<N, C>> fails E,
  incoming: fn(N) -> List<Step<N, C>> fails E,
  budget: Size? = none,
) -> Outcome<N, C, Bidirectional<N, C>> fails E | SearchError<N> {
  claim if succeeds and result is :paused(search) {
    budget is some(limit) and search.expansions() == limit
  }

  claim every problem: Problem<N, C> {
    if problem.is_two_way()
        and problem.has_ends(start, goals)
        and problem.has_steps(outgoing)
        and problem.reversed().has_steps(incoming) {
      (if succeeds { problem.allows_from_both_ends(result) })
        and (if succeeds and result is :paused(search) { search.is_solving(problem) })
        and (if fails :overflow { problem.allows_overflow_from_both_ends() })
        and (if fails :negative_step(from, to) {
          problem.allows_negative_step_from_both_ends(from, to)
        })
    }
  }

  claim if fails and always_answers(outgoing) and always_answers(incoming) {
    fails :negative_step(_, _) or fails :overflow
  }

  claim if succeeds {
    Bidirectional<N, C>.new(start, goals).foretells(result, outgoing, incoming)
  } else {
    Bidirectional<N, C>.new(start, goals)
      .ends_in(if fails :overflow { :overflow } else { :failed }, outgoing, incoming)
  }

  Bidirectional<N, C>.new(start, goals).resume(outgoing, incoming, budget)
}

internal fn Bidirectional.new(start: N, goals: [N]) -> Bidirectional<N, C> {
  claim result.expansions() == 0
  claim every problem: Problem<N, C> {
    if problem.is_two_way() and problem.has_ends(start, goals) { result.is_solving(problem) }
  }

  var search = Bidirectional<N, C> {
    forward: Frontier.forward_from(start, C.zero()),
    backward: Frontier.backward_from(goals),
  }

  prove every problem: Problem<N, C> {
    if problem.is_two_way() and problem.has_ends(start, goals) {
      search.has_kept_best((0, search.backward.label_count()))
    }
  } by {
    no_cost_is_negative(search.forward, problem)
    no_cost_is_negative(search.backward, problem.reversed())
  }

  if search.backward.label_of(start) is some(goal) { search.meet(origin_label, goal) }
  search
}

// Carries on with a new budget. The functions have to describe the same graph as before.
pub fn Bidirectional.resume<N, C, E>(
  take self,
  outgoing: fn(N) -> List<Step<N, C>> fails E,
  incoming: fn(N) -> List<Step<N, C>> fails E,
  budget: Size? = none,
) -> Outcome<N, C, Bidirectional<N, C>> fails E | SearchError<N> {
  claim if succeeds and result is :paused(search) {
    budget is some(limit) and search.expansions() == @expansions() + limit
  }

  claim every problem: Problem<N, C> {
    if @is_solving(problem)
        and problem.has_steps(outgoing)
        and problem.reversed().has_steps(incoming) {
      (if succeeds { problem.allows_from_both_ends(result) })
        and (if succeeds and result is :paused(search) { search.is_solving(problem) })
        and (if fails :overflow { problem.allows_overflow_from_both_ends() })
        and (if fails :negative_step(from, to) {
          problem.allows_negative_step_from_both_ends(from, to)
        })
    }
  }

  claim if fails and always_answers(outgoing) and always_answers(incoming) {
    fails :negative_step(_, _) or fails :overflow
  }

  claim every first: Bidirectional<N, C> {
    if first.comes_to(self, outgoing, incoming) {
      if succeeds {
        first.foretells(result, outgoing, incoming)
      } else {
        first.ends_in(if fails :overflow { :overflow } else { :failed }, outgoing, incoming)
      }
    }
  }

  var remaining = Budget { left: budget }
  if not @search(edit remaining, outgoing, incoming) { return :paused(self) }

  // The claims above would allow a call that ignored its budget, and never paused.
  prove if budget is some(limit) { @expansions() <= (old self).expansions() + limit }
  if @answer() is some(route) { :found(route) } else { :no_route }
}

// Returns the route of a search that has ended, or none if there isn't one.
fn Bidirectional.answer(self) -> Route<N, C>? fails SearchError<N> {
  if @best_route() is some(route) { return route }

  proof if @has_settled() { no_meeting_is_right(self) }
  if @forward.has_tried_everything() or @backward.has_tried_everything() { return none }
  fail SearchError<N>.overflow
}

// Returns the route through the best meeting, if the sides have met.
fn Bidirectional.best_route(self) -> Route<N, C>? {
  meeting = try @best
  route = @route(meeting)
  proof if @has_settled() { meeting_is_right(self, meeting, route) }
  route
}

// Expands nodes until no route could beat the best. Returns false if the budget runs out first.
fn Bidirectional.search<N, C, E>(
  edit self,
  edit budget: Budget,
  outgoing: fn(N) -> List<Step<N, C>> fails E,
  incoming: fn(N) -> List<Step<N, C>> fails E,
) -> Bool fails E | SearchError<N> {
  claim budget.has_spent(old budget, @expansions() - (old self).expansions())
  claim if succeeds and not result { budget.left == 0 }
  claim if succeeds and result { @has_settled() }
  claim never fails :overflow
  claim if fails and always_answers(outgoing) and always_answers(incoming) {
    fails :negative_step(_, _)
  }

  claim every problem: Problem<N, C> {
    if (old self).is_solving(problem)
        and problem.has_steps(outgoing)
        and problem.reversed().has_steps(incoming) {
      (if succeeds { @is_solving(problem) })
        and (if fails :negative_step(from, to) {
          problem.allows_negative_step_from_both_ends(from, to)
        })
    }
  }

  claim if succeeds { @is_tidy() }
  claim every first: Bidirectional<N, C> {
    if first.comes_to(old self, outgoing, incoming) {
      if succeeds {
        first.comes_to(self, outgoing, incoming)
      } else {
        first.ends_in(:failed, outgoing, incoming)
      }
    }
  }

  while @could_improve() {
    invariant budget.has_spent(old budget, @expansions() - (old self).expansions())
    invariant every problem: Problem<N, C> {
      if (old self).is_solving(problem)
          and problem.has_steps(outgoing)
          and problem.reversed().has_steps(incoming) {
        @is_solving(problem)
      }
    }

    invariant every first: Bidirectional<N, C> {
      if first.comes_to(old self, outgoing, incoming) { first.comes_to(self, outgoing, incoming) }
    }

    prove every first: Bidirectional<N, C> {
      if first.comes_to(old self, outgoing, incoming) { first.comes_to(self, outgoing, incoming) }
    }

    if not budget.spend() { return false }
    @take_turn(outgoing, incoming)
  }

  true
}

fn Bidirectional.take_turn<N, C, E>(
  edit self,
  outgoing: fn(N) -> List<Step<N, C>> fails E,
  incoming: fn(N) -> List<Step<N, C>> fails E,
) {
  side = @turn
  match side {
    :forward => @expand_forward(outgoing)
    :backward => @expand_backward(incoming)
  }

  @prune_if_cluttered(side)
}

// Only the side that has just grown needs this. It may renumber that side's labels.
fn Bidirectional.prune_if_cluttered(edit self, side: Direction) {
  match side {
    :forward => if @forward.is_cluttered() { @prune_forward() }
    :backward => if @backward.is_cluttered() { @prune_backward() }
  }
}

// The best meeting keeps its labels even if they've been beaten, since a cheaper half needn't make
// a cheaper whole.
fn Bidirectional.prune_forward(edit self) {
  claim @expansions() == (old self).expansions()
  claim every problem: Problem<N, C> {
    (if (old self).is_solving(problem) { @is_solving(problem) })
      and (if (old self).is_sound(problem) { @is_sound(problem) })
  }

  plan = @forward.prune(@best?.forward)
  if edit @best is some(best) { best.forward = plan.numbers[best.forward] }
  proof pruning_keeps_solving(old @forward, @forward, plan)
  proof pruning_ahead_keeps_meetings(old @forward, @forward, plan, @backward, @best_cost())
}

fn Bidirectional.prune_backward(edit self) {
  claim @expansions() == (old self).expansions()
  claim every problem: Problem<N, C> {
    (if (old self).is_solving(problem) { @is_solving(problem) })
      and (if (old self).is_sound(problem) { @is_sound(problem) })
  }

  plan = @backward.prune(@best?.backward)
  if edit @best is some(best) { best.backward = plan.numbers[best.backward] }
  proof pruning_keeps_solving(old @backward, @backward, plan)
  proof pruning_keeps_beginning(old @backward, @backward, plan)
  proof pruning_behind_keeps_meetings(old @backward, @backward, plan, @forward, @best_cost())
}

// The first meeting needn't be the best. A route that hasn't been met yet passes through a node in
// each queue, so it costs at least the sum of their fronts.
fn Bidirectional.could_improve(edit self) -> Bool {
  claim @expansions() == (old self).expansions()
  claim result == not @has_settled()
  claim @is_tidy() and (if (old self).is_tidy() { identical(self, old self) })
  claim every problem: Problem<N, C> {
    if (old self).is_solving(problem) {
      @is_solving(problem) and (if result { @may_go_on(problem) })
    }
  }

  ahead = @forward.next() else return false
  behind = @backward.next() else return false
  proof fronts_may_go_on(self, ahead, behind)
  best = @best else return true
  @forward.cost(ahead).plus(@backward.cost(behind)) is some(least)
    and not best.cost.is_at_most(least)
}

fn Bidirectional.expand_forward<N, C, E>(
  edit self,
  outgoing: fn(N) -> List<Step<N, C>> fails E,
) -> ignorable Expansion<N, C> {
  claim @expansions() == (old self).expansions() + 1
  claim never fails :overflow
  claim if fails and always_answers(outgoing) { fails :negative_step(_, _) }
  claim every problem: Problem<N, C> {
    if (old self).is_solving(problem)
        and (old self).may_go_on(problem)
        and problem.has_steps(outgoing) {
      (if succeeds { @is_solving(problem) })
        and (if fails :negative_step(from, to) { problem.allows_negative_step(from, to) })
    }
  }

  claim if succeeds { result.label < @forward.label_count() }
  claim every problem: Problem<N, C> {
    if (old self).is_sound(problem)
        and (old @forward).may_go_on(problem)
        and problem.has_steps(outgoing) {
      (if succeeds {
        @is_sound(problem)
          and problem.lists_each(:forward, @forward.node(result.label), result.steps)
      }) and (if fails :negative_step(from, to) { problem.allows_negative_step(from, to) })
    }
  }

  first_new = @forward.label_count()
  expansion = @forward.expand(outgoing, _ => C.zero())
  proof has_grown(old self, self)
  spec grown = self
  for label in first_new..@forward.label_count() {
    // Meeting changes only `best`.
    invariant identical(self, Bidirectional { ..grown, best: @best })
    invariant if grown.has_kept_best((old self).label_counts()) {
      @has_kept_best((label, @backward.label_count()))
    }

    if @backward.label_of(@forward.node(label)) is some(other) { @meet(label, other) }
    proof if grown.has_kept_best((old self).label_counts()) {
      forward_label_has_met(@forward, @backward, label, @best_cost())
    }
  }

  @turn = :backward
  expansion
}

fn Bidirectional.expand_backward<N, C, E>(
  edit self,
  incoming: fn(N) -> List<Step<N, C>> fails E,
) -> ignorable Expansion<N, C> {
  claim @expansions() == (old self).expansions() + 1
  claim never fails :overflow
  claim if fails and always_answers(incoming) { fails :negative_step(_, _) }
  claim every problem: Problem<N, C> {
    if (old self).is_solving(problem)
        and (old self).may_go_on(problem)
        and problem.reversed().has_steps(incoming) {
      (if succeeds { @is_solving(problem) })
        and (if fails :negative_step(from, to) {
          problem.reversed().allows_negative_step(from, to)
        })
    }
  }

  claim if succeeds { result.label < @backward.label_count() }
  claim every problem: Problem<N, C> {
    if (old self).is_sound(problem)
        and (old @backward).may_go_on(problem.reversed())
        and problem.reversed().has_steps(incoming) {
      (if succeeds {
        @is_sound(problem)
          and problem.lists_each(:backward, @backward.node(result.label), result.steps)
      })
        and (if fails :negative_step(from, to) {
          problem.reversed().allows_negative_step(from, to)
        })
    }
  }

  first_new = @backward.label_count()
  expansion = @backward.expand(incoming, _ => C.zero())
  proof has_grown(old self, self)
  spec grown = self
  for label in first_new..@backward.label_count() {
    // Meeting changes only `best`.
    invariant identical(self, Bidirectional { ..grown, best: @best })
    invariant if grown.has_kept_best((old self).label_counts()) {
      @has_kept_best((@forward.label_count(), label))
    }

    if @forward.label_of(@backward.node(label)) is some(other) { @meet(other, label) }
    proof if grown.has_kept_best((old self).label_counts()) {
      backward_label_has_met(@forward, @backward, label, @best_cost())
    }
  }

  proof growth_keeps_beginning(old @backward, @backward)

  // Each step into this node is also a step out of another.
  proof steps_back_are_listed(@backward.node(expansion.label), expansion.steps)
  @turn = :forward
  expansion
}

// Keeps the meeting if it beats the best so far.
fn Bidirectional.meet(edit self, forward: Size, backward: Size) {
  proved require forward < @forward.label_count() and backward < @backward.label_count()
  proved require @forward.node(forward) == @backward.node(backward)
  claim identical(self, Bidirectional { ..old self, best: @best })
  claim every counts: (Int, Int) {
    if (old self).has_kept_best(counts) and forward <= counts.0 and backward <= counts.1 {
      @has_kept_best(counts)
        and is_no_more(@best_cost(), @forward.joined(forward, @backward, backward))
    }
  }

  cost = @forward.cost(forward).plus(@backward.cost(backward)) else return
  if @best is some(best) and best.cost.is_at_most(cost) { return }
  proof better_meeting_is_first(@forward, @backward, forward, backward, @best_cost(), cost)
  @best = Meeting { forward, backward, cost }
}

fn Bidirectional.route(self, meeting: Meeting<C>) -> Route<N, C> {
  claim @forward.joins_into(meeting.forward, @backward, meeting.backward, result)
    and identical(result.cost, meeting.cost)

  var nodes = @forward.route(meeting.forward).nodes
  _ = nodes.pop()  // Both halves have the node where they meet.
  nodes.append(@backward.route(meeting.backward).nodes.reversed())
  Route { nodes, cost: meeting.cost }
}
