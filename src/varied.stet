// The search for routes that really differ. A bidirectional search finds the first. Each of its
// sides then goes on as far as the ceiling, and survey.stet chooses the rest from what they saw.

part of wayfinder

// What each varied route after the first has to keep to. A limit that's negative or NaN admits no
// route, and an infinite one is no limit.
pub data Limits<C> {
  ceiling: C,  // The most that the route may cost.
  overlap: C,  // The most that the steps which it shares with any one earlier route may cost.
}

pub type Selection<N: Key + Copy + Owned, C: Cost> =
  // The routes, cheapest first. There's at least one, unless the count was 0.
  | found(List<Route<N, C>>)
  | no_route
  | paused(Varied<N, C>)

// A call of `varied_routes` that has paused.
pub type Varied<N: Key + Copy + Owned, C: Cost> {
  starts: Set<N>,  // Just the start, which is to the backward side as the goals are to the forward.
  goals: Set<N>,
  count: Size,
  sides: Bidirectional<N, C>,
  seen: Map<(N, N), C> = Map(),  // The cheapest step that was listed from one node to another.
  brief: Brief<N, C>? = none,
  turn: Direction? = none,  // The side to expand next, or none if there's nothing left to ask.
}

// The first route, and the limits that the caller set by its cost.
type Brief<N, C> { first: Route<N, C>, limits: Limits<C> }

// Finds a cheapest route, and then others that differ from it and from each other, up to `count` in
// all. `limits` is given the first one's cost. Each later route is the cheapest way to some node,
// one step, and the cheapest way on to a goal, so none makes two separate detours.
//
// `outgoing`, `incoming` and `budget` are as for `bidirectional`. Each function is asked about a
// node at most once.
pub fn varied_routes<N: Key + Copy + Owned, C: Cost, E>(
  start: N,
  goals: [N],
  outgoing: fn(N) -> List<Step<N, C>> fails E,
  incoming: fn(N) -> List<Step<N, C>> fails E,
  count: Size,
  limits: fn(C) -> Limits<C> fails E,
  budget: Size? = none,
) -> Selection<N, C> fails E | SearchError<N> {
  claim if succeeds and result is :paused(search) {
    budget is some(limit) and search.expansions() == limit
  }

  claim if succeeds {
    Varied<N, C>.new(start, goals, count).foretells(result, outgoing, incoming, limits)
  } else {
    Varied<N, C>.new(start, goals, count)
      .ends_in(if fails :overflow { :overflow } else { :failed }, outgoing, incoming, limits)
  }

  Varied<N, C>.new(start, goals, count).resume(outgoing, incoming, limits, budget)
}

internal fn Varied.new(start: N, goals: [N], count: Size) -> Varied<N, C> {
  claim result.expansions() == 0

  var sides = Bidirectional<N, C>.new(start, goals)
  turn: Direction? = if count > 0 and sides.could_improve() { sides.turn } else { none }
  Varied { starts: Set.of([start]), goals: Set.of(goals), count, sides, turn }
}

// Carries on with a new budget. The functions have to give the same answers as before.
pub fn Varied.resume<N, C, E>(
  take self,
  outgoing: fn(N) -> List<Step<N, C>> fails E,
  incoming: fn(N) -> List<Step<N, C>> fails E,
  limits: fn(C) -> Limits<C> fails E,
  budget: Size? = none,
) -> Selection<N, C> fails E | SearchError<N> {
  claim if succeeds and result is :paused(search) {
    budget is some(limit) and search.expansions() == @expansions() + limit
  }

  claim every first: Varied<N, C> {
    if first.comes_to(self, outgoing, incoming, limits) {
      if succeeds {
        first.foretells(result, outgoing, incoming, limits)
      } else {
        first.ends_in(if fails :overflow { :overflow } else { :failed }, outgoing, incoming, limits)
      }
    }
  }

  var allowance = Budget { left: budget }
  while @turn is some(side) {
    invariant allowance.has_spent(Budget { left: budget }, @expansions() - (old self).expansions())
    invariant every first: Varied<N, C> {
      if first.comes_to(old self, outgoing, incoming, limits) {
        first.comes_to(self, outgoing, incoming, limits)
      }
    }

    if not allowance.spend() { return :paused(self) }
    @take_turn(side, outgoing, incoming, limits)
  }

  // The claims above would allow a call that ignored its budget, and never paused.
  prove if budget is some(limit) { @expansions() <= (old self).expansions() + limit }
  @finish()
}

fn Varied.take_turn<N, C, E>(
  edit self,
  side: Direction,
  outgoing: fn(N) -> List<Step<N, C>> fails E,
  incoming: fn(N) -> List<Step<N, C>> fails E,
  limits: fn(C) -> Limits<C> fails E,
) {
  claim @expansions() == (old self).expansions() + 1
  claim never fails :overflow

  @expand(side, outgoing, incoming)
  @turn = @next_turn(limits)
}

// Expands one side's next node, and keeps the steps that were listed for it.
fn Varied.expand<N, C, E>(
  edit self,
  side: Direction,
  outgoing: fn(N) -> List<Step<N, C>> fails E,
  incoming: fn(N) -> List<Step<N, C>> fails E,
) {
  match side {
    :forward => {
      Expansion { label, steps } = @sides.expand_forward(outgoing)
      for step in steps {
        keep_cheapest(edit @seen, (@sides.forward.node(label), step.node), step.cost)
      }
    }
    :backward => {
      Expansion { label, steps } = @sides.expand_backward(incoming)
      for step in steps {
        keep_cheapest(edit @seen, (step.node, @sides.backward.node(label)), step.cost)
      }
    }
  }
}

fn keep_cheapest<N: Key + Copy + Owned, C: Cost>(edit seen: Map<(N, N), C>, pair: (N, N), cost: C) {
  edit least = seen.get_or_insert(pair, cost)
  if not least.is_at_most(cost) { least = cost }
}

// Decides which side to expand next, and asks for the limits once the first route is known.
fn Varied.next_turn<N, C, E>(edit self, limits: fn(C) -> Limits<C> fails E) -> Direction? {
  if @count == 0 { return none }
  if @brief is none {
    if @sides.could_improve() { return @sides.turn }
    first = @sides.route(try @sides.best)

    // A start that's a goal has no other route.
    if @count == 1 or first.nodes.size == 1 { return none }
    @brief = Brief { limits: limits(first.cost), first }
  }

  Brief { first, limits: Limits { ceiling, overlap } } = try @brief
  if not (first.cost.is_at_most(ceiling) and C.zero().is_at_most(overlap)) { return none }
  if @sides.forward.has_next_within(ceiling, @goals) { return :forward }
  if @sides.backward.has_next_within(ceiling, @starts) { return :backward }
  none
}

fn Varied.finish(take self) -> Selection<N, C> fails SearchError<N> {
  Varied { goals, count, sides, seen, brief, .. } = take self
  if count == 0 { return :found([]) }
  if brief is some(Brief { first, limits }) {
    survey = Survey { forward: sides.forward, backward: sides.backward, steps: seen, goals }
    return :found(survey.choose(first, limits, count))
  }

  if sides.best is some(meeting) { return :found([sides.route(meeting)]) }
  if sides.forward.has_tried_everything() or sides.backward.has_tried_everything() {
    return :no_route
  }

  fail SearchError<N>.overflow
}
