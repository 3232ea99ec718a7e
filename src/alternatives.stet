// Yen's algorithm, with Lawler's refinement. The routes that haven't been given yet are split into
// groups, by where they fork from one that has. Each group is searched for its cost, and then waits
// its turn. The cheapest is chosen and searched again for its route, and the rest of it is split in
// the same way. No route is in two groups, so none can be found twice.
//
// A group may have no route, and no end of nodes to look through. So its search has an allowance of
// its own, apart from the caller's budget. If that runs out, the search is cut short, and the group
// waits at the cost that it has got to. It's only searched again, with a larger allowance, if that
// comes to be the cheapest.

part of wayfinder

pub type Ranking<N: Key + Copy + Owned, C: Cost> =
  // The next route, and the search to resume for the one after it.
  | found(Route<N, C>, Alternatives<N, C>)
  // Every route has been given.
  | no_route
  | paused(Alternatives<N, C>)

// A call of `alternatives` that has paused, or has found a route.
pub type Alternatives<N: Key + Copy + Owned, C: Cost> {
  goals: Set<N>,
  branch: Branch<N, C>?,  // This is none once every group has been searched.
  waiting: Heap<WaitingGroup<N, C>> = Heap(),
  groups_queued: Int = 0,
  // The most nodes that one search has expanded, of those that kept within the next route's cost.
  reach: Size = 0,
  has_overflowed: Bool = false,
  asked: ProofOnly<List<N>> = proof_only([]),  // What the searches of finished groups asked about.
  given: ProofOnly<List<Route<N, C>>> = proof_only([]),
}

// The group of routes that begin with `stops[..=fork]`, and don't go next to any of `taken`. It
// keeps only the cheapest one's cost, since a whole route for each fork takes too much memory.
type WaitingGroup<N: Key + Copy + Owned, C: Cost> {
  stops: Frozen<List<Stop<N, C>>>,  // The route that it forks from.
  fork: Size,
  taken: Set<N>,
  cost: C,
  is_exact: Bool,    // Otherwise its search was cut short, and any route costs at least that much.
  expansions: Size,  // How many that search made.
  number: Int,
}
  claim @fork < @stops.size

// The search of such a group.
type Branch<N: Key + Copy + Owned, C: Cost> {
  stops: Frozen<List<Stop<N, C>>>,
  positions: Map<N, Int>,  // Where each node is in `stops`.
  fork: Size,
  taken: Set<N>,
  frontier: Frontier<N, C>,
  purpose: Purpose,
}
  claim @fork < @stops.size and indexes(@positions, @stops)

type Purpose =
  // To find the cost of this group, and then of each that forks further along the same route.
  | split
  // To find the cost of a group whose search was cut short.
  | retry
  // No other group is cheaper, so this one's route is the next to give.
  | chosen

// Why the search of a group stopped.
type Halt =
  // It's the chosen group, and this label is the goal of its route.
  | chosen_route(Size)
  // It's ready to wait, at the cost of a label that's a goal's or where it was cut short. With no
  // label, it has no route.
  | finished(Size?)
  // The caller's budget ran out.
  | paused

// How a call ends. A route comes as its goal's label, in the chosen group's search.
type Next = route(Size) | no_route | paused

// Returns the `count` cheapest loop-free routes, cheapest first, or all of them if there are fewer.
pub fn cheapest_routes<N: Key + Copy + Owned, C: Cost, E>(
  start: N,
  goals: [N],
  steps: fn(N) -> List<Step<N, C>> fails E,
  count: Size,
) -> List<Route<N, C>> fails E | SearchError<N> {
  claim if succeeds { result.size <= count }
  claim every problem: Problem<N, C> {
    if problem.is_plain() and problem.has_ends(start, goals) and problem.has_steps(steps) {
      (if succeeds {
        problem.has_ranking(result) and (result.size == count or problem.has_no_path_but(result))
      })
        and (if fails :negative_step(from, to) { problem.allows_negative_step(from, to) })
        and (if fails :overflow {
          any routes: List<Route<N, C>> {
            routes.size < count
              and problem.has_ranking(routes)
              and problem.allows_overflow_after(routes)
          }
        })
    }
  }

  claim if fails and always_answers(steps) { fails :negative_step(_, _) or fails :overflow }

  var routes = List<Route<N, C>>(), search = Alternatives<N, C>.new(start, goals)
  while routes.size < count {
    invariant routes.size <= count
    invariant every problem: Problem<N, C> {
      if problem.is_plain() and problem.has_ends(start, goals) and problem.has_steps(steps) {
        problem.has_ranking(routes)
          and search.is_solving(problem)
          and identical(search.routes_given(), routes[..])
      }
    }

    match search.resume(steps) {
      :found(route, rest) => {
        proof ranking_grows(routes, route)
        routes.push(route)
        search = rest
      }
      :no_route => break
      :paused(_) => panic("a search with no budget never pauses")
    }
  }

  routes
}

// Finds the cheapest route, as `dijkstra` does, with a search to resume for the next cheapest, and
// so on. No two have the same nodes in the same order. Each later route takes about one search for
// each node of the route before it, and those share the budget. Their size depends on how many
// nodes are within the route's cost of the start, and not on what lies beyond.
pub fn alternatives<N: Key + Copy + Owned, C: Cost, E>(
  start: N,
  goals: [N],
  steps: fn(N) -> List<Step<N, C>> fails E,
  budget: Size? = none,
) -> Ranking<N, C> fails E | SearchError<N> {
  claim if succeeds and result is :paused(search) {
    budget is some(limit) and search.expansions() == limit
  }

  claim if succeeds and result is :found(_, rest) and budget is some(limit) {
    rest.expansions() <= limit
  }

  claim every problem: Problem<N, C> {
    if problem.is_plain() and problem.has_ends(start, goals) and problem.has_steps(steps) {
      (if succeeds { allows_after(problem, [], result) })
        and (if fails :negative_step(from, to) { problem.allows_negative_step(from, to) })
        and (if fails :overflow { problem.allows_overflow_after([]) })
    }
  }

  claim if fails and always_answers(steps) { fails :negative_step(_, _) or fails :overflow }

  Alternatives<N, C>.new(start, goals).resume(steps, budget)
}

fn Alternatives.new(start: N, goals: [N]) -> Alternatives<N, C> {
  claim result.expansions() == 0 and result.given.size == 0
  claim every problem: Problem<N, C> {
    if problem.is_plain() and problem.has_ends(start, goals) { result.is_solving(problem) }
  }

  stops: List<Stop<N, C>> = [Stop { node: start, cost: C.zero() }]
  branch = Branch<N, C>.new(Frozen.of(stops), 0, Set(), :chosen)
  Alternatives { goals: Set.of(goals), branch }
}

// Looks for the next route, with a new budget. `steps` has to describe the same graph as before.
pub fn Alternatives.resume<N, C, E>(
  take self,
  steps: fn(N) -> List<Step<N, C>> fails E,
  budget: Size? = none,
) -> Ranking<N, C> fails E | SearchError<N> {
  claim if succeeds and result is :paused(search) {
    budget is some(limit) and search.expansions() == @expansions() + limit
  }

  claim if succeeds and result is :found(_, rest) and budget is some(limit) {
    rest.expansions() <= @expansions() + limit
  }

  claim every problem: Problem<N, C> {
    if @is_solving(problem) and problem.has_steps(steps) {
      (if succeeds { allows_after(problem, @routes_given(), result) })
        and (if fails :negative_step(from, to) { problem.allows_negative_step(from, to) })
        and (if fails :overflow { problem.allows_overflow_after(@routes_given()) })
    }
  }

  claim if fails and always_answers(steps) { fails :negative_step(_, _) or fails :overflow }

  var remaining = Budget { left: budget }
  match @search(edit remaining, steps) {
    :route(label) => {
      route = @give_route(label)
      :found(route, self)
    }
    :no_route => {
      proof nothing_is_left(self)
      if @has_overflowed { fail SearchError<N>.overflow }
      :no_route
    }
    :paused => :paused(self)
  }
}

// Returns the chosen group's route, and starts on the groups that the rest of it splits into.
fn Alternatives.give_route(edit self, goal: Size) -> Route<N, C> {
  proved require @branch is some(chosen) and chosen.has_route_to(goal, @goals)
  claim @expansions() == (old self).expansions() and identical(@given, old @given + [result])
  claim every problem: Problem<N, C> {
    if (old self).is_solving(problem) {
      problem.is_next(old @given, result) and @is_solving(problem)
    }
  }

  branch = @branch.take() else panic("a group has just been searched")
  stops = branch.stops[..branch.fork] + branch.frontier.stops(goal)
  spec found = Group<N, C> { stops, fork: branch.fork, taken: branch.taken }
  proof branch_finds_best(branch, goal, found)
  route = Route { nodes: stops.map(stop => copy stop.node), cost: copy branch.frontier.cost(goal) }
  if stops.get(branch.fork + 1) is some(next) {
    var taken = copy branch.taken
    taken.add(next.node)
    @branch = Branch.new(Frozen.of(stops), branch.fork, taken, :split)
  }

  @reach = max(@reach, branch.frontier.expansions)
  @asked = proof_only(@asked + branch.frontier.asked)
  @given = proof_only(@given + [route])
  prove every problem: Problem<N, C> {
    if (old self).is_solving(problem) {
      problem.is_next(old @given, route) and @is_solving(problem)
    }
  } by {
    chosen_is_next(old self, problem, branch, found, route)
    rest_is_split(problem, found, @branch)
    giving_keeps_accounts(old self, self, problem, branch, route)
  }

  route
}

// Finds the cost of each group that isn't waiting yet, and then the chosen group's goal.
fn Alternatives.search<N, C, E>(
  edit self,
  edit budget: Budget,
  steps: fn(N) -> List<Step<N, C>> fails E,
) -> Next fails E | SearchError<N> {
  claim if old budget.left is some(limit) { @expansions() <= (old self).expansions() + limit }
  claim if succeeds {
    budget.has_spent(old budget, @expansions() - (old self).expansions())
  }

  claim if succeeds {
    match result {
      :route(label) => @branch is some(chosen) and chosen.has_route_to(label, @goals)
      :no_route => @branch is none and @waiting.items().size == 0
      :paused => budget.left == 0
    }
  }

  claim identical(@given, old @given)
  claim never fails :overflow
  claim if fails and always_answers(steps) { fails :negative_step(_, _) }
  claim every problem: Problem<N, C> {
    if (old self).is_solving(problem) and problem.has_steps(steps) {
      (if succeeds { @is_solving(problem) })
        and (if fails :negative_step(from, to) { problem.allows_negative_step(from, to) })
    }
  }

  loop {
    invariant budget.has_spent(old budget, @expansions() - (old self).expansions())
    invariant identical(@given, old @given)
    invariant every problem: Problem<N, C> {
      if (old self).is_solving(problem) and problem.has_steps(steps) { @is_solving(problem) }
    }

    if @branch is none { @choose_cheapest() }
    spec earlier = self
    edit branch = @branch else return :no_route
    halt = branch.search_within_allowance(@goals, @reach, edit budget, steps)
    proof searching_keeps_accounts(earlier, self)
    match halt {
      :chosen_route(goal) => return :route(goal)
      :finished(last) => @finish_group(last)
      :paused => return :paused
    }
  }
}

// Starts to search the cheapest waiting group again, if there is one.
fn Alternatives.choose_cheapest(edit self) {
  proved require @branch is none
  claim @expansions() == (old self).expansions() and identical(@given, old @given)
  claim if @branch is none { @waiting.items().size == 0 }
  claim every problem: Problem<N, C> {
    if (old self).is_solving(problem) { @is_solving(problem) }
  }

  proof waiting_groups_are_ranked(@waiting.items())
  best = @waiting.pop(ranks_before) else return
  spec chosen = best
  WaitingGroup { stops, fork, taken, is_exact, expansions, .. } = take best

  // No route that's left is cheaper than this, so its search kept within the next one's cost.
  @reach = max(@reach, expansions)
  @branch = Branch.new(stops, fork, taken, if is_exact { :chosen } else { :retry })
  proof choosing_keeps_accounts(old self, self, chosen)
}

// Has the group wait its turn, if its search stopped at a label, and moves on.
fn Alternatives.finish_group(edit self, last: Size?) {
  proved require @branch is some(searched)
    and searched.has_stopped_at(last, @goals)
    and (last is none or searched.purpose != :chosen)
  claim @expansions() == (old self).expansions() and identical(@given, old @given)
  claim every problem: Problem<N, C> {
    if (old self).is_solving(problem) { @is_solving(problem) }
  }

  edit branch = @branch else panic("a group has just been searched")
  spec searched = branch
  if last is some(label) {
    queued = branch.as_waiting(label, @goals, @groups_queued)
    proof waiting_groups_are_ranked(@waiting.items() + [queued])
    spec found = queued
    @waiting.push(queued, ranks_before)
    proof waiting_group_is_kept(@waiting.items(), (old @waiting).items(), found)
    @groups_queued += 1
  } else {
    prove every problem: Problem<N, C> {
      if (old self).is_solving(problem) { searched.has_found_nothing(problem) }
    } by {
      exhausted_group_is_empty(searched, problem)
    }

    if branch.frontier.has_overflowed { @has_overflowed = true }
  }

  @asked = proof_only(@asked + branch.frontier.asked)
  if not branch.move_fork() { @branch = none }
  prove every problem: Problem<N, C> {
    if (old self).is_solving(problem) {
      searched.is_solving(problem) and (if @branch is some(next) { next.is_solving(problem) })
    }
  }

  prove every problem: Problem<N, C> {
    if (old self).is_solving(problem) { are_right(@waiting.items(), problem) }
  }

  prove every problem: Problem<N, C> {
    if (old self).is_solving(problem) { @accounts_for_paths(problem) }
  } by {
    finishing_keeps_accounts(old self, self, problem, searched, last is none)
  }
}

// Of two groups that tie, the one that was found first is given first.
fn ranks_before<N: Key + Copy + Owned, C: Cost>(
  a: WaitingGroup<N, C>,
  b: WaitingGroup<N, C>,
) -> Bool {
  if not b.cost.is_at_most(a.cost) { return true }
  a.number < b.number and a.cost.is_at_most(b.cost)
}

// The search begins at the cost of getting to the fork, since costs can't be subtracted.
fn Branch.new(
  take stops: Frozen<List<Stop<N, C>>>,
  fork: Size,
  take taken: Set<N>,
  purpose: Purpose,
) -> Branch<N, C> {
  require fork < stops.size
  claim identical(result.group(), Group { stops: stops.value, fork, taken })
  claim result.purpose == purpose and result.frontier.asked.size == 0
  claim every problem: Problem<N, C> {
    if problem.direction == :forward { result.frontier.is_solving(problem.within(result.group())) }
  }

  var positions = Map<N, Int>()
  for position, stop in stops {
    invariant indexes(positions, stops[..position])

    positions[stop.node] = position
  }

  frontier = Frontier<N, C>.forward_from(stops[fork].node, stops[fork].cost)
  Branch { stops, positions, fork, taken, frontier, purpose }
}

// How many more nodes the search may expand, or none if it's sure to find the next route. Each may
// have twice the reach, so a group that's retried gets at least twice as far as it did before.
fn Branch.allowance(self, reach: Size) -> Size? {
  if @purpose == :chosen { none } else { Size(2 * reach - @frontier.expansions) }
}

// Searches until the group's allowance or the caller's budget runs out, and says which.
fn Branch.search_within_allowance<N, C, E>(
  edit self,
  goals: Set<N>,
  reach: Size,
  edit budget: Budget,
  steps: fn(N) -> List<Step<N, C>> fails E,
) -> Halt fails E | SearchError<N> {
  var part = budget.lend(@allowance(reach))
  progress = @search(goals, edit part, steps)
  budget.take_back(part)
  match progress {
    :reached(goal) => if @purpose == :chosen { :chosen_route(goal) } else { :finished(goal) }
    :exhausted => :finished(none)
    :out_of_budget(next) => if @allowance(reach) == 0 { :finished(next) } else { :paused }
  }
}

// Searches the graph without the nodes that lead to the fork, or the steps already taken from it.
fn Branch.search<N, C, E>(
  edit self,
  goals: Set<N>,
  edit budget: Budget,
  steps: fn(N) -> List<Step<N, C>> fails E,
) -> Progress fails E | SearchError<N> {
  claim identical(self, Branch { ..old self, frontier: @frontier })
  claim budget.has_spent(old budget, @frontier.asked.size - old @frontier.asked.size)
  claim if succeeds {
    match result {
      :reached(label) => label < @frontier.label_count()
        and @frontier.is_first(label)
        and goals.has(@frontier.node(label))
      :exhausted => goals.is_empty() or @frontier.is_drained()
      :out_of_budget(label) => budget.left == 0 and @has_stopped_at(label, goals)
    }
  }

  claim never fails :overflow
  claim if fails and always_answers(steps) { fails :negative_step(_, _) }
  claim every problem: Problem<N, C> {
    if (old self).is_solving(problem) and problem.has_steps(steps) and problem.goals == goals {
      (if succeeds { @is_solving(problem) })
        and (if fails :negative_step(from, to) { problem.allows_negative_step(from, to) })
    }
  }

  proof branch_fails_truly(self)
  prove every problem: Problem<N, C> {
    if @is_solving(problem) {
      @frontier.is_solving(problem.within(@group()))
        and problem.within(@group()).has_no_estimates()
        and problem.within(@group()).direction == :forward
        and problem.within(@group()).has_estimates(_ => C.zero())
        and identical(problem.within(@group()).goals, problem.goals)
        and has_no_repeats(nodes_of(@stops))
    }
  }

  // So the closure below lists the steps of the group's problem.
  prove every problem: Problem<N, C> {
    every node: N {
      if @is_solving(problem)
          and problem.has_steps(steps)
          and allowed_steps(node, steps, @stops, @positions, @fork, @taken) returns allowed {
        identical(allowed[..], problem.within(@group()).steps_from(node))
      }
    }
  }

  var known: Size? = none  // Its goals never change, so none was reached before it became one.
  progress = @frontier.search(
    goals,
    edit known,
    edit budget,
    node => allowed_steps(node, steps, @stops, @positions, @fork, @taken),
    _ => C.zero(),
  )

  // The frontier is still on the group's problem, and the rest of the branch is as it was.
  prove every problem: Problem<N, C> {
    if (old self).is_solving(problem) and problem.has_steps(steps) and problem.goals == goals {
      @is_solving(problem)
    }
  } by {
    prove (old @frontier).is_solving(problem.within((old self).group()))
    prove @frontier.is_solving(problem.within((old self).group()))
  }

  progress
}

// Lists a node's steps, but not those to nodes before the fork, or those already taken from it. A
// negative step stays in, wherever it leads, for the search to report.
fn allowed_steps<N: Key + Copy + Owned, C: Cost, E>(
  node: N,
  steps: fn(N) -> List<Step<N, C>> fails E,
  stops: [Stop<N, C>],
  positions: Map<N, Int>,
  fork: Size,
  taken: Set<N>,
) -> List<Step<N, C>> fails E {
  require fork < stops.size
  spec group = Group<N, C> { stops, fork, taken }
  claim if always_answers(steps) { succeeds }
  claim every problem: Problem<N, C> {
    if succeeds
        and problem.has_steps(steps)
        and indexes(positions, stops)
        and has_no_repeats(nodes_of(stops)) {
      identical(result[..], group.allowed(node, problem.steps_from(node)))
    }
  }

  prove if indexes(positions, stops) and has_no_repeats(nodes_of(stops)) {
    every other: N {
      group.is_behind(other) == (positions.get(other) is some(position) and position < fork)
    }
  }

  var allowed = steps(node)
  is_fork = node == stops[fork].node
  allowed.retain(step => {
    is_behind = positions.get(step.node) is some(position) and position < fork
    is_barred = is_behind or is_fork and taken.has(step.node)
    not is_barred or not C.zero().is_at_most(step.cost)
  })

  allowed
}

fn Branch.as_waiting(self, label: Size, goals: Set<N>, number: Int) -> WaitingGroup<N, C> {
  proved require label < @frontier.label_count() and @frontier.is_first(label)
  claim identical(result.group(), @group())
  claim every problem: Problem<N, C> {
    if @is_solving(problem) and problem.goals == goals { result.is_right(problem) }
  }

  queued = WaitingGroup {
    stops: @stops,
    fork: @fork,
    taken: @taken,
    cost: @frontier.cost(label),
    is_exact: goals.has(@frontier.node(label)),
    expansions: @frontier.expansions,
    number,
  }

  proof waiting_group_is_right(self, label, queued)
  queued
}

// Moves the fork one step along the route. Returns false if the route has no group left to search.
fn Branch.move_fork(edit self) -> Bool {
  claim if result { @frontier.asked.size == 0 }
  claim every problem: Problem<N, C> {
    every nodes: List<N> {
      if (old self).is_solving(problem) and problem.has_direct_path(nodes) {
        one_if((old self).has_later(nodes)) == if result { @homes(nodes) } else { 0 }
      }
    }
  }

  claim every problem: Problem<N, C> {
    if (old self).is_solving(problem) { @is_solving(problem) }
  }

  proof later_groups_split(self)
  if @purpose != :split or @fork + 2 >= @stops.size { return false }

  @fork += 1
  @taken = Set.of([@stops[@fork + 1].node])
  @frontier = Frontier.forward_from(@stops[@fork].node, @stops[@fork].cost)
  true
}
