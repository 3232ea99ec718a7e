// Yen's algorithm, with Lawler's refinement. The routes that haven't been given yet are split into
// groups, by where they fork from one that has. The cheapest of each group is a candidate, and when
// one is given, the rest of its group is split in the same way. No route is in two groups, so none
// can be found twice.

part of wayfinder

pub type Ranking<N: Key + Copy + Owned, C: Cost> =
  // The next route, and the search to resume for the one after it.
  | found(Route<N, C>, Alternatives<N, C>)
  // Every route has been given.
  | no_route
  | paused(Alternatives<N, C>)

// A call of `alternatives` that has paused, or has found a route.
pub type Alternatives<N: Key + Copy + Owned, C: Cost> {
  goals: Set<N>,
  branch: Branch<N, C>?,  // This is none once every group has been searched.
  candidates: Heap<Candidate<N, C>> = Heap(),
  candidates_found: Int = 0,
  has_overflowed: Bool = false,
  asked: ProofOnly<List<N>> = proof_only([]),  // What the searches of finished groups asked about.
}

// The cheapest of the routes that begin with `stops[..=fork]`, and don't go next to any of `taken`.
type Candidate<N: Key, C> { stops: List<Stop<N, C>>, fork: Size, taken: Set<N>, number: Int }

// The search for such a candidate, which forks from the latest route.
type Branch<N: Key + Copy + Owned, C: Cost> {
  stops: List<Stop<N, C>>,
  positions: Map<N, Int>,  // Where each node is in `stops`.
  fork: Size,
  taken: Set<N>,
  frontier: Frontier<N, C>,
}

// Returns the `count` cheapest loop-free routes, cheapest first, or all of them if there are fewer.
pub fn cheapest_routes<N: Key + Copy + Owned, C: Cost, E>(
  start: N,
  goals: [N],
  steps: fn(N) -> List<Step<N, C>> fails E,
  count: Size,
) -> List<Route<N, C>> fails E | SearchError<N> {
  var routes = List<Route<N, C>>(), search = Alternatives<N, C>.new(start, goals)
  while routes.size < count {
    match search.resume(steps) {
      :found(route, rest) => {
        routes.push(route)
        search = rest
      }
      :no_route => break
      :paused(_) => panic("a search with no budget never pauses")
    }
  }

  routes
}

// Finds the cheapest route, as `dijkstra` does, with a search to resume for the next cheapest, and
// so on. No two have the same nodes in the same order. Each later route takes up to one search for
// each step of the route before it, and those share the budget.
pub fn alternatives<N: Key + Copy + Owned, C: Cost, E>(
  start: N,
  goals: [N],
  steps: fn(N) -> List<Step<N, C>> fails E,
  budget: Size? = none,
) -> Ranking<N, C> fails E | SearchError<N> {
  claim if succeeds and result is :paused(search) {
    budget is some(limit) and search.expansions() == limit
  }

  claim if succeeds and result is :found(_, rest) and budget is some(limit) {
    rest.expansions() <= limit
  }

  Alternatives<N, C>.new(start, goals).resume(steps, budget)
}

fn Alternatives.new(start: N, goals: [N]) -> Alternatives<N, C> {
  branch = Branch<N, C>.new([Stop { node: start, cost: C.zero() }], 0, Set())
  Alternatives { goals: Set.of(goals), branch }
}

// Looks for the next route, with a new budget. `steps` has to describe the same graph as before.
pub fn Alternatives.resume<N, C, E>(
  take self,
  steps: fn(N) -> List<Step<N, C>> fails E,
  budget: Size? = none,
) -> Ranking<N, C> fails E | SearchError<N> {
  claim if succeeds and result is :paused(search) {
    budget is some(limit) and search.expansions() == @expansions() + limit
  }

  claim if succeeds and result is :found(_, rest) and budget is some(limit) {
    rest.expansions() <= @expansions() + limit
  }

  var allowance = Budget { left: budget }
  if not @search(edit allowance, steps) { return :paused(self) }

  var Candidate { stops, fork, taken, .. } = @candidates.pop(ranks_before) else {
    if @has_overflowed { fail SearchError<N>.overflow }
    return :no_route
  }

  route = Route { nodes: stops.map(stop => copy stop.node), cost: copy total(stops) }
  if stops.get(fork + 1) is some(next) {
    taken.add(next.node)
    @branch = Branch.new(stops, fork, taken)
  }

  :found(route, self)
}

// Finds the candidate of each group that has none yet. Returns false if the budget runs out first.
fn Alternatives.search<N, C, E>(
  edit self,
  edit budget: Budget,
  steps: fn(N) -> List<Step<N, C>> fails E,
) -> Bool fails E | SearchError<N> {
  claim budget.has_spent(old budget, @expansions() - (old self).expansions())
  claim if succeeds {
    if result { @branch is none } else { budget.left == 0 }
  }

  while edit @branch is some(branch) {
    invariant budget.has_spent(old budget, @expansions() - (old self).expansions())

    match branch.search(@goals, edit budget, steps) {
      :out_of_budget => return false
      :exhausted => if branch.frontier.has_overflowed { @has_overflowed = true }
      :reached(label) => {
        @candidates.push(branch.candidate(label, @candidates_found), ranks_before)
        @candidates_found += 1
      }
    }

    @asked = proof_only(@asked + branch.frontier.asked)
    if not branch.advance() { @branch = none }
  }

  true
}

internal spec fn Alternatives.expansions(self) -> Int {
  @asked.size + if @branch is some(branch) { branch.frontier.asked.size } else { 0 }
}

fn total<N, C: Cost>(stops: [Stop<N, C>]) -> read C { stops[stops.size - 1].cost }

// Of two candidates that tie, the one that was found first is given first.
fn ranks_before<N: Key, C: Cost>(a: Candidate<N, C>, b: Candidate<N, C>) -> Bool {
  if not total(b.stops).is_at_most(total(a.stops)) { return true }
  a.number < b.number and total(a.stops).is_at_most(total(b.stops))
}

// The search begins at the cost of getting to the fork, since costs can't be subtracted.
fn Branch.new(take stops: List<Stop<N, C>>, fork: Size, take taken: Set<N>) -> Branch<N, C> {
  var positions = Map<N, Int>()
  for position, stop in stops { positions[stop.node] = position }
  frontier = Frontier<N, C>.forward_from(stops[fork].node, stops[fork].cost)
  Branch { stops, positions, fork, taken, frontier }
}

// Searches the graph without the nodes that lead to the fork, or the steps already taken from it.
fn Branch.search<N, C, E>(
  edit self,
  goals: Set<N>,
  edit budget: Budget,
  steps: fn(N) -> List<Step<N, C>> fails E,
) -> Progress fails E | SearchError<N> {
  @frontier.search(
    goals,
    edit budget,
    node => {
      var allowed = steps(node)
      allowed.retain(step => not (@positions.get(step.node) is some(position) and position < @fork))
      if node == @stops[@fork].node { allowed.retain(step => not @taken.has(step.node)) }
      allowed
    },
    _ => C.zero(),
  )
}

fn Branch.candidate(self, label: Size, number: Int) -> Candidate<N, C> {
  Candidate { stops: @stops[..@fork] + @frontier.stops(label), fork: @fork, taken: @taken, number }
}

// Moves the fork one step along the route. Returns false if that would bring it to the goal.
fn Branch.advance(edit self) -> Bool {
  if @fork + 2 >= @stops.size { return false }

  @fork += 1
  @taken = Set.of([@stops[@fork + 1].node])
  @frontier = Frontier.forward_from(@stops[@fork].node, @stops[@fork].cost)
  true
}
