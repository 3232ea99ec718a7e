// The searches that work outward from the start.

part of wayfinder

// Finds the cheapest route from `start` to any of `goals`. `steps` lists the steps out of a node,
// and is asked about each node at most once.
pub fn dijkstra<N: Key + Copy + Owned, C: Cost, E>(
  start: N,
  goals: [N],
  steps: fn(N) -> List<Step<N, C>> fails E,
) -> Outcome<N, C> fails E | SearchError<N> {
  if goals.is_empty() { return :no_route }

  goal_set = Set.of(goals)
  var frontier = Frontier<N, C>.new(start)
  while frontier.next() is some(label) {
    if goal_set.has(frontier.node(label)) {
      nodes = frontier.trail(label).map(each => copy frontier.node(each))
      return :found(Route { nodes, cost: frontier.cost(label) })
    }

    frontier.expand(steps)
  }

  if frontier.has_overflowed { fail SearchError<N>.overflow }
  :no_route
}
