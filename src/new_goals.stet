// How a search carries on when its goals change. What it has explored doesn't depend on them, but a
// new goal may be a node that it has expanded already, which won't come to the front of the queue.

part of frontier

// Orders the queue by a new estimate, since the old one may overshoot the new goals. Labels that
// have been beaten are dropped. As ever, the estimate isn't asked about an origin.
pub fn Frontier.estimate_again<N, C, E>(edit self, estimate: fn(N) -> C fails E) fails E {
  var entries = List<Entry<C>>()
  for entry in @queue.unordered() {
    label = entry.label
    if @cheapest.value_at(@labels[label].position) != label { continue }
    guess = if @parent(label) is none { C.zero() } else { checked_estimate(@node(label), estimate) }
    entries.push(Entry { bound: entry.cost.plus(guess), cost: entry.cost, estimate: guess, label })
  }

  @queue = Heap.of(entries, comes_before)
}

// Returns the label of the cheapest goal that has been reached, or the oldest of those that tie. So
// the way to it passes through no other goal.
pub fn Frontier.nearest(self, goals: Set<N>) -> Size? {
  var nearest: Size? = none
  for goal in goals {
    label = @label_of(goal) else continue
    if nearest is some(other) and not comes_before(@arrival(label), @arrival(other)) { continue }
    nearest = label
  }

  nearest
}

// Like `search`, when `known` is a goal's label already. It also stops when that one's turn has
// come. The label isn't queued again, or it would be expanded twice if the goals changed once more.
pub fn Frontier.search_for_cheaper<N, C, E>(
  edit self,
  known: Size,
  goals: Set<N>,
  edit budget: Budget,
  steps: fn(N) -> List<Step<N, C>> fails E,
  estimate: fn(N) -> C fails E,
) -> Progress fails E | SearchError<N> {
  arrival = @arrival(known)
  while @next() is some(label) and not goals.has(@node(label)) and @has_next_before(arrival) {
    if not budget.spend() { return :out_of_budget }
    @expand(steps, estimate)
  }

  :reached(@nearest(goals) else panic("a goal has been reached"))
}

// The place that a goal's label would have in the queue, with nothing left to travel.
fn Frontier.arrival(self, label: Size) -> Entry<C> {
  cost = @labels[label].cost
  Entry { bound: cost, cost, estimate: C.zero(), label }
}

fn Frontier.has_next_before(self, entry: Entry<C>) -> Bool {
  @queue.peek() is some(next) and comes_before(next, entry)
}
