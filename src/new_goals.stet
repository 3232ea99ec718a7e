// How a search carries on when its goals change. What it has explored doesn't depend on them, but a
// new goal may be a node that it has expanded already, which won't come to the front of the queue.

part of frontier

// Orders the queue by a new estimate, since the old one may overshoot the new goals. Labels that
// have been beaten are dropped. As ever, the estimate isn't asked about an origin.
pub fn Frontier.estimate_again<N, C, E>(edit self, estimate: fn(N) -> C fails E) fails E {
  claim identical(self, Frontier { ..old self, queue: @queue, estimates: @estimates })
  claim if always_answers(estimate) { succeeds }
  claim every problem: Problem<N, C> {
    every later: Problem<N, C> {
      if succeeds
          and (old self).is_solving(problem)
          and identical(later, Problem { ..problem, estimates: later.estimates })
          and later.has_estimates(estimate) {
        @is_solving(later)
      }
    }
  } by {
    requeuing_keeps_solving(old self, self, problem, later)
  }

  @estimates.forget()
  var entries = List<Entry<C>>()
  for at, entry in @queue.unordered() {
    invariant identical(self, Frontier { ..old self, estimates: @estimates })
    invariant every later: Problem<N, C> {
      if later.has_estimates(estimate) { @remembers(later) }
    }

    invariant every made in entries {
      made.label < @labels.size
        and identical(made.cost, @labels[made.label].cost)
        and (if is_lawful<C>() { is_no_more(made.cost, made.bound) })
    }

    invariant every later: Problem<N, C> {
      if is_lawful<C>() and later.has_estimates(estimate) {
        every done in 0..at {
          if @is_best(@queue.items()[done].label) {
            @is_listed(@queue.items()[done].label, entries, later)
          }
        }
      }
    }

    label = entry.label
    if @is_beaten(label) { continue }
    guess = if @parent(label) is none {
      C.zero()
    } else {
      @estimates.recall(@cheapest, @labels[label].position, estimate)
    }

    entries.push(Entry { bound: entry.cost.plus(guess), cost: entry.cost, estimate: guess, label })
  }

  proof entries_are_ranked(entries)
  @queue = Heap.of(entries, comes_before)
  prove every later: Problem<N, C> {
    if is_lawful<C>() and later.has_estimates(estimate) { @has_requeued(old self, later) }
  }
}

// Returns the label of the cheapest goal that has been reached, or the oldest of those that tie. So
// the way to it passes through no other goal.
pub fn Frontier.nearest(self, goals: Set<N>) -> Size? {
  claim if result is some(label) {
    @is_nearest(label, goals)
  } else {
    every goal in goals { @label_of(goal) is none }
  }

  var nearest: Size? = none
  for goal in goals {
    invariant if nearest is some(best) { best < @labels.size and goals.has(@node(best)) }
    invariant every done in goals {
      if not _rest.has(done) and @cheapest.get(done) is some(other) {
        nearest is some(best) and (if is_lawful<C>() { @is_as_near(best, other) })
      }
    }

    label = @label_of(goal) else continue
    if nearest is some(other) and not comes_before(@arrival(label), @arrival(other)) { continue }
    nearest = label
  }

  nearest
}

// The place that a goal's label would have in the queue, with nothing left to travel.
fn Frontier.arrival(self, label: Size) -> Entry<C> {
  cost = @labels[label].cost
  Entry { bound: cost, cost, estimate: C.zero(), label }
}

// Whether a goal is known, and nothing that's waiting comes before it. Its label isn't queued
// again, or it would be expanded twice if the goals changed once more.
fn Frontier.has_come_to(self, known: Size?) -> Bool {
  goal = known else return false
  not (@queue.peek() is some(next) and comes_before(next, @arrival(goal)))
}
