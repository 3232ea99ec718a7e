// Why a search is still right when its labels have been pruned.

part of frontier

// Whether it keeps some of so many labels, in their order.
spec fn Renumbering.is_for(self, count: Int) -> Bool {
  @numbers.size == count
    and (every at in 0..@kept.size { @kept[at] < count and @numbers[@kept[at]] == at })
    and every later in 0..@kept.size {
      every earlier in 0..later { @kept[earlier] < @kept[later] }
    }
}

pub spec fn Renumbering.keeps(self, label: Int) -> Bool {
  0 <= label < @numbers.size and @numbers[label] < @kept.size and @kept[@numbers[label]] == label
}

// Whether the plan keeps each origin, each parent and each node's best label.
spec fn Frontier.may_be_pruned_by(self, plan: Renumbering) -> Bool {
  plan.is_for(@labels.size)
    and (every at, label in @labels { plan.keeps(label.parent else at) })
    and every position in 0..@cheapest.size { plan.keeps(@cheapest.value_at(position)) }
}

spec fn Frontier.is_renumbered(self, entry: Entry<C>, plan: Renumbering) -> Bool {
  entry.label < plan.kept.size
    and plan.kept[entry.label] < @labels.size
    and identical(entry.cost, @labels[plan.kept[entry.label]].cost)
    and (if is_lawful<C>() { is_no_more(entry.cost, entry.bound) })
}

spec fn Frontier.is_carried_into(
  self,
  entry: Entry<C>,
  entries: [Entry<C>],
  plan: Renumbering,
) -> Bool {
  if entry.label < @labels.size and plan.keeps(entry.label) and @is_best(entry.label) {
    any twin in entries {
      twin.label == plan.numbers[entry.label] and identical(twin.bound, entry.bound)
    }
  }
}

// Whether this is what's left of an earlier frontier, with the new numbers.
pub spec fn Frontier.is_pruned_from(self, earlier: Frontier<N, C>, plan: Renumbering) -> Bool {
  earlier.may_be_pruned_by(plan)
    and identical(self, Frontier { ..earlier, labels: @labels, cheapest: @cheapest, queue: @queue })
    and @cheapest.size == earlier.cheapest.size
    and (every position in 0..@cheapest.size {
      @cheapest.key_at(position) == earlier.cheapest.key_at(position)
        and @cheapest.value_at(position) == plan.numbers[earlier.cheapest.value_at(position)]
    })
    and @labels.size == plan.kept.size
    and (every at, label in @labels {
      was = earlier.labels[plan.kept[at]]
      label.position == was.position
        and identical(label.cost, was.cost)
        and if was.parent is some(parent) {
          label.parent == plan.numbers[parent]
        } else {
          label.parent is none
        }
    })
    and every entry in earlier.queue.items() {
      earlier.is_carried_into(entry, @queue.items(), plan)
    }
}

// Each label that's left is the same stop as it was, after the same parent.
proof fn pruning_keeps_stops<N: Key + Copy + Owned, C: Cost>(
  earlier: Frontier<N, C>,
  later: Frontier<N, C>,
  plan: Renumbering,
  label: Size,
) {
  require later.is_pruned_from(earlier, plan), label < later.labels.size

  spec was = plan.kept[label]
  claim was < earlier.labels.size
    and later.node(label) == earlier.node(was)
    and identical(later.labels[label].cost, earlier.labels[was].cost)
    and later.is_best(label) == earlier.is_best(was)
  claim if later.labels[label].parent is some(parent) {
    earlier.labels[was].parent == plan.kept[parent]
  } else {
    earlier.labels[was].parent is none
  }
}

proof fn pruning_keeps_up<N: Key + Copy + Owned, C: Cost>(
  earlier: Frontier<N, C>,
  later: Frontier<N, C>,
  plan: Renumbering,
) {
  require later.is_pruned_from(earlier, plan)
  claim later.keeps_up_with(earlier)
  claim every node: N {
    if earlier.cheapest.has(node) { later.cheapest.has(node) }
  }
}

proof fn pruning_keeps_completeness<N: Key + Copy + Owned, C: Cost>(
  earlier: Frontier<N, C>,
  later: Frontier<N, C>,
  plan: Renumbering,
  problem: Problem<N, C>,
) {
  require later.is_pruned_from(earlier, plan), earlier.is_complete(problem)
  claim later.is_complete(problem)

  pruning_keeps_up(earlier, later, plan)
  prove every position in 0..later.cheapest.size {
    label = later.cheapest.value_at(position)
    later.is_waiting(label, problem) or later.is_expanded(label, problem)
  } by {
    best = later.cheapest.value_at(position)
    was = earlier.cheapest.value_at(position)
    pruning_keeps_stops(earlier, later, plan, best)
    prove plan.kept[best] == was
    prove if earlier.is_waiting(was, problem) { later.is_waiting(best, problem) }
    prove if earlier.is_expanded(was, problem) { later.is_expanded(best, problem) }
  }
}

proof fn pruning_keeps_thrift<N: Key + Copy + Owned, C: Cost>(
  earlier: Frontier<N, C>,
  later: Frontier<N, C>,
  plan: Renumbering,
  problem: Problem<N, C>,
) {
  require later.is_pruned_from(earlier, plan), earlier.has_thrifty_ways(problem)
  claim later.has_thrifty_ways(problem)
}

pub proof fn pruning_keeps_solving<N: Key + Copy + Owned, C: Cost>(
  earlier: Frontier<N, C>,
  later: Frontier<N, C>,
  plan: Renumbering,
) {
  require later.is_pruned_from(earlier, plan)
  claim every problem: Problem<N, C> {
    if earlier.is_solving(problem) { later.is_solving(problem) }
  } by {
    if is_lawful<C>() {
      pruning_keeps_up(earlier, later, plan)
      pruning_keeps_completeness(earlier, later, plan, problem)
      pruning_keeps_thrift(earlier, later, plan, problem)
      overflow_stays_among(problem, earlier.cheapest, later.cheapest)
    }
  }
}

// The goals that a backward search began at are still its oldest labels.
pub proof fn pruning_keeps_beginning<N: Key + Copy + Owned, C: Cost>(
  earlier: Frontier<N, C>,
  later: Frontier<N, C>,
  plan: Renumbering,
) {
  require later.is_pruned_from(earlier, plan)
  claim if earlier.has_no_negative_cost() { later.has_no_negative_cost() }
  claim every goals: Set<N> {
    if earlier.began_at(goals) { later.began_at(goals) }
  }
}

// The labels that are left meet as they did, and those that were older still are.
pub proof fn pruning_ahead_keeps_meetings<N: Key + Copy + Owned, C: Cost>(
  earlier: Frontier<N, C>,
  later: Frontier<N, C>,
  plan: Renumbering,
  backward: Frontier<N, C>,
  best: C?,
) {
  require later.is_pruned_from(earlier, plan)
  claim if earlier.has_met_all(backward, best) { later.has_met_all(backward, best) }
  claim every ahead: Size {
    every behind: Size {
      if best is some(cost)
          and plan.keeps(ahead)
          and earlier.first_meets(ahead, backward, behind, cost) {
        later.first_meets(plan.numbers[ahead], backward, behind, cost)
      }
    }
  }
}

pub proof fn pruning_behind_keeps_meetings<N: Key + Copy + Owned, C: Cost>(
  earlier: Frontier<N, C>,
  later: Frontier<N, C>,
  plan: Renumbering,
  forward: Frontier<N, C>,
  best: C?,
) {
  require later.is_pruned_from(earlier, plan)
  claim if forward.has_met_all(earlier, best) { forward.has_met_all(later, best) }
  claim every ahead: Size {
    every behind: Size {
      if best is some(cost)
          and plan.keeps(behind)
          and forward.first_meets(ahead, earlier, behind, cost) {
        forward.first_meets(ahead, later, plan.numbers[behind], cost)
      }
    }
  }
}
