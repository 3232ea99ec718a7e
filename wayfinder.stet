// Finds the cheapest route from a start to any of several goals, in a graph that is discovered as
// the search goes.

pub module

part src/costs, src/one_way, src/bidirectional, src/alternatives, src/varied
part src/proofs/one_way/answer, src/proofs/one_way/pausing
part src/proofs/new_goals/answer
part src/proofs/bidirectional/answer, src/proofs/bidirectional/pausing
part src/proofs/alternatives/answer
part src/proofs/varied/answer, src/proofs/varied/pausing

import ./src/budget { Budget }
import ./src/frontier {
  Direction, Expansion, Frontier, Progress, Stop, backward_label_has_met, better_meeting_is_first,
  drained_has_no_path, drained_has_no_walk, first_is_below_chain, first_is_cheapest,
  first_is_thrifty, forward_label_has_met, goals_may_change, growth_keeps_beginning,
  nearest_is_cheapest, nearest_is_real, meeting_is_direct, meeting_is_real, no_cost_is_negative,
  origin_label, overflow_is_real, pruning_ahead_keeps_meetings, pruning_behind_keeps_meetings,
  pruning_keeps_beginning, pruning_keeps_solving, settled_is_cheapest, target_has_been_met,
  way_is_direct, way_is_real,
}
import ./src/promises {
  Ending, Group, ListEnding, Problem, Way, allows_after, allows_selection, always_answers,
  begins_with, bounds_are_ordered, failures_leave_fork, goals_change_no_step, has_no_repeats,
  is_among, is_lawful, is_no_more, is_route_along, no_path_back_is_no_path, no_walk_overshoots,
  nodes_of, path_stays_within, paths_end_together, ranking_grows, something_stays_in,
  steps_back_are_listed, walk_is_above, walk_is_path, walk_stays_within, way_leaves_fork,
}
import ./src/survey { Survey }

// A step between the node that a function was asked about and `node`. If its cost is a float's
// positive infinity, the step is closed, which is the same as leaving it out.
pub data Step<N, C> { node: N, cost: C }

// `nodes` begins with the start and ends with a goal. It has no other goal, and no node twice.
pub data Route<N, C> { nodes: List<N>, cost: C }

pub type Outcome<N, C, Search> =
  | found(Route<N, C>)
  | no_route
  // The budget ran out before the answer was known. Call the search's `resume` to carry on.
  | paused(Search)

pub type SearchError<N> =
  // The search met a step, from the first node to the second, that costs less than zero or is NaN.
  | negative_step(N, N)
  // There's no route whose cost fits its type, but there may be one whose cost doesn't.
  | overflow

SearchError<N: Shown> is Shown {
  fn text(self) -> Text {
    match self {
      :negative_step(from, to) => "the step from {from} to {to} has a negative cost"
      :overflow => "any route that's left costs more than its type can hold"
    }
  }
}
