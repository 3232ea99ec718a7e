// What stays true of a search for alternatives, and why that makes each of them right.

part of wayfinder

// How many times the search has asked for a node's steps, in all of its calls.
internal spec fn Alternatives.expansions(self) -> Int {
  @asked.size + if @branch is some(branch) { branch.frontier.asked.size } else { 0 }
}

// Whether the search is partway through ranking this problem's routes.
internal spec fn Alternatives.is_solving(self, problem: Problem<N, C>) -> Bool {
  opaque
  problem.is_plain()
    and @goals == problem.goals
    and (if @branch is some(branch) { branch.is_solving(problem) })
    and are_right(@candidates.items(), problem)
    and is_heap(@candidates.items(), ranks_before)
    and (if @has_overflowed { problem.can_overflow() })
    and @accounts_for_paths(problem)
}

internal spec fn Alternatives.routes_given(self) -> [Route<N, C>] { @given }

// Each path with no loop has one home, unless it was left out because its cost doesn't fit.
spec fn Alternatives.accounts_for_paths(self, problem: Problem<N, C>) -> Bool {
  opaque
  every nodes: List<N> {
    if problem.has_direct_path(nodes) {
      @homes(nodes) == 1 or @homes(nodes) == 0 and @has_overflowed and problem.is_too_costly(nodes)
    }
  }
}

// A path's home is a group that's still to be searched, a candidate's group, or the routes given.
spec fn Alternatives.homes(self, nodes: [N]) -> Int {
  (if @branch is some(branch) { branch.homes(nodes) } else { 0 })
    + homes_among(@candidates.items(), nodes)
    + one_if(is_among(nodes, @given))
}

spec fn homes_among<N: Key + Copy + Owned, C: Cost>(
  candidates: [Candidate<N, C>],
  nodes: [N],
) -> Int {
  candidates.count(candidate => candidate.group().has(nodes))
}

spec fn Branch.homes(self, nodes: [N]) -> Int {
  one_if(@group().has(nodes)) + one_if(@has_later(nodes))
}

// Whether a path forks from the branch's route further on than its fork has got.
spec fn Branch.has_later(self, nodes: [N]) -> Bool {
  begins_with(nodes, @stops, @fork + 1) and nodes != nodes_of(@stops)
}

spec fn one_if(holds: Bool) -> Int {
  if holds { 1 } else { 0 }
}

spec fn Branch.has_ended(self, goals: Set<N>, goal: Size?) -> Bool {
  if goal is some(label) {
    label < @frontier.label_count()
      and @frontier.is_first(label)
      and goals.has(@frontier.node(label))
  } else {
    goals.is_empty() or @frontier.is_drained()
  }
}

spec fn Branch.has_found_nothing(self, problem: Problem<N, C>) -> Bool {
  (if @frontier.has_overflowed { problem.can_overflow() }) and every nodes: List<N> {
    if problem.has_direct_path(nodes) and @group().has(nodes) {
      @frontier.has_overflowed and problem.is_too_costly(nodes)
    }
  }
}

spec fn Candidate.group(self) -> Group<N, C> { Group { stops: @stops, fork: @fork, taken: @taken } }

spec fn Candidate.is_right(self, problem: Problem<N, C>) -> Bool {
  opaque
  problem.has_group(@group())
    and problem.has_walk(@stops)
    and @group().has(nodes_of(@stops))
    and problem.has_nothing_in(@group(), @stops[@stops.size - 1].cost)
}

spec fn are_right<N: Key + Copy + Owned, C: Cost>(
  candidates: [Candidate<N, C>],
  problem: Problem<N, C>,
) -> Bool {
  opaque
  every candidate in candidates { candidate.is_right(problem) }
}

spec fn Branch.group(self) -> Group<N, C> { Group { stops: @stops, fork: @fork, taken: @taken } }

spec fn Branch.is_solving(self, problem: Problem<N, C>) -> Bool {
  opaque
  problem.has_group(@group())
    and @frontier.is_solving(problem.within(@group()))
    and (@stops.size == 1
      or problem.has_walk(@stops)
        and @fork + 1 < @stops.size
        and @taken.has(@stops[@fork + 1].node))
}

// Whether `positions` says where each of the stops is, and has no other node.
spec fn indexes<N: Key + Copy + Owned, C: Cost>(
  positions: Map<N, Int>,
  stops: [Stop<N, C>],
) -> Bool {
  (every stop in stops { positions.has(stop.node) }) and every node, position in positions {
    0 <= position < stops.size and stops[position].node == node
  }
}

proof fn candidate_is_right<N: Key + Copy + Owned, C: Cost>(
  branch: Branch<N, C>,
  label: Size,
  candidate: Candidate<N, C>,
) {
  require branch.frontier.is_first(label), label < branch.frontier.label_count()
  require identical(
    candidate.stops[..],
    branch.stops[..branch.fork] + branch.frontier.way_to(label),
  )
  require candidate.fork == branch.fork, identical(candidate.taken, branch.taken)
  claim every problem: Problem<N, C> {
    if branch.is_solving(problem) and problem.goals.has(branch.frontier.node(label)) {
      candidate.is_right(problem)
        and every nodes: List<N> { candidate.group().has(nodes) == branch.group().has(nodes) }
    }
  } by {
    part = problem.within(branch.group())
    way_is_real(branch.frontier, part, label)
    way_is_direct(branch.frontier, part, label)
    first_is_thrifty(branch.frontier, part, label)
    way_leaves_fork(problem, branch.group(), branch.frontier.way_to(label))
    prove every walk: List<Stop<N, C>> {
      if not problem.has_negative_step()
          and problem.has_walk(walk)
          and problem.is_direct(nodes_of(walk))
          and branch.group().has(nodes_of(walk)) {
        branch.frontier.cost(label).is_at_most(walk[walk.size - 1].cost)
      }
    } by {
      walk_stays_within(problem, branch.group(), walk)
      first_is_below_chain(branch.frontier, part, walk[branch.fork..])
    }

    prove every nodes: List<N> { candidate.group().has(nodes) == branch.group().has(nodes) }
    prove problem.has_nothing_in(candidate.group(), branch.frontier.cost(label))
  }
}

proof fn branch_fails_truly<N: Key + Copy + Owned, C: Cost>(branch: Branch<N, C>) {
  claim every problem: Problem<N, C> {
    if branch.is_solving(problem) {
      every from: N {
        every to: N {
          if problem.within(branch.group()).allows_negative_step(from, to) {
            problem.allows_negative_step(from, to)
          }
        }
      }
    }
  } by {
    failures_leave_fork(problem, branch.group())
  }
}

// A group whose search finds no goal has no route, unless the search overflowed.
proof fn exhausted_group_is_empty<N: Key + Copy + Owned, C: Cost>(
  branch: Branch<N, C>,
  problem: Problem<N, C>,
) {
  require branch.is_solving(problem), problem.goals.is_empty() or branch.frontier.is_drained()
  claim branch.has_found_nothing(problem)

  part = problem.within(branch.group())
  prove every walk: List<Stop<N, C>> {
    if not problem.has_negative_step()
        and problem.has_walk(walk)
        and problem.is_direct(nodes_of(walk))
        and branch.group().has(nodes_of(walk)) {
      problem.goals.is_empty()
    }
  } by {
    walk_stays_within(problem, branch.group(), walk)
    first_is_below_chain(branch.frontier, part, walk[branch.fork..])
  }

  if branch.frontier.has_overflowed {
    overflow_is_real(branch.frontier, part)
    failures_leave_fork(problem, branch.group())
  } else if branch.frontier.is_drained() {
    drained_has_no_path(branch.frontier, part)
    prove every nodes: List<N> {
      if problem.has_direct_path(nodes) and branch.group().has(nodes) {
        part.has_path(nodes[branch.fork..])
      }
    } by {
      path_stays_within(problem, branch.group(), nodes)
    }
  }
}

proof fn candidates_are_ranked<N: Key + Copy + Owned, C: Cost>(candidates: [Candidate<N, C>]) {
  claim if is_lawful<C>() { is_strict_weak_order(candidates, ranks_before) }
}

proof fn candidate_is_kept<N: Key + Copy + Owned, C: Cost>(
  more: [Candidate<N, C>],
  fewer: [Candidate<N, C>],
  extra: Candidate<N, C>,
) {
  require is_permutation(more, fewer + [extra]) or is_permutation(fewer + [extra], more)
  claim every problem: Problem<N, C> {
    are_right(more, problem) == (are_right(fewer, problem) and extra.is_right(problem))
  }

  claim every nodes: List<N> {
    homes_among(more, nodes) == homes_among(fewer, nodes) + one_if(extra.group().has(nodes))
  }
}

// Searching a group changes only its frontier, so no path changes its home.
proof fn searching_keeps_accounts<N: Key + Copy + Owned, C: Cost>(
  earlier: Alternatives<N, C>,
  later: Alternatives<N, C>,
) {
  require identical(later, Alternatives { ..earlier, branch: later.branch })
  require earlier.branch is some(before)
    and later.branch is some(after)
    and identical(after, Branch { ..before, frontier: after.frontier })
  claim every problem: Problem<N, C> {
    if earlier.is_solving(problem) and later.branch is some(branch) and branch.is_solving(problem) {
      later.is_solving(problem)
    }
  } by {
    prove every nodes: List<N> { later.homes(nodes) == earlier.homes(nodes) }
  }
}

// The paths of a group that has been searched move to its candidate, or else are too costly.
proof fn finishing_keeps_accounts<N: Key + Copy + Owned, C: Cost>(
  earlier: Alternatives<N, C>,
  later: Alternatives<N, C>,
  problem: Problem<N, C>,
  searched: Branch<N, C>,
  is_exhausted: Bool,
) {
  require earlier.accounts_for_paths(problem), identical(earlier.branch, searched)
  require later.has_overflowed
    == (earlier.has_overflowed or is_exhausted and searched.frontier.has_overflowed)
  require if is_exhausted { searched.has_found_nothing(problem) }
  require every nodes: List<N> {
    if problem.has_direct_path(nodes) {
      later.homes(nodes)
        == earlier.homes(nodes) - one_if(is_exhausted and searched.group().has(nodes))
    }
  }

  claim later.accounts_for_paths(problem)
}

// Another path that follows a route as far as some stop either forks there, or follows it further.
proof fn later_groups_split<N: Key + Copy + Owned, C: Cost>(branch: Branch<N, C>) {
  claim every problem: Problem<N, C> {
    every nodes: List<N> {
      if branch.is_solving(problem) and problem.has_direct_path(nodes) and branch.has_later(nodes) {
        branch.fork + 2 < branch.stops.size and branch.fork + 2 < nodes.size
      }
    }
  } by {
    paths_end_together(problem, branch.stops, nodes, branch.fork + 1)
  }
}

// Each walk that hasn't been given is in some candidate's group, and this candidate is the
// cheapest.
proof fn cheapest_is_next<N: Key + Copy + Owned, C: Cost>(
  search: Alternatives<N, C>,
  problem: Problem<N, C>,
  chosen: Candidate<N, C>,
  route: Route<N, C>,
) {
  spec candidates = search.candidates.items()

  require search.is_solving(problem), search.branch is none, is_route_along(route, chosen.stops)
  require search.candidates.items().size > 0, identical(search.candidates.items()[0], chosen)

  claim problem.is_next(search.given, route) and chosen.is_right(problem)

  prove chosen.is_right(problem)
  walk_is_path(problem, chosen.stops)
  candidates_are_ranked(candidates)
  prove every walk: List<Stop<N, C>> {
    if not problem.has_negative_step()
        and problem.has_walk(walk)
        and problem.is_direct(nodes_of(walk))
        and not is_among(nodes_of(walk), search.given) {
      route.cost.is_at_most(walk[walk.size - 1].cost)
    }
  } by {
    walk_is_path(problem, walk)
    prove search.homes(nodes_of(walk)) == 1
    if candidates.first_where(candidate => candidate.group().has(nodes_of(walk))) is some(home) {
      prove home.is_right(problem) and not ranks_before(home, chosen)
      prove home.stops[home.stops.size - 1].cost.is_at_most(walk[walk.size - 1].cost)
    }
  }
}

// Whether a branch is about to search what's left of a candidate's group, if anything is.
spec fn Candidate.splits_into(self, rest: Branch<N, C>?) -> Bool {
  if rest is some(branch) {
    @fork + 1 < @stops.size
      and identical(branch.stops, @stops)
      and branch.fork == @fork
      and every node: N {
        branch.taken.has(node) == (@taken.has(node) or node == @stops[@fork + 1].node)
      }
  } else {
    @fork + 1 == @stops.size
  }
}

proof fn rest_is_split<N: Key + Copy + Owned, C: Cost>(
  problem: Problem<N, C>,
  chosen: Candidate<N, C>,
  rest: Branch<N, C>?,
) {
  require chosen.is_right(problem), chosen.splits_into(rest)
  require if rest is some(branch) { branch.frontier.is_solving(problem.within(branch.group())) }
  claim if rest is some(branch) { branch.is_solving(problem) }
  claim every nodes: List<N> {
    if problem.has_direct_path(nodes) {
      one_if(chosen.group().has(nodes))
        == one_if(nodes == nodes_of(chosen.stops))
          + if rest is some(branch) { branch.homes(nodes) } else { 0 }
    }
  }
}

proof fn giving_keeps_accounts<N: Key + Copy + Owned, C: Cost>(
  earlier: Alternatives<N, C>,
  later: Alternatives<N, C>,
  problem: Problem<N, C>,
  chosen: Candidate<N, C>,
  route: Route<N, C>,
) {
  require earlier.accounts_for_paths(problem),
    earlier.branch is none,
    later.has_overflowed == earlier.has_overflowed
  require is_permutation(later.candidates.items() + [chosen], earlier.candidates.items())
  require identical(later.given, earlier.given + [route]),
    route.nodes == nodes_of(chosen.stops),
    not is_among(route.nodes, earlier.given)
  require every nodes: List<N> {
    if problem.has_direct_path(nodes) {
      one_if(chosen.group().has(nodes))
        == one_if(nodes == nodes_of(chosen.stops))
          + if later.branch is some(branch) { branch.homes(nodes) } else { 0 }
    }
  }

  claim later.accounts_for_paths(problem)
  claim if are_right(earlier.candidates.items(), problem) {
    are_right(later.candidates.items(), problem)
  }

  candidate_is_kept(earlier.candidates.items(), later.candidates.items(), chosen)
}

proof fn nothing_is_left<N: Key + Copy + Owned, C: Cost>(search: Alternatives<N, C>) {
  require search.branch is none, search.candidates.items().size == 0
  claim every problem: Problem<N, C> {
    if search.is_solving(problem) {
      if search.has_overflowed {
        problem.allows_overflow_after(search.given)
      } else {
        problem.has_no_path_but(search.given)
      }
    }
  } by {
    prove every walk: List<Stop<N, C>> {
      if not problem.has_negative_step()
          and problem.has_walk(walk)
          and problem.is_direct(nodes_of(walk)) {
        is_among(nodes_of(walk), search.given)
      }
    } by {
      walk_is_path(problem, walk)
      prove search.homes(nodes_of(walk)) == 1
    }
  }
}
