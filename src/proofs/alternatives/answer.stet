// What stays true of a search for alternatives, and why that makes each of them right.

part of wayfinder

// How many times the search has asked for a node's steps, in all of its calls.
internal spec fn Alternatives.expansions(self) -> Int {
  @asked.size + if @branch is some(branch) { branch.frontier.asked.size } else { 0 }
}

// Whether the search is partway through ranking this problem's routes.
internal spec fn Alternatives.is_solving(self, problem: Problem<N, C>) -> Bool {
  opaque
  problem.is_plain()
    and @goals == problem.goals
    and (if @branch is some(branch) { branch.is_solving(problem) })
    and are_right(@waiting.items(), problem)
    and (if @branch is some(branch) and branch.purpose == :chosen {
      every other in @waiting.items() { problem.has_something_in(branch.group(), other.cost) }
    })
    and is_heap(@waiting.items(), ranks_before)
    and (if @has_overflowed { problem.can_overflow() })
    and @accounts_for_paths(problem)
}

internal spec fn Alternatives.routes_given(self) -> [Route<N, C>] { @given }

// Each path with no loop has one home, unless it was left out because its cost doesn't fit.
spec fn Alternatives.accounts_for_paths(self, problem: Problem<N, C>) -> Bool {
  opaque
  every nodes: List<N> {
    if problem.has_direct_path(nodes) {
      @homes(nodes) == 1 or @homes(nodes) == 0 and @has_overflowed and problem.is_too_costly(nodes)
    }
  }
}

// A path's home is a group that's still to be searched, one that's waiting, or the routes given.
spec fn Alternatives.homes(self, nodes: [N]) -> Int {
  (if @branch is some(branch) { branch.homes(nodes) } else { 0 })
    + homes_among(@waiting.items(), nodes)
    + one_if(is_among(nodes, @given))
}

spec fn homes_among<N: Key + Copy + Owned, C: Cost>(
  waiting: [WaitingGroup<N, C>],
  nodes: [N],
) -> Int {
  waiting.count(each => each.group().has(nodes))
}

spec fn Branch.homes(self, nodes: [N]) -> Int {
  one_if(@group().has(nodes)) + one_if(@has_later(nodes))
}

// Whether a path forks from the branch's route further on than its fork has got.
spec fn Branch.has_later(self, nodes: [N]) -> Bool {
  @purpose == :split and begins_with(nodes, @stops, @fork + 1) and nodes != nodes_of(@stops)
}

spec fn one_if(holds: Bool) -> Int {
  if holds { 1 } else { 0 }
}

spec fn Branch.has_stopped_at(self, last: Size?, goals: Set<N>) -> Bool {
  if last is some(label) {
    label < @frontier.label_count() and @frontier.is_first(label)
  } else {
    goals.is_empty() or @frontier.is_drained()
  }
}

// Whether it's the chosen group's search, and has reached a goal by this label.
spec fn Branch.has_route_to(self, label: Size, goals: Set<N>) -> Bool {
  @purpose == :chosen and @has_stopped_at(label, goals) and goals.has(@frontier.node(label))
}

spec fn Branch.has_found_nothing(self, problem: Problem<N, C>) -> Bool {
  (if @frontier.has_overflowed { problem.can_overflow() }) and every nodes: List<N> {
    if problem.has_direct_path(nodes) and @group().has(nodes) {
      @frontier.has_overflowed and problem.is_too_costly(nodes)
    }
  }
}

spec fn WaitingGroup.group(self) -> Group<N, C> {
  Group { stops: @stops.value, fork: @fork, taken: @taken }
}

spec fn WaitingGroup.is_right(self, problem: Problem<N, C>) -> Bool {
  opaque
  problem.has_group(@group())
    and problem.has_nothing_in(@group(), @cost)
    and (if @is_exact { problem.has_something_in(@group(), @cost) })
}

spec fn are_right<N: Key + Copy + Owned, C: Cost>(
  waiting: [WaitingGroup<N, C>],
  problem: Problem<N, C>,
) -> Bool {
  opaque
  every each in waiting { each.is_right(problem) }
}

spec fn Branch.group(self) -> Group<N, C> {
  Group { stops: @stops.value, fork: @fork, taken: @taken }
}

spec fn Branch.is_solving(self, problem: Problem<N, C>) -> Bool {
  opaque
  problem.has_group(@group())
    and @frontier.is_solving(problem.within(@group()))
    and (@purpose != :split
      or problem.has_walk(@stops)
        and @fork + 1 < @stops.size
        and @taken.has(@stops[@fork + 1].node))
}

// Whether `positions` says where each of the stops is, and has no other node.
spec fn indexes<N: Key + Copy + Owned, C: Cost>(
  positions: Map<N, Int>,
  stops: [Stop<N, C>],
) -> Bool {
  (every stop in stops { positions.has(stop.node) }) and every node, position in positions {
    0 <= position < stops.size and stops[position].node == node
  }
}

proof fn waiting_group_is_right<N: Key + Copy + Owned, C: Cost>(
  branch: Branch<N, C>,
  label: Size,
  queued: WaitingGroup<N, C>,
) {
  require branch.frontier.is_first(label), label < branch.frontier.label_count()
  require identical(queued.group(), branch.group())
  require identical(queued.cost, branch.frontier.cost(label))
  claim every problem: Problem<N, C> {
    if branch.is_solving(problem)
        and (if queued.is_exact { problem.goals.has(branch.frontier.node(label)) }) {
      queued.is_right(problem)
    }
  } by {
    found = Group {
      ..branch.group(),
      stops: branch.stops[..branch.fork] + branch.frontier.way_to(label),
    }

    group_is_above_first(branch, problem, label)
    branch_finds_best(branch, label, found)
  }
}

// Wherever a group's search has got to, none of its routes costs less than the next label.
proof fn group_is_above_first<N: Key + Copy + Owned, C: Cost>(
  branch: Branch<N, C>,
  problem: Problem<N, C>,
  label: Size,
) {
  require branch.is_solving(problem)
  require branch.frontier.is_first(label), label < branch.frontier.label_count()
  claim problem.has_nothing_in(branch.group(), branch.frontier.cost(label))

  prove every way: Way<N, C> {
    if not problem.has_negative_step()
        and problem.has_walk(way.stops)
        and problem.is_direct(nodes_of(way.stops))
        and branch.group().has(nodes_of(way.stops)) {
      branch.frontier.cost(label).is_at_most(way.stops[way.stops.size - 1].cost)
    }
  } by {
    walk_stays_within(problem, branch.group(), way.stops)
    first_is_below_chain(branch.frontier, problem.within(branch.group()), way.stops[branch.fork..])
  }
}

// `found` is the branch's group again, with the route that its search has found as its stops.
proof fn branch_finds_best<N: Key + Copy + Owned, C: Cost>(
  branch: Branch<N, C>,
  label: Size,
  found: Group<N, C>,
) {
  require branch.frontier.is_first(label), label < branch.frontier.label_count()
  require identical(found.stops[..], branch.stops[..branch.fork] + branch.frontier.way_to(label))
  require found.fork == branch.fork, identical(found.taken, branch.taken)
  claim every problem: Problem<N, C> {
    if branch.is_solving(problem) and problem.goals.has(branch.frontier.node(label)) {
      problem.has_best(found)
        and problem.has_something_in(branch.group(), branch.frontier.cost(label))
        and problem.has_nothing_in(branch.group(), branch.frontier.cost(label))
        and every nodes: List<N> { found.has(nodes) == branch.group().has(nodes) }
    }
  } by {
    part = problem.within(branch.group())
    way_is_real(branch.frontier, part, label)
    way_is_direct(branch.frontier, part, label)
    first_is_thrifty(branch.frontier, part, label)
    way_leaves_fork(problem, branch.group(), branch.frontier.way_to(label))
    group_is_above_first(branch, problem, label)
    prove every nodes: List<N> { found.has(nodes) == branch.group().has(nodes) }
    prove problem.has_nothing_in(found, branch.frontier.cost(label))
  }
}

proof fn branch_fails_truly<N: Key + Copy + Owned, C: Cost>(branch: Branch<N, C>) {
  claim every problem: Problem<N, C> {
    if branch.is_solving(problem) {
      every from: N {
        every to: N {
          if problem.within(branch.group()).allows_negative_step(from, to) {
            problem.allows_negative_step(from, to)
          }
        }
      }
    }
  } by {
    failures_leave_fork(problem, branch.group())
  }
}

// A group whose search finds no goal has no route, unless the search overflowed.
proof fn exhausted_group_is_empty<N: Key + Copy + Owned, C: Cost>(
  branch: Branch<N, C>,
  problem: Problem<N, C>,
) {
  require branch.is_solving(problem), problem.goals.is_empty() or branch.frontier.is_drained()
  claim branch.has_found_nothing(problem)

  part = problem.within(branch.group())
  prove every walk: List<Stop<N, C>> {
    if not problem.has_negative_step()
        and problem.has_walk(walk)
        and problem.is_direct(nodes_of(walk))
        and branch.group().has(nodes_of(walk)) {
      problem.goals.is_empty()
    }
  } by {
    walk_stays_within(problem, branch.group(), walk)
    first_is_below_chain(branch.frontier, part, walk[branch.fork..])
  }

  if branch.frontier.has_overflowed {
    overflow_is_real(branch.frontier, part)
    failures_leave_fork(problem, branch.group())
  } else if branch.frontier.is_drained() {
    drained_has_no_path(branch.frontier, part)
    prove every nodes: List<N> {
      if problem.has_direct_path(nodes) and branch.group().has(nodes) {
        part.has_path(nodes[branch.fork..])
      }
    } by {
      path_stays_within(problem, branch.group(), nodes)
    }
  }
}

proof fn waiting_groups_are_ranked<N: Key + Copy + Owned, C: Cost>(waiting: [WaitingGroup<N, C>]) {
  claim if is_lawful<C>() { is_strict_weak_order(waiting, ranks_before) }
}

proof fn waiting_group_is_kept<N: Key + Copy + Owned, C: Cost>(
  more: [WaitingGroup<N, C>],
  fewer: [WaitingGroup<N, C>],
  extra: WaitingGroup<N, C>,
) {
  require is_permutation(more, fewer + [extra]) or is_permutation(fewer + [extra], more)
  claim every problem: Problem<N, C> {
    are_right(more, problem) == (are_right(fewer, problem) and extra.is_right(problem))
  }

  claim every nodes: List<N> {
    homes_among(more, nodes) == homes_among(fewer, nodes) + one_if(extra.group().has(nodes))
  }
}

// Searching a group changes only its frontier, so no path changes its home.
proof fn searching_keeps_accounts<N: Key + Copy + Owned, C: Cost>(
  earlier: Alternatives<N, C>,
  later: Alternatives<N, C>,
) {
  require identical(later, Alternatives { ..earlier, branch: later.branch })
  require earlier.branch is some(before)
    and later.branch is some(after)
    and identical(after, Branch { ..before, frontier: after.frontier })
  claim every problem: Problem<N, C> {
    if earlier.is_solving(problem) and later.branch is some(branch) and branch.is_solving(problem) {
      later.is_solving(problem)
    }
  } by {
    prove every nodes: List<N> { later.homes(nodes) == earlier.homes(nodes) }
  }
}

// The paths of a group that has been searched wait with it, or else are too costly.
proof fn finishing_keeps_accounts<N: Key + Copy + Owned, C: Cost>(
  earlier: Alternatives<N, C>,
  later: Alternatives<N, C>,
  problem: Problem<N, C>,
  searched: Branch<N, C>,
  is_exhausted: Bool,
) {
  require earlier.accounts_for_paths(problem), identical(earlier.branch, searched)
  require later.has_overflowed
    == (earlier.has_overflowed or is_exhausted and searched.frontier.has_overflowed)
  require if is_exhausted { searched.has_found_nothing(problem) }
  require every nodes: List<N> {
    if problem.has_direct_path(nodes) {
      later.homes(nodes)
        == earlier.homes(nodes) - one_if(is_exhausted and searched.group().has(nodes))
    }
  }

  claim later.accounts_for_paths(problem)
}

// Another path that follows a route as far as some stop either forks there, or follows it further.
proof fn later_groups_split<N: Key + Copy + Owned, C: Cost>(branch: Branch<N, C>) {
  claim every problem: Problem<N, C> {
    every nodes: List<N> {
      if branch.is_solving(problem) and problem.has_direct_path(nodes) and branch.has_later(nodes) {
        branch.fork + 2 < branch.stops.size and branch.fork + 2 < nodes.size
      }
    }
  } by {
    paths_end_together(problem, branch.stops, nodes, branch.fork + 1)
  }
}

// The cheapest waiting group's paths move to the branch, and no other that's waiting costs less.
proof fn choosing_keeps_accounts<N: Key + Copy + Owned, C: Cost>(
  earlier: Alternatives<N, C>,
  later: Alternatives<N, C>,
  chosen: WaitingGroup<N, C>,
) {
  require identical(later, Alternatives {
    ..earlier,
    branch: later.branch,
    waiting: later.waiting,
    reach: later.reach,
  })

  require is_permutation(later.waiting.items() + [chosen], earlier.waiting.items())
  require earlier.branch is none, identical(earlier.waiting.items()[0], chosen)
  claim every problem: Problem<N, C> {
    if earlier.is_solving(problem)
        and later.branch is some(branch)
        and branch.purpose == if chosen.is_exact { :chosen } else { :retry }
        and identical(branch.group(), chosen.group())
        and branch.frontier.is_solving(problem.within(branch.group()))
        and is_heap(later.waiting.items(), ranks_before) {
      later.is_solving(problem)
    }
  } by {
    waiting_group_is_kept(earlier.waiting.items(), later.waiting.items(), chosen)
    waiting_groups_are_ranked(earlier.waiting.items())
    prove chosen.is_right(problem)

    // The chosen one was at the top of the heap.
    prove every other in later.waiting.items() { chosen.cost.is_at_most(other.cost) }
    prove every other in later.waiting.items() {
      if chosen.is_exact { problem.has_something_in(chosen.group(), other.cost) }
    } by {
      something_stays_in(problem, chosen.group(), chosen.cost, other.cost)
    }

    prove every nodes: List<N> { later.homes(nodes) == earlier.homes(nodes) }
  }
}

// Each walk that hasn't been given is in the chosen group, or in a waiting one that costs no less.
proof fn chosen_is_next<N: Key + Copy + Owned, C: Cost>(
  search: Alternatives<N, C>,
  problem: Problem<N, C>,
  chosen: Branch<N, C>,
  found: Group<N, C>,
  route: Route<N, C>,
) {
  require search.is_solving(problem), identical(search.branch, chosen), chosen.purpose == :chosen
  require problem.has_best(found), is_route_along(route, found.stops)
  require problem.has_nothing_in(chosen.group(), route.cost)
  require every nodes: List<N> { found.has(nodes) == chosen.group().has(nodes) }
  claim problem.is_next(search.given, route)

  waiting = search.waiting.items()
  prove chosen.group().has(route.nodes) and search.homes(route.nodes) == 1

  // That's its only home, so it hasn't been given before.
  prove not is_among(route.nodes, search.given)
  prove every walk: List<Stop<N, C>> {
    if not problem.has_negative_step()
        and problem.has_walk(walk)
        and problem.is_direct(nodes_of(walk))
        and not is_among(nodes_of(walk), search.given) {
      route.cost.is_at_most(walk[walk.size - 1].cost)
    }
  } by {
    walk_is_path(problem, walk)
    prove search.homes(nodes_of(walk)) == 1
    if waiting.first_where(each => each.group().has(nodes_of(walk))) is some(home) {
      prove home.is_right(problem) and problem.has_something_in(chosen.group(), home.cost)
      bounds_are_ordered(problem, chosen.group(), route.cost, home.cost)
      walk_is_above(problem, home.group(), home.cost, Way { stops: walk })
    } else {
      // No waiting group has it, so the chosen group does.
      prove homes_among(waiting, nodes_of(walk)) == 0
      walk_is_above(problem, chosen.group(), route.cost, Way { stops: walk })
    }
  }
}

// Whether a branch is about to search what's left of a group without its stops, if anything is.
spec fn splits_into<N: Key + Copy + Owned, C: Cost>(
  found: Group<N, C>,
  rest: Branch<N, C>?,
) -> Bool {
  if rest is some(branch) {
    found.fork + 1 < found.stops.size
      and branch.purpose == :split
      and identical(branch.stops.value, found.stops)
      and branch.fork == found.fork
      and every node: N {
        branch.taken.has(node)
          == (found.taken.has(node) or node == found.stops[found.fork + 1].node)
      }
  } else {
    found.fork + 1 == found.stops.size
  }
}

proof fn rest_is_split<N: Key + Copy + Owned, C: Cost>(
  problem: Problem<N, C>,
  found: Group<N, C>,
  rest: Branch<N, C>?,
) {
  require problem.has_best(found), splits_into(found, rest)
  require if rest is some(branch) { branch.frontier.is_solving(problem.within(branch.group())) }
  claim if rest is some(branch) { branch.is_solving(problem) }
  claim every nodes: List<N> {
    if problem.has_direct_path(nodes) {
      one_if(found.has(nodes))
        == one_if(nodes == nodes_of(found.stops))
          + if rest is some(branch) { branch.homes(nodes) } else { 0 }
    }
  }
}

proof fn giving_keeps_accounts<N: Key + Copy + Owned, C: Cost>(
  earlier: Alternatives<N, C>,
  later: Alternatives<N, C>,
  problem: Problem<N, C>,
  chosen: Branch<N, C>,
  route: Route<N, C>,
) {
  require earlier.accounts_for_paths(problem),
    identical(earlier.branch, chosen),
    chosen.purpose == :chosen
  require later.has_overflowed == earlier.has_overflowed, identical(later.waiting, earlier.waiting)
  require identical(later.given, earlier.given + [route]), not is_among(route.nodes, earlier.given)
  require every nodes: List<N> {
    if problem.has_direct_path(nodes) {
      one_if(chosen.group().has(nodes))
        == one_if(nodes == route.nodes)
          + if later.branch is some(branch) { branch.homes(nodes) } else { 0 }
    }
  }

  claim later.accounts_for_paths(problem)
}

proof fn nothing_is_left<N: Key + Copy + Owned, C: Cost>(search: Alternatives<N, C>) {
  require search.branch is none, search.waiting.items().size == 0
  claim every problem: Problem<N, C> {
    if search.is_solving(problem) {
      if search.has_overflowed {
        problem.allows_overflow_after(search.given)
      } else {
        problem.has_no_path_but(search.given)
      }
    }
  } by {
    prove every walk: List<Stop<N, C>> {
      if not problem.has_negative_step()
          and problem.has_walk(walk)
          and problem.is_direct(nodes_of(walk)) {
        is_among(nodes_of(walk), search.given)
      }
    } by {
      walk_is_path(problem, walk)
      prove search.homes(nodes_of(walk)) == 1
    }
  }
}
