// What stays true of a bidirectional search. meetings.stet has why that makes it right.

part of wayfinder

// How many times the search has asked for a node's steps, in all of its calls.
internal spec fn Bidirectional.expansions(self) -> Int {
  @forward.asked.size + @backward.asked.size
}

// Whether the search is partway through solving this problem.
internal spec fn Bidirectional.is_solving(self, problem: Problem<N, C>) -> Bool {
  opaque
  problem.is_two_way()
    and @forward.is_solving(problem)
    and @backward.is_solving(problem.reversed())
    and @backward.began_at(problem.goals)
    and @has_kept_best(@label_counts())
}

// Whether each side's ways are real, though it may have left others out.
spec fn Bidirectional.is_sound(self, problem: Problem<N, C>) -> Bool {
  opaque
  problem.is_two_way()
    and @forward.is_sound(problem)
    and @backward.is_sound(problem.reversed())
    and @backward.began_at(problem.goals)
}

// Whether `best` is a true meeting, and the best among the first so many labels of each side.
spec fn Bidirectional.has_kept_best(self, counts: (Int, Int)) -> Bool {
  is_lawful<C>()
    and @forward.has_no_negative_cost()
    and @backward.has_no_negative_cost()
    and @forward.has_met(@backward, counts, @best_cost())
    and (if @best is some(best) {
      @forward.first_meets(best.forward, @backward, best.backward, best.cost)
    })
}

spec fn Bidirectional.best_cost(self) -> C? {
  if @best is some(best) { best.cost } else { none }
}

spec fn Bidirectional.label_counts(self) -> (Int, Int) {
  (@forward.label_count(), @backward.label_count())
}

spec fn Bidirectional.has_settled(self) -> Bool { @forward.has_settled(@backward, @best_cost()) }

spec fn Bidirectional.may_go_on(self, problem: Problem<N, C>) -> Bool {
  @forward.may_go_on(problem) and @backward.may_go_on(problem.reversed())
}

proof fn has_grown<N: Key + Copy + Owned, C: Cost>(
  earlier: Bidirectional<N, C>,
  later: Bidirectional<N, C>,
) {
  require later.forward.grew_from(earlier.forward), later.backward.grew_from(earlier.backward)
  require identical(later.best, earlier.best)
  claim every problem: Problem<N, C> {
    if earlier.is_solving(problem)
        and later.forward.is_solving(problem)
        and later.backward.is_solving(problem.reversed()) {
      later.has_kept_best(earlier.label_counts()) and later.backward.began_at(problem.goals)
    }
  } by {
    no_cost_is_negative(later.forward, problem)
    growth_keeps_meetings(earlier, later)
    prove later.backward.began_at(problem.goals)
  }
}

proof fn growth_keeps_meetings<N: Key + Copy + Owned, C: Cost>(
  earlier: Bidirectional<N, C>,
  later: Bidirectional<N, C>,
) {
  require later.forward.grew_from(earlier.forward), later.backward.grew_from(earlier.backward)
  require later.forward.has_no_negative_cost(), later.backward.has_no_negative_cost()
  require identical(later.best, earlier.best), earlier.has_kept_best(earlier.label_counts())
  claim later.has_kept_best(earlier.label_counts())

  prove every ahead in 0..earlier.forward.label_count() {
    every behind in 0..earlier.backward.label_count() {
      identical(
        later.forward.joined(ahead, later.backward, behind),
        earlier.forward.joined(ahead, earlier.backward, behind),
      )
    }
  }
}

// So neither side goes on from the far end, since the search stops first.
proof fn fronts_may_go_on<N: Key + Copy + Owned, C: Cost>(
  search: Bidirectional<N, C>,
  ahead: Size,
  behind: Size,
) {
  require search.forward.is_first(ahead), search.backward.is_first(behind)
  claim every problem: Problem<N, C> {
    if search.is_solving(problem) {
      search.may_go_on(problem)
        or search.best is not none
          and is_no_more(
            search.best_cost(),
            search.forward.cost(ahead).plus(search.backward.cost(behind)),
          )
    }
  } by {
    target_has_been_met(search.forward, search.backward, problem, ahead, behind, search.best_cost())
  }
}

proof fn meeting_is_right<N: Key + Copy + Owned, C: Cost>(
  search: Bidirectional<N, C>,
  meeting: Meeting<C>,
  route: Route<N, C>,
) {
  require search.has_settled(), identical(search.best, meeting), identical(route.cost, meeting.cost)
  require search.forward.joins_into(meeting.forward, search.backward, meeting.backward, route)
  claim every problem: Problem<N, C> {
    if search.is_solving(problem) {
      problem.allows_from_both_ends(Outcome<N, C, Bidirectional<N, C>>.found(route))
    }
  } by {
    Bidirectional { forward, backward, .. } = search
    meeting_is_real(forward, backward, problem, meeting.forward, meeting.backward, route)
    meeting_is_direct(forward, backward, problem, meeting.forward, meeting.backward, route)
    if not problem.has_negative_step() {
      settled_is_cheapest(forward, backward, problem, meeting.cost)
    }
  }
}

proof fn no_meeting_is_right<N: Key + Copy + Owned, C: Cost>(search: Bidirectional<N, C>) {
  require search.has_settled(), search.best is none
  claim every problem: Problem<N, C> {
    if search.is_solving(problem) {
      if search.forward.has_tried_everything() or search.backward.has_tried_everything() {
        problem.has_no_path()
      } else {
        problem.allows_overflow_from_both_ends()
      }
    }
  } by {
    Bidirectional { forward, backward, .. } = search
    if forward.has_tried_everything() { drained_has_no_path(forward, problem) }
    if backward.has_tried_everything() {
      // No steps lead back from a goal to the start.
      drained_has_no_path(backward, problem.reversed())
      no_path_back_is_no_path(problem)
    }

    if backward.has_overflowed {
      // The sum that doesn't fit is on a way back from a goal.
      overflow_is_real(backward, problem.reversed())
    }

    if not problem.has_negative_step() { settled_is_cheapest(forward, backward, problem, none) }
  }
}
