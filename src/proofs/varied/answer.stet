// What stays true of a search for varied routes. choices.stet has why its choices are right.

part of wayfinder

// Whether the search is partway through solving this problem.
internal spec fn Varied.is_solving(self, problem: Problem<N, C>) -> Bool {
  @is_on_course(problem) and @may_take(@turn, problem)
}

// Whether it's looking for this many routes, and any limits that it has are from this function.
internal spec fn Varied.is_set_by<N, C, E>(
  self,
  count: Size,
  limits: fn(C) -> Limits<C> fails E,
) -> Bool {
  @count == count
    and if @brief is some(brief) {
      limits(brief.first.cost) returns given and identical(given, brief.limits)
    }
}

// Once the first route is known, the sides drop the far end from their queues, so they're no longer
// a bidirectional search. But their ways are still real.
spec fn Varied.is_on_course(self, problem: Problem<N, C>) -> Bool {
  @starts.has(problem.start)
    and @goals == problem.goals
    and problem.has_all_of(@seen)
    and @sides.is_sound(problem)
    and if @brief is some(brief) {
      problem.has_cheapest(brief.first)
    } else {
      @sides.is_solving(problem)
    }
}

spec fn Varied.may_take(self, turn: Direction?, problem: Problem<N, C>) -> Bool {
  match turn {
    some(:forward) if @brief is not none => @sides.forward.may_go_on(problem)
    some(:backward) if @brief is not none => @sides.backward.may_go_on(problem.reversed())
    some(_) => @sides.may_go_on(problem)
    none => @count == 0 or @brief is not none or @sides.has_settled()
  }
}
