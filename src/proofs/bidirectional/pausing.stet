// Why pausing a bidirectional search changes nothing, by the argument in frontier/pausing.stet.
// Only proofs call the functions here.

part of wayfinder

fn Bidirectional.tidied(self) -> Bidirectional<N, C>? {
  var search = copy self
  _ = search.could_improve()
  search
}

fn Bidirectional.expanded<N, C, E>(
  self,
  outgoing: fn(N) -> List<Step<N, C>> fails E,
  incoming: fn(N) -> List<Step<N, C>> fails E,
) -> Bidirectional<N, C>? {
  var search = copy self
  search.take_turn(outgoing, incoming) catch _ { return none }
  search
}

// Whether `could_improve` would leave the search as it is.
spec fn Bidirectional.is_tidy(self) -> Bool {
  @forward.is_tidy() and (@forward.is_drained() or @backward.is_tidy())
}

spec fn Bidirectional.tidy_form(self) -> Bidirectional<N, C>? {
  if @is_tidy() { self } else { @tidied() }
}

// Where a search that's never paused has got to after so many expansions, if it makes that many.
spec fn Bidirectional.after<N, C, E>(
  self,
  expansions: Int,
  outgoing: fn(N) -> List<Step<N, C>> fails E,
  incoming: fn(N) -> List<Step<N, C>> fails E,
) -> Bidirectional<N, C>? {
  decreases expansions

  if expansions <= 0 { return @tidy_form() }
  before = try @after(expansions - 1, outgoing, incoming)
  if before.has_settled() { return none }
  (try before.expanded(outgoing, incoming)).tidy_form()
}

// Whether this search, if it's never paused, comes to the state of a later one.
internal spec fn Bidirectional.comes_to<N, C, E>(
  self,
  later: Bidirectional<N, C>,
  outgoing: fn(N) -> List<Step<N, C>> fails E,
  incoming: fn(N) -> List<Step<N, C>> fails E,
) -> Bool {
  identical(@after(later.expansions(), outgoing, incoming), later.tidy_form())
}

// How a search ends if it has got here, or none if it goes on. It's written apart from `answer`,
// which it checks.
spec fn Bidirectional.ending<N, C, E>(
  self,
  outgoing: fn(N) -> List<Step<N, C>> fails E,
  incoming: fn(N) -> List<Step<N, C>> fails E,
) -> Ending<N, C>? {
  if not @has_settled() {
    return if @expanded(outgoing, incoming) is none { :failed } else { none }
  }

  if @best is some(meeting) { return :found(@route(meeting)) }
  if @forward.has_tried_everything() or @backward.has_tried_everything() {
    :no_route
  } else {
    :overflow
  }
}

// Whether this search, if it's never paused, ends in this way.
internal spec fn Bidirectional.ends_in<N, C, E>(
  self,
  ending: Ending<N, C>,
  outgoing: fn(N) -> List<Step<N, C>> fails E,
  incoming: fn(N) -> List<Step<N, C>> fails E,
) -> Bool {
  any last: Bidirectional<N, C> {
    last.is_tidy()
      and @comes_to(last, outgoing, incoming)
      and identical(last.ending(outgoing, incoming), ending)
  }
}

// Whether this search, if it's never paused, comes to this outcome, or to where it has paused.
internal spec fn Bidirectional.foretells<N, C, E>(
  self,
  outcome: Outcome<N, C, Bidirectional<N, C>>,
  outgoing: fn(N) -> List<Step<N, C>> fails E,
  incoming: fn(N) -> List<Step<N, C>> fails E,
) -> Bool {
  match outcome {
    :found(route) => @ends_in(:found(route), outgoing, incoming)
    :no_route => @ends_in(:no_route, outgoing, incoming)
    :paused(later) => @comes_to(later, outgoing, incoming)
  }
}

proof fn Bidirectional.stops_at<N, C, E>(
  self,
  last: Bidirectional<N, C>,
  expansions: Int,
  outgoing: fn(N) -> List<Step<N, C>> fails E,
  incoming: fn(N) -> List<Step<N, C>> fails E,
) {
  require last.is_tidy(),
    @comes_to(last, outgoing, incoming),
    last.ending(outgoing, incoming) is not none
  require expansions > last.expansions()
  decreases expansions
  claim @after(expansions, outgoing, incoming) is none

  if expansions - 1 > last.expansions() { @stops_at(last, expansions - 1, outgoing, incoming) }
}

internal proof fn Bidirectional.has_one_ending<N, C, E>(
  self,
  outgoing: fn(N) -> List<Step<N, C>> fails E,
  incoming: fn(N) -> List<Step<N, C>> fails E,
) {
  claim every one: Ending<N, C> {
    every other: Ending<N, C> {
      if @ends_in(one, outgoing, incoming) and @ends_in(other, outgoing, incoming) {
        identical(one, other)
      }
    }
  }

  prove every last: Bidirectional<N, C> {
    every later: Bidirectional<N, C> {
      if last.is_tidy()
          and @comes_to(last, outgoing, incoming)
          and last.ending(outgoing, incoming) is not none
          and later.is_tidy()
          and later.expansions() > last.expansions() {
        not @comes_to(later, outgoing, incoming)
      }
    }
  } by {
    @stops_at(last, later.expansions(), outgoing, incoming)
  }
}
