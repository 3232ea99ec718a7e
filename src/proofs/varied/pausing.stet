// Why pausing a search for varied routes changes nothing, by the argument in
// frontier/pausing.stet. Only proofs call the functions here.

part of wayfinder

// How many times the search has asked for a node's steps, in all of its calls.
internal spec fn Varied.expansions(self) -> Int { @sides.expansions() }

// The search after one more turn, or none if that fails.
fn Varied.advanced<N, C, E>(
  self,
  side: Direction,
  outgoing: fn(N) -> List<Step<N, C>> fails E,
  incoming: fn(N) -> List<Step<N, C>> fails E,
  limits: fn(C) -> Limits<C> fails E,
) -> Varied<N, C>? {
  var search = copy self
  search.take_turn(side, outgoing, incoming, limits) catch _ { return none }
  search
}

fn Varied.finished(self) -> ListEnding<N, C> {
  selection = (copy self).finish() catch _ { return :overflow }
  if selection is :found(routes) { :found(routes) } else { :no_route }
}

// Where a search that's never paused has got to after so many expansions, if it makes that
// many.
spec fn Varied.after<N, C, E>(
  self,
  expansions: Int,
  outgoing: fn(N) -> List<Step<N, C>> fails E,
  incoming: fn(N) -> List<Step<N, C>> fails E,
  limits: fn(C) -> Limits<C> fails E,
) -> Varied<N, C>? {
  decreases expansions

  if expansions <= 0 { return self }
  before = try @after(expansions - 1, outgoing, incoming, limits)
  before.advanced(try before.turn, outgoing, incoming, limits)
}

// Whether this search, if it's never paused, comes to the state of a later one.
internal spec fn Varied.comes_to<N, C, E>(
  self,
  later: Varied<N, C>,
  outgoing: fn(N) -> List<Step<N, C>> fails E,
  incoming: fn(N) -> List<Step<N, C>> fails E,
  limits: fn(C) -> Limits<C> fails E,
) -> Bool {
  identical(@after(later.expansions(), outgoing, incoming, limits), later)
}

// How a search ends if it has got here, or none if it goes on.
spec fn Varied.ending<N, C, E>(
  self,
  outgoing: fn(N) -> List<Step<N, C>> fails E,
  incoming: fn(N) -> List<Step<N, C>> fails E,
  limits: fn(C) -> Limits<C> fails E,
) -> ListEnding<N, C>? {
  side = @turn else return @finished()
  if @advanced(side, outgoing, incoming, limits) is none { :failed } else { none }
}

// Whether this search, if it's never paused, ends in this way.
internal spec fn Varied.ends_in<N, C, E>(
  self,
  ending: ListEnding<N, C>,
  outgoing: fn(N) -> List<Step<N, C>> fails E,
  incoming: fn(N) -> List<Step<N, C>> fails E,
  limits: fn(C) -> Limits<C> fails E,
) -> Bool {
  any last: Varied<N, C> {
    @comes_to(last, outgoing, incoming, limits)
      and identical(last.ending(outgoing, incoming, limits), ending)
  }
}

// Whether this search, if it's never paused, comes to this outcome, or to where it has paused.
internal spec fn Varied.foretells<N, C, E>(
  self,
  selection: Selection<N, C>,
  outgoing: fn(N) -> List<Step<N, C>> fails E,
  incoming: fn(N) -> List<Step<N, C>> fails E,
  limits: fn(C) -> Limits<C> fails E,
) -> Bool {
  match selection {
    :found(routes) => @ends_in(:found(routes), outgoing, incoming, limits)
    :no_route => @ends_in(:no_route, outgoing, incoming, limits)
    :paused(later) => @comes_to(later, outgoing, incoming, limits)
  }
}

proof fn Varied.stops_at<N, C, E>(
  self,
  last: Varied<N, C>,
  expansions: Int,
  outgoing: fn(N) -> List<Step<N, C>> fails E,
  incoming: fn(N) -> List<Step<N, C>> fails E,
  limits: fn(C) -> Limits<C> fails E,
) {
  require @comes_to(last, outgoing, incoming, limits),
    last.ending(outgoing, incoming, limits) is not none
  require expansions > last.expansions()
  decreases expansions
  claim @after(expansions, outgoing, incoming, limits) is none

  if expansions - 1 > last.expansions() {
    @stops_at(last, expansions - 1, outgoing, incoming, limits)
  }
}

internal proof fn Varied.has_one_ending<N, C, E>(
  self,
  outgoing: fn(N) -> List<Step<N, C>> fails E,
  incoming: fn(N) -> List<Step<N, C>> fails E,
  limits: fn(C) -> Limits<C> fails E,
) {
  claim every one: ListEnding<N, C> {
    every other: ListEnding<N, C> {
      if @ends_in(one, outgoing, incoming, limits) and @ends_in(other, outgoing, incoming, limits) {
        identical(one, other)
      }
    }
  }

  prove every last: Varied<N, C> {
    every later: Varied<N, C> {
      if @comes_to(last, outgoing, incoming, limits)
          and last.ending(outgoing, incoming, limits) is not none
          and later.expansions() > last.expansions() {
        not @comes_to(later, outgoing, incoming, limits)
      }
    }
  } by {
    @stops_at(last, later.expansions(), outgoing, incoming, limits)
  }
}
