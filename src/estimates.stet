// What the caller's estimate has said of each node, so that it needn't be asked again.

part of frontier

// A search that has no estimate doesn't keep its zeros, which would cost time and memory.
type Estimates<C: Cost> {
  are_kept: Bool = false,
  round: Int = 0,                // How many times the estimate has changed.
  guesses: List<Guess<C>> = [],  // Each is at its node's position.
}
  claim every guess in @guesses {
    guess.round <= @round and (if is_lawful<C>() { C.zero().is_at_most(guess.cost) })
  }

// It only counts in the round that it was made in, so a change needn't visit every node.
type Guess<C> { round: Int, cost: C }

fn Estimates.get(self, position: Size) -> C? {
  guess = try @guesses.get(position)
  if guess.round == @round { guess.cost } else { none }
}

fn Estimates.forget(edit self) {
  claim every position: Size { @get(position) is none }

  @round += 1
}

// Returns the estimate for the node at a position in `reached`, and asks only if it isn't known.
fn Estimates.recall<C, N: Key + Copy + Owned, E>(
  edit self,
  reached: Map<N, Size>,
  position: Size,
  estimate: fn(N) -> C fails E,
) -> C fails E {
  proved require position < reached.size
  claim if succeeds and is_lawful<C>() { C.zero().is_at_most(result) }
  claim if always_answers(estimate) { succeeds }
  claim every problem: Problem<N, C> {
    if succeeds and (old self).are_true_of(reached, problem) and problem.has_estimates(estimate) {
      @are_true_of(reached, problem)
        and identical(result, problem.estimate_at(reached.key_at(position)))
    }
  }

  if @get(position) is some(known) { return known }
  cost = checked_estimate(reached.key_at(position), estimate)
  if @are_kept { @keep(position, cost) }
  cost
}

fn Estimates.keep(edit self, position: Size, cost: C) {
  proved require if is_lawful<C>() { C.zero().is_at_most(cost) }
  claim every other: Size {
    identical(@get(other), if other == position { cost } else { (old self).get(other) })
  }

  // Nothing may have been asked about the nodes before this one, such as the start.
  while @guesses.size < position { @guesses.push(Guess { round: @round - 1, cost }) }
  guess = Guess { round: @round, cost }
  if position == @guesses.size { @guesses.push(guess) } else { @guesses[position] = guess }
}
