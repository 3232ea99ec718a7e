// How a search ended, with its failure as a value that can be compared.

import wayfinder { Cost, Outcome, Route, SearchError }

pub type Ending<Found> = found(Found) | no_route | overflow | negative_step(Int, Int)

// The ending of a search for one route.
pub type Answer<C> = Ending<Route<Int, C>>

// The ending of a search for varied routes.
pub type Offer<C> = Ending<List<Route<Int, C>>>

pub fn answer_of<C: Cost, Search>(outcome: Outcome<Int, C, Search>) -> Answer<C> {
  match outcome {
    :found(route) => :found(route)
    :no_route => :no_route
    :paused(_) => panic("the search was resumed until it ended")
  }
}

pub fn ending_of<Found>(problem: SearchError<Int>) -> Ending<Found> {
  match problem {
    :overflow => :overflow
    :negative_step(from, to) => :negative_step(from, to)
  }
}
