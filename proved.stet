// This file is only here for its proofs. A generic function is proved for the types and functions
// that it's given, so these call each search on an arbitrary graph.

import ./wayfinder { Bidirectional, Outcome, Ranking, Step }

pub data Graph { steps: Map<Int, List<Step<Int, Int>>> }

fn Graph.steps_of(self, node: Int) -> List<Step<Int, Int>> { @steps.get(node) else [] }

pub fn search_both_ways(
  start: Int,
  goals: [Int],
  outgoing: Graph,
  incoming: Graph,
  budget: Size?,
) -> Outcome<Int, Int, Bidirectional<Int, Int>> {
  wayfinder.bidirectional(
    start,
    goals,
    n => outgoing.steps_of(n),
    n => incoming.steps_of(n),
    budget,
  )
}

pub fn rank(start: Int, goals: [Int], graph: Graph, budget: Size?) -> Ranking<Int, Int> {
  wayfinder.alternatives(start, goals, n => graph.steps_of(n), budget)
}
