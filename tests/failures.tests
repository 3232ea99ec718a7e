// Checks what each search reports when a step is negative, or the caller's function fails.

import wayfinder {
  Limits, Step, a_star, alternatives, bidirectional, cheapest_routes, dijkstra, varied_routes,
}
import ./helpers/methods { Questions }
import ./helpers/model { Puzzle, Shape }

type Call = dijkstra | a_star | bidirectional | alternatives | cheapest_routes | varied_routes

fn search(call: Call, puzzle: Puzzle<Int>, edit ahead: Questions, edit behind: Questions) {
  Puzzle { graph, start, goals } = puzzle
  match call {
    :dijkstra => _ = dijkstra(start, goals, n => ahead.note(n, graph.outgoing(n)))
    :a_star => _ = a_star(start, goals, n => ahead.note(n, graph.outgoing(n)), n => n % 3)
    :alternatives => _ = alternatives(start, goals, n => ahead.note(n, graph.outgoing(n)))
    :cheapest_routes => _ = cheapest_routes(start, goals, n => ahead.note(n, graph.outgoing(n)), 50)
    :bidirectional => _ = bidirectional(
      start,
      goals,
      n => ahead.note(n, graph.outgoing(n)),
      n => behind.note(n, graph.incoming(n)),
    )
    :varied_routes => _ = varied_routes(
      start,
      goals,
      n => ahead.note(n, graph.outgoing(n)),
      n => behind.note(n, graph.incoming(n)),
      5,
      cheapest => Limits { ceiling: 2 * cheapest, overlap: cheapest },
    )
  }
}

test "a search fails if it's shown a negative step, and names the first" {
  puzzle = Puzzle<Int>.random(each(Shape.all), each(0..3000), roll => roll - 1)
  var ahead = Questions {}, behind = Questions {}, named: (Int, Int)? = none
  search(each(Call.all), puzzle, edit ahead, edit behind) catch problem {
    :negative_step(from, to) = problem else panic("these costs are too small to overflow")
    named = (from, to)
  }

  shown = puzzle.graph.edges.first_where(edge => {
    edge.cost < 0 and (ahead.nodes.has(edge.from) or behind.nodes.has(edge.to))
  })

  expect named == shown.map(edge => (edge.from, edge.to))
}

data Unknown { node: Int }

// An endless line, of which one node can't be looked up.
fn along(node: Int, by: Int, missing: Int) -> List<Step<Int, Int>> {
  if node == missing { fail Unknown { node } }
  [Step { node: node + by, cost: 1 }]
}

fn guess(node: Int, missing: Int) -> Int {
  if node == missing { fail Unknown { node } }
  0
}

test "the failure of any of the caller's functions passes through" {
  expect a_star(0, [9], n => along(n, 1, 2), n => guess(n, 5)) fails Unknown { node: 2 }
  expect a_star(0, [9], n => along(n, 1, 5), n => guess(n, 2)) fails Unknown { node: 2 }
  expect bidirectional(0, [9], n => along(n, 1, 2), n => along(n, -1, 2)) fails Unknown { node: 2 }
  expect bidirectional(0, [9], n => along(n, 1, 7), n => along(n, -1, 7)) fails Unknown { node: 7 }
  expect cheapest_routes(0, [9], n => along(n, 1, 2), 1) fails Unknown { node: 2 }
}
