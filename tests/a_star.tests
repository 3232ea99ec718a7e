import wayfinder { Route, Step, a_star }
import ./helpers/graphs { Graph }
import ./helpers/grids { Cell, around, unit_steps }
import ./helpers/methods { Questions }

test "a node is reopened when a cheaper way to it turns up, but isn't estimated again" {
  // The estimate at 1 holds back the cheap way to 2 until 2 has been expanded.
  graph = Graph.of([(0, 1, 1), (0, 2, 3), (1, 2, 1), (2, 3, 5)])
  var asked = List<Int>(), estimated = List<Int>()
  outcome = a_star(
    0,
    [3],
    node => {
      asked.push(node)
      graph.outgoing(node)
    },
    node => {
      estimated.push(node)
      if node == 1 { 6 } else { 0 }
    },
  )

  expect outcome is :found(Route { nodes: [0, 1, 2, 3], cost: 7 })
  expect asked == [0, 2, 1, 2]
  expect estimated == [1, 2, 3]
}

test "a negative estimate at a goal doesn't let a costly route win" {
  graph = Graph.of([(0, 2, 10), (0, 1, 1), (1, 2, 1)])
  outcome = a_star(0, [2], node => graph.outgoing(node), node => if node == 2 { -100 } else { 0 })
  expect outcome is :found(Route { nodes: [0, 1, 2], cost: 2 })
}

test "an estimate that's NaN or negative counts as zero, at any node" {
  graph = Graph.of([(0, 3, 9.0), (0, 1, 1.0), (1, 2, 1.0), (2, 3, 1.0)])
  odd = each(0.0 / 0.0, -1.0, -F64.infinity())
  (first, last) = each((0, 3), (1, 1), (2, 2), (3, 3))
  outcome = a_star(0, [3], n => graph.outgoing(n), n => if first <= n <= last { odd } else { 0.0 })
  expect outcome is :found(route) and route == Route { nodes: [0, 1, 2, 3], cost: 3.0 }
}

test "an infinite estimate at a dead end doesn't turn no route into a failure" {
  graph = Graph.of([(0, 1, 1.0), (1, 2, 1.0)])
  expect a_star(0, [9], n => graph.outgoing(n), _ => F64.infinity()) is :no_route
}

test "an infinite estimate doesn't hide the only route" {
  graph = Graph.of([(0, 1, 1.0), (1, 2, 1.0)])
  outcome = a_star(0, [2], n => graph.outgoing(n), _ => F64.infinity())
  expect outcome is :found(route) and route == Route { nodes: [0, 1, 2], cost: 2.0 }
}

test "a walled-in room is only searched once, however large its estimate is" {
  room = Graph.of([(0, 1, 1.0), (0, 2, 5.0), (1, 2, 1.0), (2, 3, 1.0)])
  estimate = each(1e30, F64.max_value(), F64.infinity())
  var spy = Questions {}
  outcome = a_star(0, [9], n => spy.note(n, room.outgoing(n)), _ => estimate)
  expect outcome is :no_route and spy.nodes == [0, 1, 2, 3]
}

test "of the nodes that tie, the lowest estimate is expanded first, and then the oldest" {
  graph = Graph.of([(0, 1, 1), (0, 2, 2), (0, 3, 1), (0, 4, 2), (0, 5, 1), (0, 6, 2)])
  var spy = Questions {}
  outcome = a_star(0, [9], n => spy.note(n, graph.outgoing(n)), n => 1 + n % 2)
  expect outcome is :no_route and spy.nodes == [0, 2, 4, 6, 1, 3, 5]
}

test "a dead end may have the largest estimate" {
  graph = Graph.of([(0, 1, 1), (0, 2, 5)])
  estimates = [0, Int.max_value(), 0]
  outcome = a_star(0, [2], node => graph.outgoing(node), node => estimates[node])
  expect outcome is :found(Route { nodes: [0, 2], cost: 5 })
}

test "an estimate that overshoots still gives a real route, at its real cost" {
  graph = Graph.of([(0, 2, 10), (0, 1, 1), (1, 2, 1)])
  outcome = a_star(0, [2], node => graph.outgoing(node), node => if node == 1 { 50 } else { 0 })
  expect outcome is :found(Route { nodes: [0, 2], cost: 10 })
}

fn open_ground(cell: Cell) -> List<Step<Cell, Int>> { unit_steps(around(cell)) }

test "an exact estimate crosses open ground with one expansion for each step" {
  outcome = a_star((0, 0), [(30, 20)], open_ground, ((x, y)) => (30 - x).abs() + (20 - y).abs(), 50)
  expect outcome is :found(Route { cost: 50, .. })
}
