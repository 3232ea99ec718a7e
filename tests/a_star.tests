import wayfinder { Route, Step, a_star }
import ./graphs { Graph }

test "a node is reopened when a cheaper way to it turns up" {
  // The estimate at 1 holds back the cheap way to 2 until 2 has been expanded.
  graph = Graph.of([(0, 1, 1), (0, 2, 3), (1, 2, 1), (2, 3, 5)])
  var asked = List<Int>()
  outcome = a_star(
    0,
    [3],
    node => {
      asked.push(node)
      graph.outgoing(node)
    },
    node => if node == 1 { 6 } else { 0 },
  )

  expect outcome is :found(Route { nodes: [0, 1, 2, 3], cost: 7 })
  expect asked == [0, 2, 1, 2]
}

test "a negative estimate at a goal doesn't let a costly route win" {
  graph = Graph.of([(0, 2, 10), (0, 1, 1), (1, 2, 1)])
  outcome = a_star(0, [2], node => graph.outgoing(node), node => if node == 2 { -100 } else { 0 })
  expect outcome is :found(Route { nodes: [0, 1, 2], cost: 2 })
}

test "a dead end may have the largest estimate" {
  graph = Graph.of([(0, 1, 1), (0, 2, 5)])
  estimates = [0, Int.max_value(), 0]
  outcome = a_star(0, [2], node => graph.outgoing(node), node => estimates[node])
  expect outcome is :found(Route { nodes: [0, 2], cost: 5 })
}

test "an estimate that overshoots still gives a real route, at its real cost" {
  graph = Graph.of([(0, 2, 10), (0, 1, 1), (1, 2, 1)])
  outcome = a_star(0, [2], node => graph.outgoing(node), node => if node == 1 { 50 } else { 0 })
  expect outcome is :found(Route { nodes: [0, 2], cost: 10 })
}

fn open_ground(cell: (Int, Int)) -> List<Step<(Int, Int), Int>> {
  (x, y) = cell
  [(x + 1, y), (x - 1, y), (x, y + 1), (x, y - 1)].map(node => Step { node, cost: 1 })
}

test "an exact estimate crosses open ground with one expansion for each step" {
  outcome = a_star((0, 0), [(30, 20)], open_ground, ((x, y)) => (30 - x).abs() + (20 - y).abs(), 50)
  expect outcome is :found(Route { cost: 50, .. })
}
