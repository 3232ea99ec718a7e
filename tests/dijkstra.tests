import wayfinder { Route, SearchError, Step, dijkstra }
import ./helpers/graphs { Graph }
import ./helpers/lines { road }

test "the cheapest route needn't have the fewest steps" {
  graph = Graph.of([(0, 3, 10), (0, 1, 2), (1, 2, 3), (2, 3, 4)])
  expect dijkstra(0, [3], node => graph.outgoing(node))
    is :found(Route { nodes: [0, 1, 2, 3], cost: 9 })
}

test "the route goes to the cheapest goal" {
  graph = Graph.of([(0, 1, 5), (0, 2, 4)])
  expect dijkstra(0, [1, 2, 9], node => graph.outgoing(node))
    is :found(Route { nodes: [0, 2], cost: 4 })
}

test "a start that's a goal costs nothing" {
  graph = Graph.of([(0, 0, 1)])
  expect dijkstra(0, [0], node => graph.outgoing(node)) is :found(Route { nodes: [0], cost: 0 })
}

test "a loop that costs nothing doesn't trap the search" {
  graph = Graph.of([(0, 1, 0), (1, 0, 0), (2, 0, 1)])
  expect dijkstra(0, [2], node => graph.outgoing(node)) is :no_route
}

test "of two equal routes, the one that was found first wins" {
  graph = Graph.of([(0, 2, 1), (0, 1, 1), (1, 3, 1), (2, 3, 1)])
  expect dijkstra(0, [3], node => graph.outgoing(node))
    is :found(Route { nodes: [0, 2, 3], cost: 2 })
}

test "each node is asked about once, even if a cheaper way to it turns up" {
  graph = Graph.of([(0, 2, 5), (0, 1, 1), (1, 2, 1), (2, 3, 9)])
  var asked = List<Int>()
  _ = dijkstra(0, [3], node => {
    asked.push(node)
    graph.outgoing(node)
  })

  expect asked == [0, 1, 2]
}

fn add_or_double(number: Int) -> List<Step<Int, Int>> {
  [Step { node: number + 1, cost: 1 }, Step { node: number * 2, cost: 1 }]
}

test "a graph can be endless" {
  expect dijkstra(1, [11], add_or_double) is :found(Route { nodes: [1, 2, 4, 5, 10, 11], cost: 5 })
  expect dijkstra(1, [], add_or_double) is :no_route
}

test "a negative step is reported" {
  graph = Graph.of([(0, 1, 1), (1, 2, -1)])
  expect dijkstra(0, [2], node => graph.outgoing(node)) fails :negative_step(1, 2)
  expect "{SearchError<Int>.negative_step(1, 2)}" == "the step from 1 to 2 has a negative cost"
}

test "a step that costs NaN is reported as negative" {
  graph = Graph.of([(0, 1, 0.0 / 0.0)])
  expect dijkstra(0, [1], node => graph.outgoing(node)) fails :negative_step(0, 1)
}

test "an overflow says that no route is left" {
  expect "{SearchError<Int>.overflow}" == "any route that's left costs more than its type can hold"
}

test "a cost that overflows is reported only if there's no other route" {
  graph = Graph.of([(0, 1, 1), (1, 2, Int.max_value()), (1, 3, 1)])
  expect dijkstra(0, [2], node => graph.outgoing(node)) fails :overflow
  expect dijkstra(0, [2, 3], node => graph.outgoing(node))
    is :found(Route { nodes: [0, 1, 3], cost: 2 })
}

data MissingTile { node: Int }

fn load_tile(node: Int) -> List<Step<Int, Int>> {
  if node == 2 { fail MissingTile { node } }
  road(node)
}

test "the caller's own failure passes through" {
  expect dijkstra(0, [5], load_tile) fails MissingTile { node: 2 }
}
