import wayfinder { Route, a_star, alternatives, bidirectional, dijkstra }
import ./helpers/graphs { Graph }
import ./helpers/lines { road, road_back }
import ./helpers/methods { Method, Questions, Spy }
import ./helpers/model { Puzzle, Shape }
import ./helpers/odd_costs

test "pausing changes neither the answer nor the work, and each pause has spent its budget" {
  method = each(Method.all)
  seed = each(0..1000)
  puzzle = Puzzle<Int>.random(each(Shape.all), seed, roll => {
    if seed % 4 == 0 { odd_costs.huge(roll) } else { odd_costs.number(roll) }
  })

  var whole = Spy {}, paused = Spy.with_small_budgets(seed)
  expect paused.solve(method, puzzle) == whole.solve(method, puzzle)
  paused.expect_same_work(whole)
}

test "pausing doesn't change which negative step is named" {
  method = each(Method.all)
  seed = each(0..500)
  puzzle = Puzzle<Int>.random(each(Shape.all), seed, roll => roll - 1)
  var whole = Spy {}, paused = Spy.with_small_budgets(seed)
  expect paused.solve(method, puzzle) == whole.solve(method, puzzle)
}

test "a pause is distinct from finding no route" {
  graph = Graph.of([(0, 1, 1)])
  expect dijkstra(0, [2], node => graph.outgoing(node), budget: 1) is :paused(_)
  expect dijkstra(0, [2], node => graph.outgoing(node), budget: 2) is :no_route
}

test "a budget ends a search that would go on forever" {
  expect dijkstra(0, [-1], road, budget: 1000) is :paused(_)
}

// The goal is just out of reach, so a call that ignored its budget would find it.
test "every call spends its budget and no more, whatever the size" {
  budget = Size(each(0..300))
  goal = 2 * budget + 1
  var spy = Questions {}, behind = Questions {}
  match each(0..4) {
    0 => expect dijkstra(0, [goal], n => spy.note(n, road(n)), budget) is :paused(search)
      and search.resume(n => spy.note(n, road(n)), budget) is :paused(_)
    1 => expect a_star(0, [goal], n => spy.note(n, road(n)), _ => 0, budget) is :paused(search)
      and search.resume(n => spy.note(n, road(n)), _ => 0, budget) is :paused(_)
    2 => expect alternatives(0, [goal], n => spy.note(n, road(n)), budget) is :paused(search)
      and search.resume(n => spy.note(n, road(n)), budget) is :paused(_)
    else => {
      outcome = bidirectional(
        0,
        [goal],
        n => spy.note(n, road(n)),
        n => behind.note(n, road_back(n)),
        budget,
      )
      :paused(search) = outcome else panic("the goal is out of reach")
      later = search.resume(n => spy.note(n, road(n)), n => behind.note(n, road_back(n)), budget)
      expect later is :paused(_)
    }
  }

  expect spy.nodes.size + behind.nodes.size == 2 * budget
}

test "a paused search is a value, which can be resumed twice" {
  :paused(search) = dijkstra(0, [2], road, budget: 1) else panic("one expansion is too few")
  for _ in 0..2 {
    expect search.resume(road) is :found(Route { nodes: [0, 1, 2], cost: 2 })
  }
}

data Landslide { node: Int }

test "a copy of a paused search carries on after the original has failed" {
  :paused(search) = dijkstra(0, [5], road, budget: 2) else panic("the goal is further")
  spare = copy search
  expect search.resume(node => {
    if node == 3 { fail Landslide { node } }
    road(node)
  }) fails Landslide { node: 3 }

  var asked = Questions {}
  expect spare.resume(n => asked.note(n, road(n)))
    is :found(Route { nodes: [0, 1, 2, 3, 4, 5], cost: 5 })
  expect asked.nodes == [2, 3, 4]
}

test "every search answers with a budget of 0, if the start is a goal or there's no goal" {
  method = each(Method.all)
  graph = Graph.of([(0, 1, 1), (1, 0, 1)])
  var arrived = Spy { budgets: [0] }, aimless = Spy { budgets: [0] }
  expect arrived.solve(method, Puzzle { graph, start: 0, goals: [1, 0] })
    is :found(Route { nodes: [0], cost: 0 })
  expect aimless.solve(method, Puzzle { graph, start: 0, goals: [] }) is :no_route
  expect arrived.spent == [0] and aimless.spent == [0]
}
