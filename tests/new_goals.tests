// Gives paused searches new goals.

import wayfinder { Dijkstra, Route, Step, dijkstra }
import ./graphs { Graph }
import ./methods { Questions, answer_of }
import ./model { Answer }

fn road(node: Int) -> List<Step<Int, Int>> { [Step { node: node + 1, cost: 1 }] }

// The numbers from `first` to `last`, with both.
fn span(first: Int, last: Int) -> List<Int> { List.filled_by(last - first + 1, at => first + at) }

fn along_road(goal: Int) -> Answer<Int> { :found(Route { nodes: span(0, goal), cost: goal }) }

fn paused_on_road() -> Dijkstra<Int, Int> {
  var asked = Questions {}
  :paused(search) = dijkstra(0, [10], n => asked.note(n, road(n)), budget: 3)
    else panic("the goal is further than that")
  expect asked.nodes == [0, 1, 2]
  search
}

// Resumes a search with no budget, and returns its answer and what it asked about.
fn finish_on_road(take search: Dijkstra<Int, Int>) -> (Answer<Int>, List<Int>) {
  var asked = Questions {}
  outcome = search.resume(n => asked.note(n, road(n)))
  (answer_of(outcome), asked.nodes)
}

test "a search carries on to a nearer goal, the same one, or through the old one to a further" {
  goal = each(5, 10, 12)
  expect finish_on_road(paused_on_road().with_goals([goal]))
    == (along_road(goal), span(3, goal - 1))
}

test "the route goes to the nearest of the new goals" {
  expect finish_on_road(paused_on_road().with_goals([7, 4])) == (along_road(4), span(3, 3))
}

test "no goals give no route, and nothing more is asked" {
  (answer, asked) = finish_on_road(paused_on_road().with_goals([]))
  expect answer is :no_route and asked.is_empty()
}

test "the last list of goals counts" {
  search = paused_on_road()
  earlier = each(search.with_goals([5]), search.with_goals([1]), search.with_goals([]))
  expect finish_on_road(earlier.with_goals([8])) == (along_road(8), span(3, 7))
}

test "a goal that has been passed is found at once" {
  goal = each(0..=3)
  outcome = paused_on_road().with_goals([7, 3, goal]).resume(road, budget: 0)
  expect outcome is :found(_) and answer_of(outcome) == along_road(goal)
}

test "a new goal that has been reached may still have a cheaper way" {
  town = Graph.of([(0, 1, 2), (0, 2, 5), (1, 3, 5), (1, 4, 7), (2, 4, 1), (3, 9, 3)])
  var before = Questions {}, after = Questions {}
  :paused(search) = dijkstra(0, [9], n => before.note(n, town.outgoing(n)), budget: 2)
    else panic("the goal is further than that")
  expect before.nodes == [0, 1]
  expect search.with_goals([4]).resume(n => after.note(n, town.outgoing(n)))
    is :found(Route { nodes: [0, 2, 4], cost: 6 })
  expect after.nodes == [2]
  expect search.with_goals([7]).resume(n => town.outgoing(n)) is :no_route
}

test "a route ends at the first new goal, even if the steps beyond it are free" {
  graph = Graph.of([(0, 1, 1), (1, 2, 0), (2, 3, 0), (3, 4, 1)])
  :paused(search) = dijkstra(0, [9], n => graph.outgoing(n), budget: Size(each(1..=4)))
    else panic("there's more to explore")
  expect search.with_goals([3, 1, 2]).resume(n => graph.outgoing(n), budget: 0)
    is :found(Route { nodes: [0, 1], cost: 1 })
}

test "an earlier overflow counts against a new goal, but not against no goals" {
  graph = Graph.of([(0, 1, 1), (1, 2, Int.max_value()), (1, 3, 1), (3, 4, 1)])
  :paused(search) =
    dijkstra(0, [4], n => graph.outgoing(n), budget: 2) else panic("the goal is further than that")
  expect search.with_goals([]).resume(n => graph.outgoing(n)) is :no_route
  expect search.with_goals([]).with_goals([2]).resume(n => graph.outgoing(n)) fails :overflow
  expect search.with_goals([1, 2]).resume(n => graph.outgoing(n))
    is :found(Route { nodes: [0, 1], cost: 1 })
}

test "a search that hasn't begun can be given its start as a goal" {
  var asked = Questions {}
  :paused(plain) =
    dijkstra(0, [10], n => asked.note(n, road(n)), budget: 0) else panic("there's no budget")
  expect plain.with_goals([0]).resume(n => asked.note(n, road(n)), budget: 0)
    is :found(Route { nodes: [0], cost: 0 })
  expect asked.nodes.is_empty()
}
