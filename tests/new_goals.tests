// Gives paused searches new goals.

import wayfinder { Dijkstra, Route, a_star, dijkstra }
import ./helpers/endings { Answer, answer_of }
import ./helpers/graphs { Graph }
import ./helpers/lines { road }
import ./helpers/methods { Questions }

// The numbers from `first` to `last`, with both.
fn span(first: Int, last: Int) -> List<Int> { List.filled_by(last - first + 1, at => first + at) }

fn along_road(goal: Int) -> Answer<Int> { :found(Route { nodes: span(0, goal), cost: goal }) }

fn paused_on_road() -> Dijkstra<Int, Int> {
  var asked = Questions {}
  :paused(search) = dijkstra(0, [10], n => asked.note(n, road(n)), budget: 3)
    else panic("the goal is further than that")
  expect asked.nodes == [0, 1, 2]
  search
}

// Resumes a search with no budget, and returns its answer and what it asked about.
fn finish_on_road(take search: Dijkstra<Int, Int>) -> (Answer<Int>, List<Int>) {
  var asked = Questions {}
  outcome = search.resume(n => asked.note(n, road(n)))
  (answer_of(outcome), asked.nodes)
}

test "a search carries on to a nearer goal, the same one, or through the old one to a further" {
  goal = each(5, 10, 12)
  expect finish_on_road(paused_on_road().with_goals([goal]))
    == (along_road(goal), span(3, goal - 1))
}

test "the route goes to the nearest of the new goals" {
  expect finish_on_road(paused_on_road().with_goals([7, 4])) == (along_road(4), span(3, 3))
}

test "no goals give no route, and nothing more is asked" {
  (answer, asked) = finish_on_road(paused_on_road().with_goals([]))
  expect answer is :no_route and asked.is_empty()
}

test "the last list of goals counts" {
  search = paused_on_road()
  earlier = each(search.with_goals([5]), search.with_goals([1]), search.with_goals([]))
  expect finish_on_road(earlier.with_goals([8])) == (along_road(8), span(3, 7))
}

test "a goal that has been passed is found at once" {
  goal = each(0..=3)
  outcome = paused_on_road().with_goals([7, 3, goal]).resume(road, budget: 0)
  expect outcome is :found(_) and answer_of(outcome) == along_road(goal)
}

test "a new goal that has been reached may still have a cheaper way" {
  town = Graph.of([(0, 1, 2), (0, 2, 5), (1, 3, 5), (1, 4, 7), (2, 4, 1), (3, 9, 3)])
  var before = Questions {}, after = Questions {}
  :paused(search) = dijkstra(0, [9], n => before.note(n, town.outgoing(n)), budget: 2)
    else panic("the goal is further than that")
  expect before.nodes == [0, 1]
  expect search.with_goals([4]).resume(n => after.note(n, town.outgoing(n)))
    is :found(Route { nodes: [0, 2, 4], cost: 6 })
  expect after.nodes == [2]
  expect search.with_goals([7]).resume(n => town.outgoing(n)) is :no_route
}

test "a route ends at the first new goal, even if the steps beyond it are free" {
  graph = Graph.of([(0, 1, 1), (1, 2, 0), (2, 3, 0), (3, 4, 1)])
  :paused(search) = dijkstra(0, [9], n => graph.outgoing(n), budget: Size(each(1..=4)))
    else panic("there's more to explore")
  expect search.with_goals([3, 1, 2]).resume(n => graph.outgoing(n), budget: 0)
    is :found(Route { nodes: [0, 1], cost: 1 })
}

test "an earlier overflow counts against a new goal, but not against no goals" {
  graph = Graph.of([(0, 1, 1), (1, 2, Int.max_value()), (1, 3, 1), (3, 4, 1)])
  :paused(search) =
    dijkstra(0, [4], n => graph.outgoing(n), budget: 2) else panic("the goal is further than that")
  expect search.with_goals([]).resume(n => graph.outgoing(n)) is :no_route
  expect search.with_goals([]).with_goals([2]).resume(n => graph.outgoing(n)) fails :overflow
  expect search.with_goals([1, 2]).resume(n => graph.outgoing(n))
    is :found(Route { nodes: [0, 1], cost: 1 })
}

test "a search that hasn't begun can be given its start as a goal" {
  var asked = Questions {}
  :paused(plain) =
    dijkstra(0, [10], n => asked.note(n, road(n)), budget: 0) else panic("there's no budget")
  expect plain.with_goals([0]).resume(n => asked.note(n, road(n)), budget: 0)
    is :found(Route { nodes: [0], cost: 0 })

  :paused(guided) =
    a_star(0, [10], n => asked.note(n, road(n)), _ => 0, budget: 0) else panic("there's no budget")
  expect guided.with_goals([0]).resume(n => asked.note(n, road(n)), _ => 0, budget: 0)
    is :found(Route { nodes: [0], cost: 0 })
  expect asked.nodes.is_empty()
}

test "A* catches a goal that moves at every pause, and asks about each node once" {
  var asked = Questions {}, goal = 10, calls = 1
  var outcome = a_star(0, [goal], n => asked.note(n, road(n)), n => max(goal - n, 0), budget: 3)
  while outcome is :paused(search) {
    goal += 1
    calls += 1
    outcome =
      search.with_goals([goal]).resume(n => asked.note(n, road(n)), n => max(goal - n, 0), 3)
  }

  expect calls == 5 and answer_of(outcome) == along_road(14) and asked.nodes == span(0, 13)
}

// The estimate for the old goal holds back 1, which is on the cheap way to both 2 and 3.
test "the old estimate doesn't hide a cheaper way to a new goal, expanded or not" {
  graph = Graph.of([(0, 1, 1), (0, 2, 5), (1, 2, 1), (2, 3, 1), (3, 9, 9)])
  budget = Size(each(1..=3))
  :paused(search) = a_star(0, [9], n => graph.outgoing(n), n => if n == 1 { 11 } else { 0 }, budget)
    else panic("the goal is further than that")
  goal = each(2, 3)
  expect search.with_goals([goal]).resume(n => graph.outgoing(n), _ => 0) is :found(route)
    and route == Route { nodes: span(0, goal), cost: goal }
}

test "nor is it remembered when a cheaper way to a waiting node turns up" {
  graph = Graph.of([(0, 1, 1), (0, 2, 10), (1, 2, 1), (1, 3, 5), (2, 3, 1)])
  :paused(search) = a_star(0, [9], n => graph.outgoing(n), n => if n == 2 { 100 } else { 0 }, 1)
    else panic("there's more to explore")
  expect search.with_goals([3]).resume(n => graph.outgoing(n), _ => 0)
    is :found(Route { nodes: [0, 1, 2, 3], cost: 3 })
}

test "a goal that was passed, and is given up while it waits, isn't asked about again" {
  graph = Graph.of([(0, 1, 1), (0, 2, 5), (2, 3, 1), (3, 4, 1)])
  var asked = Questions {}
  :paused(first) = a_star(
    0,
    [4],
    n => asked.note(n, graph.outgoing(n)),
    n => if n == 1 { 99 } else { 0 },
    2,
  ) else panic("the goal is further than that")
  :paused(second) = first.with_goals([2]).resume(n => graph.outgoing(n), _ => 0, budget: 0)
    else panic("1 might lead to 2 more cheaply")
  expect second.with_goals([4]).resume(n => asked.note(n, graph.outgoing(n)), _ => 0)
    is :found(Route { nodes: [0, 2, 3, 4], cost: 7 })
  expect asked.nodes == [0, 2, 1, 3]
}

data NoEstimate { node: Int }

fn no_estimate(node: Int) -> Int { fail NoEstimate { node } }

test "the new estimate's failure passes through, but it isn't asked if there are no goals" {
  :paused(search) = a_star(0, [10], road, _ => 0, budget: 3) else panic("the goal is further")
  expect search.with_goals([5]).resume(road, no_estimate) fails NoEstimate { node: 3 }
  expect search.with_goals([]).resume(road, no_estimate) is :no_route
}

test "the new estimate isn't asked about the start" {
  :paused(search) = a_star(0, [10], road, no_estimate, budget: 0) else panic("there's no budget")
  expect search.with_goals([5]).resume(road, no_estimate) fails NoEstimate { node: 1 }
}

test "the same goals may come with a better estimate" {
  graph = Graph.of([(0, 1, 1), (0, 2, 1), (1, 9, 1), (2, 9, 9)])
  :paused(search) = a_star(0, [9], n => graph.outgoing(n), n => if n == 1 { 99 } else { 0 }, 1)
    else panic("the goal is further than that")
  expect search.with_goals([9]).resume(n => graph.outgoing(n), _ => 0)
    is :found(Route { nodes: [0, 1, 9], cost: 2 })
}

test "of the nodes that tie, the lowest new estimate is expanded first" {
  graph = Graph.of([(0, 1, 1), (0, 2, 2), (0, 3, 3)])
  :paused(search) =
    a_star(0, [9], n => graph.outgoing(n), n => n, budget: 1) else panic("there's more to explore")
  var asked = Questions {}
  outcome = search.with_goals([8]).resume(n => asked.note(n, graph.outgoing(n)), n => 3 - n)
  expect outcome is :no_route and asked.nodes == [3, 2, 1]
}
