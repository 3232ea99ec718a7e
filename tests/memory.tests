// A search's memory should grow with the nodes that it reaches, and not with the steps that it
// sees. A ranking's should grow with the routes that it gives, and not with their squares.

import random
import tasks
import wayfinder {
  Limits, Route, Step, a_star, bidirectional, cheapest_routes, dijkstra, varied_routes,
}
import ./helpers/checks { found }
import ./helpers/lines { hop_or_skip }
import ./helpers/series { Series }

type Call = dijkstra | a_star | bidirectional | alternative | chase

fn Series.solve(self, call: Call) -> Route<Int, Int> {
  match call {
    :dijkstra => found(dijkstra(0, [@last], n => @outgoing(n)))
    :a_star => found(a_star(0, [@last], n => @outgoing(n), _ => 0))
    :bidirectional => found(bidirectional(0, [@last], n => @outgoing(n), n => @incoming(n)))
    :alternative => copy cheapest_routes(0, [@last], n => @outgoing(n), 1)[0]
    :chase => {
      // It pauses after each node, and its goal is one that it has reached already.
      var outcome = a_star(0, [-1], n => @outgoing(n), _ => 0, budget: 1)
      while outcome is :paused(search) {
        outcome = search.with_goals([@last]).resume(n => @outgoing(n), n => @last - n, budget: 1)
      }

      found(outcome)
    }
  }
}

test "a route through 3,001 nodes and 4.5 million steps fits in 16 megabytes" {
  set_time_limit(120s)
  call = each(Call.dijkstra, :a_star, :bidirectional, :alternative)
  route = tasks.isolated(limits: tasks.Limits { memory: 16_000_000 }, () => {
    Series { last: 3000 }.solve(call)
  })

  expect route == Route { nodes: List.filled_by(3001, node => node), cost: 3000 }
}

test "one route's memory is in proportion to the nodes and the longest list of steps" {
  series = Series { last: each(100, 400), power: each(1..=3), noise: each(0, 9), lanes: each(1, 3) }
  call = each(Call.all)
  bytes_per_item = 800
  limits = tasks.Limits { memory: bytes_per_item * (series.last + series.last * series.lanes) }
  route = tasks.isolated(limits, () => series.solve(call))

  // The steps all lead onward, so one pass finds the cheapest way to each node.
  var least: List<Int> = [0]
  for to in 1..=series.last {
    least.push(series.incoming(to).map(step => least[step.node] + step.cost).min() else 0)
  }

  expect route.cost == least[series.last]
}

test "two routes of a thousand steps fit in two megabytes" {
  routes = tasks.isolated(limits: tasks.Limits { memory: 2 << 20 }, () => {
    cheapest_routes(0, [1000], node => if node < 1000 { hop_or_skip(node) } else { [] }, 2)
  })

  expect routes.map(route => route.cost) == [1000, 1001]
}

// A one-way highway, on which each step may change lanes. Where that's dear, an alternative keeps
// to its new lane, and shares no more of the route that it left.
data Highway { length: Int, lanes: Int, toll: Int, seed: Int }

fn Highway.steps(self, place: (Int, Int)) -> List<Step<(Int, Int), Int>> {
  (mile, lane) = place
  var rng = random.new(u64((mile * @lanes + lane) * 100 + @seed))
  List.filled_by(@lanes, next => {
    Step { node: (mile + 1, next), cost: 1 + rng.below(3) + if next == lane { 0 } else { @toll } }
  })
}

test "a ranking's memory is in proportion to the graph and the routes that it gives" {
  highway = Highway { length: 300, lanes: each(2, 3), toll: each(0, 1000), seed: each(0..2) }
  count = Size(each(2, 4))
  goals = List.filled_by(highway.lanes, lane => (highway.length, lane))
  bytes_per_node = 800
  limits = tasks.Limits { memory: bytes_per_node * highway.length * (highway.lanes + count) }
  routes =
    tasks.isolated(limits, () => cheapest_routes((0, 0), goals, at => highway.steps(at), count))
  expect routes.size == count
}

test "varied routes take no memory for each way that they better" {
  series = Series { last: 100, lanes: 20 }
  routes = tasks.isolated(limits: tasks.Limits { memory: 2 << 20 }, () => {
    limits = Limits { ceiling: 102, overlap: 102 }
    selection =
      varied_routes(0, [100], n => series.outgoing(n), n => series.incoming(n), 2, _ => limits)
    :found(offered) = take selection else panic("there are routes")
    offered
  })

  expect routes.map(route => route.cost) == [100, 102]
}

// A step leads from `first` to each number up to 2,000, and from each of those to `last`.
fn fan(node: Int, first: Int, last: Int) -> List<Step<Int, Int>> {
  if node != first { return [Step { node: last, cost: node }] }
  List.filled_by(2000, at => Step { node: at + 1, cost: at + 1 })
}

test "varied routes take no memory for each pair of a route and a node" {
  routes = tasks.isolated(limits: tasks.Limits { memory: 2 << 20 }, () => {
    limits = Limits { ceiling: 4000, overlap: 0 }
    selection = varied_routes(0, [-1], n => fan(n, 0, -1), n => fan(n, -1, 0), 500, _ => limits)
    :found(offered) = take selection else panic("there are routes")
    offered
  })

  expect routes.map(route => route.cost) == List.filled_by(500, at => 2 * (at + 1))
}
