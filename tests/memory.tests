// A ranking's memory should grow with the routes that it gives, and not with their squares.

import tasks
import wayfinder { Step, cheapest_routes }

fn hop_or_skip(node: Int) -> List<Step<Int, Int>> {
  if node >= 1000 { return [] }
  [Step { node: node + 1, cost: 1 }, Step { node: node + 2, cost: 3 }]
}

test "two routes of a thousand steps fit in two megabytes" {
  routes = tasks.isolated(limits: tasks.Limits { memory: 2 << 20 }, () => {
    cheapest_routes(0, [1000], hop_or_skip, 2)
  })

  expect routes.map(route => route.cost) == [1000, 1001]
}
