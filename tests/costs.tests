import wayfinder {
  Cost, Limits, Route, Step, a_star, bidirectional, cheapest_routes, dijkstra, varied_routes,
}

fn total<C: Cost>(costs: [C]) -> C? {
  var sum = C.zero()
  for cost in costs { sum = try sum.plus(cost) }
  sum
}

test "the built-in costs add up from zero" {
  expect total([2, 3]) == 5
  expect total([u32(2), 3]) == 5
  expect total([u64(2), 3]) == 5
  expect total([0.5, 0.25]) == 0.75
  expect total([F32(0.5), 0.25]) == 0.75
  expect total([2m, 30s]) == 150s
}

test "a sum that doesn't fit is none" {
  expect total([Int.max_value(), 1]) is none
  expect total([u32.max_value(), 1]) is none
  expect total([u64.max_value(), 1]) is none
  expect total([F64.max_value(), F64.max_value()]) is none
  expect total([F32.max_value(), F32.max_value()]) is none
  expect total([Duration.from_ms(Int.max_value()), 1us]) is none
}

fn never_adds_up<C: Cost>(a: C, b: C) -> Bool { a.plus(b) is none and b.plus(a) is none }

test "no sum with an infinite float fits, on either side" {
  expect never_adds_up(F64.infinity(), each(0.0, 1.0, F64.max_value(), F64.infinity()))
  expect never_adds_up(F32.infinity(), each(F32(0), F32(1), F32.max_value(), F32.infinity()))
}

fn is_ranked<C: Cost>(low: C, high: C) -> Bool {
  low.is_at_most(low) and low.is_at_most(high) and not high.is_at_most(low)
}

test "the built-in costs compare as numbers do" {
  expect is_ranked(1, 2) and is_ranked(u32(1), 2) and is_ranked(u64(1), 2)
  expect is_ranked(1.0, 2.0) and is_ranked(F32(1), 2.0) and is_ranked(1s, 2s)
}

const commute: List<(Text, Text, Duration)> = [
  ("home", "station", 10m),
  ("station", "work", 25m),
  ("home", "work", 40m),
]

fn departures(place: Text) -> List<Step<Text, Duration>> {
  commute.filter(leg => leg.0 == place).map(((_, to, cost)) => Step { node: to, cost })
}

fn arrivals(place: Text) -> List<Step<Text, Duration>> {
  commute.filter(leg => leg.1 == place).map(((from, _, cost)) => Step { node: from, cost })
}

test "every call takes nodes that are Text, and costs that are Durations" {
  home: Text = "home"
  work: List<Text> = ["work"]
  by_train = Route<Text, Duration> { nodes: ["home", "station", "work"], cost: 35m }
  direct = Route<Text, Duration> { nodes: ["home", "work"], cost: 40m }
  expect dijkstra(home, work, departures) is :found(route) and route == by_train
  expect a_star(home, work, departures, _ => 0s) is :found(route) and route == by_train
  expect bidirectional(home, work, departures, arrivals) is :found(route) and route == by_train
  expect cheapest_routes(home, work, departures, 5) == [by_train, direct]

  limits = Limits { ceiling: 40m, overlap: 0s }
  expect varied_routes(home, work, departures, arrivals, 5, _ => limits) is :found(routes)
    and routes == [by_train, direct]
}
