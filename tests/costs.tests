import wayfinder { Cost }

fn total<C: Cost>(costs: [C]) -> C? {
  var sum = C.zero()
  for cost in costs { sum = try sum.plus(cost) }
  sum
}

test "the built-in costs add up from zero" {
  expect total([2, 3]) == 5
  expect total([u32(2), 3]) == 5
  expect total([u64(2), 3]) == 5
  expect total([0.5, 0.25]) == 0.75
  expect total([F32(0.5), 0.25]) == 0.75
  expect total([2m, 30s]) == 150s
}

test "a sum that doesn't fit is none" {
  expect total([Int.max_value(), 1]) is none
  expect total([u32.max_value(), 1]) is none
  expect total([u64.max_value(), 1]) is none
  expect total([F64.max_value(), F64.max_value()]) is none
  expect total([F32.max_value(), F32.max_value()]) is none
  expect total([Duration.from_ms(Int.max_value()), 1us]) is none
}

fn never_adds_up<C: Cost>(a: C, b: C) -> Bool { a.plus(b) is none and b.plus(a) is none }

test "no sum with an infinite float fits, on either side" {
  expect never_adds_up(F64.infinity(), each(0.0, 1.0, F64.max_value(), F64.infinity()))
  expect never_adds_up(F32.infinity(), each(F32(0), F32(1), F32.max_value(), F32.infinity()))
}

fn is_ranked<C: Cost>(low: C, high: C) -> Bool {
  low.is_at_most(low) and low.is_at_most(high) and not high.is_at_most(low)
}

test "the built-in costs compare as numbers do" {
  expect is_ranked(1, 2) and is_ranked(u32(1), 2) and is_ranked(u64(1), 2)
  expect is_ranked(1.0, 2.0) and is_ranked(F32(1), 2.0) and is_ranked(1s, 2s)
}
