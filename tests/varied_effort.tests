// Checks what a search for varied routes asks of the caller's functions, and how it pauses and
// fails.

import wayfinder { Limits, varied_routes }
import ./helpers/endings { Offer }
import ./helpers/lines { road, road_back }
import ./helpers/methods { Spy }
import ./helpers/model { Puzzle, Shape }
import ./helpers/odd_costs
import ./helpers/offers { offer, random_limits }

// Some of these overflow, and some have negative steps.
fn each_puzzle(seed: Int) -> Puzzle<Int> {
  kind = each(0..3)
  Puzzle<Int>.random(each(Shape.all), seed, roll => {
    [odd_costs.number(roll), odd_costs.huge(roll), roll - 1][kind]
  })
}

test "no call goes over its budget, and pausing changes neither the list nor a failure" {
  seed = each(0..1000)
  puzzle = each_puzzle(seed)
  limits = random_limits(puzzle, seed)
  count = Size(seed % 6)
  var whole = Spy {}, paused = Spy.with_small_budgets(seed)
  expect offer(edit paused, puzzle, count, _ => limits)
    == offer(edit whole, puzzle, count, _ => limits)
  paused.expect_same_work(whole)
}

test "a count of 0 gives an empty list, and asks nothing" {
  puzzle = each_puzzle(each(0..50))
  var spy = each(Spy {}, Spy { budgets: [0] })
  goals = each(puzzle.goals, [])
  expect offer(edit spy, Puzzle { ..puzzle, goals }, 0, _ => panic("no limits are needed"))
    is :found([])
  expect spy.spent == [0]
}

test "where there can be no second route, it does just what a bidirectional search does" {
  puzzle = each_puzzle(each(0..500))
  most = Int.max_value()
  (count, ceiling, overlap) = each((1, most, most), (5, -1, most), (5, most, -1))
  var varied = Spy {}, plain = Spy {}
  expected: Offer<Int> = match plain.solve(:bidirectional, puzzle) {
    :found(route) => :found([route])
    :no_route => :no_route
    :overflow => :overflow
    :negative_step(from, to) => :negative_step(from, to)
  }

  expect offer(edit varied, puzzle, Size(count), _ => Limits { ceiling, overlap }) == expected
  expect varied == plain
}

test "the limits are asked for once, with the cheapest cost, and only if they're needed" {
  seed = each(0..200)
  puzzle = Puzzle<Int>.random(each(Shape.all), seed, odd_costs.number)
  count = Size(each(1, 5))
  var spy = Spy.with_small_budgets(seed), given = List<Int>()
  ending = offer(edit spy, puzzle, count, cheapest => {
    given.push(cheapest)
    Limits { ceiling: 2 * cheapest, overlap: cheapest }
  })

  if count > 1 and not puzzle.goals.has(puzzle.start) and ending is :found(routes) {
    expect given == [routes[0].cost]
  } else {
    expect given.is_empty()
  }
}

data Unknown { number: Int }

fn known(number: Int, missing: Int) -> Int {
  if number == missing { fail Unknown { number } }
  number
}

test "the failure of any of the caller's functions passes through, before or after the first route" {
  // On this line, the sides meet between 4 and 5, and the route costs 9.
  (ahead, behind, cost) = each((2, -1, -1), (7, -1, -1), (-1, 7, -1), (-1, 2, -1), (-1, -1, 9))
  expect varied_routes(
    0,
    [9],
    n => road(known(n, ahead)),
    n => road_back(known(n, behind)),
    2,
    cheapest => Limits { ceiling: known(cheapest, cost), overlap: 0 },
  ) fails Unknown { .. }
}
