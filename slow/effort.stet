// Checks the memory and expansions of searches that take too long for the other tests.

import tasks
import wayfinder { Outcome, Route, Step }

type Cell = (Int, Int)

data Mismatch { check: Text }

fn confirm(check: Str, holds: Bool) {
  if not holds { fail Mismatch { check } }
}

// Runs some work in 16 MB, and prints how long it took.
fn measured<T: Copy + Owned, E: Copy>(name: Str, work: fn() -> T fails E) -> T {
  began = Clock.monotonic()
  value = tasks.isolated(tasks.Limits { memory: 16_000_000 }, work)
  Console.print("{name}: {(Clock.monotonic() - began).ms()} ms")
  value
}

fn found<Search>(outcome: Outcome<Cell, Int, Search>) -> Route<Cell, Int> {
  :found(route) = outcome else fail Mismatch { check: "a route is found" }
  route
}

const series_end = 10_000

// The steps between one place in a series and each of some others.
fn segments(cell: Cell, first: Int, last: Int) -> List<Step<Cell, Int>> {
  var steps = List<Step<Cell, Int>>()
  for x in first..=last {
    steps.push(Step { node: (x, 0), cost: (x - cell.0) * (x - cell.0) })
  }

  steps
}

fn later(cell: Cell) -> List<Step<Cell, Int>> { segments(cell, cell.0 + 1, series_end) }

fn earlier(cell: Cell) -> List<Step<Cell, Int>> { segments(cell, 0, cell.0 - 1) }

fn cut_a_series() {
  goal = (series_end, 0)
  plain = measured(
    "Dijkstra, over 50 million steps",
    () => found(wayfinder.dijkstra((0, 0), [goal], later)),
  )
  two_way = measured("Bidirectional, over 50 million steps", () => {
    found(wayfinder.bidirectional((0, 0), [goal], later, earlier))
  })

  confirm("each segment is short", plain.cost == series_end and two_way == plain)
}

// Counts the nodes that a search asks about, on a grid where every step costs 1.
data Plain { side: Int, asked: Int = 0 }

fn Plain.outgoing(edit self, cell: Cell) -> List<Step<Cell, Int>> {
  @asked += 1
  (x, y) = cell
  [(x + 1, y), (x, y + 1), (x - 1, y), (x, y - 1)]
    .filter(((a, b)) => 0 <= a < @side and 0 <= b < @side)
    .map(node => Step { node, cost: 1 })
}

fn rank_across_a_plain() {
  (routes, asked) = measured("3 alternatives across 90,000 cells", () => {
    var plain = Plain { side: 300 }
    (wayfinder.cheapest_routes((0, 0), [(299, 299)], cell => plain.outgoing(cell), 3), plain.asked)
  })

  confirm("they tie", routes.map(route => route.cost) == [598, 598, 598])

  // One whole search for each fork makes 63 million expansions.
  confirm("retries add at most a tenth", asked <= 69_000_000)
}

fn main() {
  cut_a_series()
  rank_across_a_plain()
}
