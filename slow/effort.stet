// Checks the memory and expansions of searches that take too long for the other tests.

import tasks
import wayfinder { Step }
import ../tests/helpers/checks { confirm, found }
import ../tests/helpers/grids { Cell, neighbors, unit_steps }
import ../tests/helpers/series { Series }

// Runs some work in 16 MB, and prints how long it took.
fn measured<T: Copy + Owned, E: Copy>(name: Str, work: fn() -> T fails E) -> T {
  began = Clock.monotonic()
  value = tasks.isolated(tasks.Limits { memory: 16_000_000 }, work)
  Console.print("{name}: {(Clock.monotonic() - began).ms()} ms")
  value
}

const long_series = Series { last: 10_000 }

// Lays the series along a row of cells. A second type of node would have this script prove the
// package's claims twice.
fn in_a_row(steps: [Step<Int, Int>]) -> List<Step<Cell, Int>> {
  steps.map(step => Step { node: (step.node, 0), cost: step.cost })
}

fn later(cell: Cell) -> List<Step<Cell, Int>> { in_a_row(long_series.outgoing(cell.0)) }

fn earlier(cell: Cell) -> List<Step<Cell, Int>> { in_a_row(long_series.incoming(cell.0)) }

fn cut_a_series() {
  goal = (long_series.last, 0)
  plain = measured(
    "Dijkstra, over 50 million steps",
    () => found(wayfinder.dijkstra((0, 0), [goal], later)),
  )
  two_way = measured("Bidirectional, over 50 million steps", () => {
    found(wayfinder.bidirectional((0, 0), [goal], later, earlier))
  })

  confirm("each segment is short", plain.cost == long_series.last and two_way == plain)
}

// Counts the nodes that a search asks about, on a grid where every step costs 1.
data Plain { side: Int, asked: Int = 0 }

fn Plain.outgoing(edit self, cell: Cell) -> List<Step<Cell, Int>> {
  @asked += 1
  unit_steps(neighbors(cell, @side))
}

fn rank_across_a_plain() {
  (routes, asked) = measured("3 alternatives across 90,000 cells", () => {
    var plain = Plain { side: 300 }
    (wayfinder.cheapest_routes((0, 0), [(299, 299)], cell => plain.outgoing(cell), 3), plain.asked)
  })

  confirm("they tie", routes.map(route => route.cost) == [598, 598, 598])

  // One whole search for each fork makes 63 million expansions.
  confirm("retries add at most a tenth", asked <= 69_000_000)
}

fn main() {
  cut_a_series()
  rank_across_a_plain()
}
