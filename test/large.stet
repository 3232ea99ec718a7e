// Runs each search at a size that the other tests don't reach, and prints how long it took.

import wayfinder { AStar, Limits, Route, Step }
import ../tests/helpers/checks { Mismatch, confirm, found }
import ../tests/helpers/grids { Cell, neighbors }

fn timed<T, E>(name: Str, work: fn() -> T fails E) -> T fails E {
  began = Clock.monotonic()
  value = work()
  Console.print("{name}: {(Clock.monotonic() - began).ms()} ms")
  value
}

// The cost of entering a cell, from 1 to 9.
fn toll(cell: Cell) -> Int {
  1 + (cell.0 * 7919 + cell.1 * 104_729 + cell.0 * cell.1 * 31) % 101 % 9
}

fn outgoing(cell: Cell, side: Int) -> List<Step<Cell, Int>> {
  neighbors(cell, side).map(node => Step { node, cost: toll(node) })
}

fn incoming(cell: Cell, side: Int) -> List<Step<Cell, Int>> {
  neighbors(cell, side).map(node => Step { node, cost: toll(cell) })
}

fn eastward(cell: Cell) -> List<Step<Cell, Int>> { [Step { node: (cell.0 + 1, cell.1), cost: 1 }] }

fn cross_a_million_cells() {
  side = 1000
  start = (0, 0)
  goal = (side - 1, side - 1)
  plain =
    timed("Dijkstra", () => found(wayfinder.dijkstra(start, [goal], cell => outgoing(cell, side))))
  confirm("the cost is the sum of the tolls", plain.cost == plain.nodes[1..].sum(toll))

  guided = timed("A*", () => {
    found(
      wayfinder.a_star(
        start,
        [goal],
        cell => outgoing(cell, side),
        ((x, y)) => goal.0 - x + goal.1 - y,
      )
    )
  })

  two_way = timed("Bidirectional", () => {
    found(
      wayfinder.bidirectional(
        start,
        [goal],
        cell => outgoing(cell, side),
        cell => incoming(cell, side),
      )
    )
  })

  confirm("the methods agree", guided.cost == plain.cost and two_way.cost == plain.cost)

  // This would take hours if a pause copied the search.
  resumed = timed("Dijkstra, pausing after each node", () => {
    var outcome = wayfinder.dijkstra(start, [goal], cell => outgoing(cell, side), budget: 1)
    while outcome is :paused(search) {
      outcome = search.resume(cell => outgoing(cell, side), budget: 1)
    }

    found(outcome)
  })

  confirm("pausing changes nothing", resumed == plain)

  two_way_resumed = timed("Bidirectional, pausing after each node", () => {
    var outcome = wayfinder.bidirectional(
      start,
      [goal],
      cell => outgoing(cell, side),
      cell => incoming(cell, side),
      budget: 1,
    )

    while outcome is :paused(search) {
      outcome = search.resume(cell => outgoing(cell, side), cell => incoming(cell, side), budget: 1)
    }

    found(outcome)
  })

  confirm("pausing both ends changes nothing", two_way_resumed == two_way)
}

// A river runs down the last column but one.
fn beside_a_river(cell: Cell, side: Int) -> List<Step<Cell, F32>> {
  neighbors(cell, side).map(node => {
    Step { node, cost: if node.0 == side - 2 { F32.infinity() } else { F32(toll(node)) } }
  })
}

fn stop_at_a_river() {
  side = 1000
  outcome = timed("No route across a river", () => {
    wayfinder.dijkstra((0, 0), [(side - 1, 0)], cell => beside_a_river(cell, side))
  })

  confirm("the river cuts off the goal", outcome is :no_route)
}

fn follow_a_million_steps() {
  route = timed("A route of a million steps", () => {
    found(wayfinder.dijkstra((0, 0), [(1_000_000, 0)], eastward))
  })

  confirm("the route has every node", route.nodes.size == 1_000_001)
}

// A game keeps its search in a field from one frame to the next.
type Hero { search: AStar<Cell, Int>?, route: Route<Cell, Int>? = none }

fn Hero.think(edit self) {
  // Without `take`, each frame would copy the search, and this would run for hours.
  search = @search.take() else return
  match search.resume(eastward, _ => 0, budget: 1) {
    :paused(rest) => @search = rest
    :found(route) => @route = route
    :no_route => {}
  }
}

fn think_for_a_million_frames() {
  :paused(search) = wayfinder.a_star((0, 0), [(1_000_000, 0)], eastward, _ => 0, budget: 0)
    else fail Mismatch { check: "the search pauses" }

  var hero = Hero { search }
  timed("A*, kept in a field for a million frames", () => {
    while hero.search is not none { hero.think() }
  })

  confirm("the hero has a route", hero.route?.cost == 1_000_000)
}

// The quarry paces up and down the far edge of the grid, a step in each frame.
fn quarry_at(frame: Int, side: Int) -> Cell { (side - 1, side - 1 - (frame % 40 - 20).abs()) }

fn distance(from: Cell, to: Cell) -> Int { (to.0 - from.0).abs() + (to.1 - from.1).abs() }

// Counts the nodes that a search asks about.
data Tally { side: Int, asked: Int = 0 }

fn Tally.outgoing(edit self, cell: Cell) -> List<Step<Cell, Int>> {
  @asked += 1
  outgoing(cell, @side)
}

fn Tally.confirm_catch(self, route: Route<Cell, Int>, quarry: Cell) {
  fresh = found(wayfinder.dijkstra((0, 0), [quarry], cell => outgoing(cell, @side)))
  confirm("the route leads to the quarry", route.nodes.last() == quarry)
  confirm("it's the cheapest", route.cost == fresh.cost)
  confirm("no work is thrown away", @asked <= @side * @side)
}

fn chase_by_a_star(side: Int) {
  var tally = Tally { side }, frame = 0
  route = timed("A*, after a quarry across {(side * side).with_commas()} cells", () => {
    var outcome =
      wayfinder.a_star((0, 0), [quarry_at(0, side)], cell => tally.outgoing(cell), _ => 0, 0)
    while outcome is :paused(search) {
      frame += 1
      quarry = quarry_at(frame, side)
      outcome = search.with_goals([quarry])
        .resume(cell => tally.outgoing(cell), cell => distance(cell, quarry), budget: 1000)
    }

    found(outcome)
  })

  tally.confirm_catch(route, quarry_at(frame, side))
}

// This would take many minutes if a change of goals copied the search, or went through its queue.
fn chase_by_dijkstra(side: Int) {
  var tally = Tally { side }, frame = 0
  route = timed("Dijkstra, with a new goal after each node", () => {
    var outcome = wayfinder.dijkstra((0, 0), [quarry_at(0, side)], cell => tally.outgoing(cell), 0)
    while outcome is :paused(search) {
      frame += 1
      outcome =
        search.with_goals([quarry_at(frame, side)]).resume(cell => tally.outgoing(cell), budget: 1)
    }

    found(outcome)
  })

  tally.confirm_catch(route, quarry_at(frame, side))
}

fn rank_alternatives() {
  routes = timed("20 alternatives across 2,500 cells", () => {
    wayfinder.cheapest_routes((0, 0), [(49, 49)], cell => outgoing(cell, 50), 20)
  })

  confirm("none is repeated", Set.of(routes.map(route => route.nodes)).size == 20)
  confirm("the cheapest come first", routes.map(route => route.cost).is_sorted())

  only = timed("No alternative to a route of 100,000 steps", () => {
    wayfinder.cheapest_routes((0, 0), [(100_000, 0)], eastward, 2)
  })

  confirm("a line has one route", only.size == 1)
}

// A line of steps that cost 2, with a bypass of the two steps from each multiple of 1,000. A bypass
// adds as much to the cost as that multiple.
fn with_bypasses(cell: Cell) -> List<Step<Cell, Int>> {
  x = cell.0
  onward = Step { node: (x + 1, 0), cost: 2 }
  if x % 1000 != 0 or x == 0 { return [onward] }
  [onward, Step { node: (x + 2, 0), cost: 4 + x }]
}

// Each set of the 12 bypasses makes one route, so the whole ranking is known.
fn rank_long_routes() {
  length = 12_500
  routes = timed("300 alternatives of 12,500 steps", () => {
    wayfinder.cheapest_routes((0, 0), [(length, 0)], with_bypasses, 300)
  })

  var costs: List<Int> = [2 * length]
  for bypass in 1..=12 { costs += costs.map(cost => cost + 1000 * bypass) }
  confirm("none is skipped", routes.map(route => route.cost) == costs.sorted()[..300])
  confirm("none is given twice", Set.of(routes.map(route => route.nodes)).size == 300)
}

// A square grid. Beyond it, two two-way roads of so many steps lead away from its first corner.
data Town { side: Int, road: Int = 0 }

fn Town.neighbors(self, cell: Cell) -> List<Cell> {
  var cells = neighbors(cell, @side)
  (x, y) = cell
  if y == 0 and -@road < x <= 0 { cells.push((x - 1, 0)) }
  if x == 0 and -@road < y <= 0 { cells.push((0, y - 1)) }
  if x < -1 { cells.push((x + 1, 0)) }
  if y < -1 { cells.push((0, y + 1)) }
  cells
}

fn town_toll(cell: Cell) -> Int {
  if cell.0 < 0 or cell.1 < 0 { 1 } else { toll(cell) }
}

// Asks for five routes. The limits are percentages of the cheapest one's cost.
fn Town.vary(
  self,
  start: Cell,
  goal: Cell,
  percent: Limits<Int>,
  budget: Size? = none,
) -> List<Route<Cell, Int>> {
  var selection = wayfinder.varied_routes(
    start,
    [goal],
    cell => @outgoing(cell),
    cell => @incoming(cell),
    5,
    cheapest => scaled(percent, cheapest),
    budget,
  )

  while selection is :paused(search) {
    selection = search.resume(
      cell => @outgoing(cell),
      cell => @incoming(cell),
      cheapest => scaled(percent, cheapest),
      budget,
    )
  }

  :found(routes) = selection else fail Mismatch { check: "varied routes are found" }
  routes
}

fn Town.outgoing(self, cell: Cell) -> List<Step<Cell, Int>> {
  @neighbors(cell).map(node => Step { node, cost: town_toll(node) })
}

fn Town.incoming(self, cell: Cell) -> List<Step<Cell, Int>> {
  @neighbors(cell).map(node => Step { node, cost: town_toll(cell) })
}

fn scaled(percent: Limits<Int>, cost: Int) -> Limits<Int> {
  Limits { ceiling: cost * percent.ceiling / 100, overlap: cost * percent.overlap / 100 }
}

fn shared_toll(route: [Cell], other: [Cell]) -> Int {
  taken = Set.of(List.filled_by(other.size - 1, at => (other[at], other[at + 1])))
  var total = 0
  for at in 1..route.size {
    if taken.has((route[at - 1], route[at])) { total += toll(route[at]) }
  }

  total
}

fn vary_routes() {
  town = Town { side: 300 }
  start = (0, 0)
  goal = (299, 299)
  percent = Limits { ceiling: 125, overlap: 50 }
  routes = timed("5 varied routes across 90,000 cells", () => town.vary(start, goal, percent))
  confirm("there are five", routes.size == 5)

  limits = scaled(percent, routes[0].cost)
  for at, route in routes {
    confirm("each costs its tolls", route.cost == route.nodes[1..].sum(toll))
    confirm("each keeps to the ceiling", route.cost <= limits.ceiling)
    for earlier in routes[..at] {
      confirm(
        "each keeps to the overlap",
        shared_toll(route.nodes, earlier.nodes) <= limits.overlap,
      )
    }
  }

  resumed = timed("The same, pausing after each node", () => town.vary(start, goal, percent, 1))
  confirm("pausing doesn't change the list", resumed == routes)

  apart = timed("The same, with no overlap allowed", () => {
    town.vary(start, goal, Limits { ceiling: 1000, overlap: 0 })
  })

  confirm("only two streets leave a corner", apart.size <= 2)
}

// Overlap rules out none of these candidates. Each is the first route, or that with a loop. It
// would take many minutes to build them all and see.
fn turn_down_loops() {
  loose = Limits { ceiling: 1_000_000, overlap: 1_000_000 }
  beside = timed("No varied route through a dead end of 90,000 cells", () => {
    Town { side: 300, road: 1 }.vary((0, -1), (-1, 0), loose)
  })

  along = timed("No varied route along a road of 100,000 steps", () => {
    Town { side: 1, road: 50_000 }.vary((0, -50_000), (-50_000, 0), loose)
  })

  confirm("a road has one route", beside.size == 1 and along.size == 1)
}

fn main() {
  cross_a_million_cells()
  stop_at_a_river()
  follow_a_million_steps()
  think_for_a_million_frames()
  chase_by_a_star(300)
  chase_by_a_star(1000)
  chase_by_dijkstra(1000)
  rank_alternatives()
  rank_long_routes()
  vary_routes()
  turn_down_loops()
}
