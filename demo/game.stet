// A game that spreads its pathfinding across frames. The hero (@) looks for the nearest door (D),
// and wading through water (~) takes four times as long as walking.

import wayfinder { Route, Step }

const level: List<Text> = [
  "########################",
  "#@.....#.......~~~~...D#",
  "#......#..###..~~~~....#",
  "#..~~..#....#..~~~~....#",
  "#..~~.......#..........#",
  "#..~~..#....#######.####",
  "#......#....#D.........#",
  "########################",
]

const expansions_per_frame = 25

data Cell { x: Int, y: Int }

fn tile(cell: Cell) -> u8 { level[cell.y][cell.x] }

fn cells_with(wanted: u8) -> List<Cell> {
  var cells = List<Cell>()
  for y, row in level {
    for x in 0..row.size {
      if row[x] == wanted { cells.push(Cell { x, y }) }
    }
  }

  cells
}

// The level has a wall all around it, so every neighbor is on the map.
fn moves(from: Cell) -> List<Step<Cell, Int>> {
  [(1, 0), (0, 1), (-1, 0), (0, -1)].filter_map(((dx, dy)) => {
    node = Cell { x: from.x + dx, y: from.y + dy }
    match tile(node) {
      '#' => none
      '~' => Step { node, cost: 4 }
      else => Step { node, cost: 1 }
    }
  })
}

// No route is shorter than one that ignores the walls and the water, so this never overshoots.
fn distance(from: Cell, doors: [Cell]) -> Int {
  distances = doors.map(door => (door.x - from.x).abs() + (door.y - from.y).abs())
  distances.min() else panic("the level has a door")
}

fn draw(route: Route<Cell, Int>) {
  var picture = level.map(row => copy row.bytes)
  for cell in route.nodes[1..route.nodes.size - 1] { picture[cell.y][cell.x] = '*' }
  for row in picture { Console.print(row.utf8_lossy()) }
}

fn main() {
  hero = cells_with('@')[0]
  doors = cells_with('D')
  var outcome =
    wayfinder.a_star(hero, doors, moves, cell => distance(cell, doors), expansions_per_frame)
  var frame = 1
  while outcome is :paused(search) {
    Console.print("Frame {frame}: still thinking")
    frame += 1
    outcome = search.resume(moves, cell => distance(cell, doors), expansions_per_frame)
  }

  :found(route) = outcome else {
    Console.print("Frame {frame}: there's no way out")
    return
  }

  Console.print("Frame {frame}: a door is {route.cost} turns away")
  draw(route)
}
