// Grids with four-way steps. It's a .stet file so that the scripts can import it too.

import wayfinder { Step }

pub type Cell = (Int, Int)

// The cells next to this one, on an endless grid.
pub fn around(cell: Cell) -> [Cell; 4] {
  (x, y) = cell
  [(x + 1, y), (x, y + 1), (x - 1, y), (x, y - 1)]
}

// The same, on a square grid with its first corner at (0, 0).
pub fn neighbors(cell: Cell, side: Int) -> List<Cell> {
  around(cell).filter(((x, y)) => 0 <= x < side and 0 <= y < side)
}

// A step to each of these cells, at a cost of 1.
pub fn unit_steps(cells: [Cell]) -> List<Step<Cell, Int>> {
  cells.map(node => Step { node, cost: 1 })
}
