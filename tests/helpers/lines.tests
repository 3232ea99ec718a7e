// Endless graphs whose nodes are the integers.

import wayfinder { Step }

// A one-way road, with a step from each number to the next.
pub fn road(node: Int) -> List<Step<Int, Int>> { [Step { node: node + 1, cost: 1 }] }

// The steps into a node of that road.
pub fn road_back(node: Int) -> List<Step<Int, Int>> { [Step { node: node - 1, cost: 1 }] }

// The same road, with a step that skips a number but costs more than the two that it replaces.
pub fn hop_or_skip(node: Int) -> List<Step<Int, Int>> {
  [Step { node: node + 1, cost: 1 }, Step { node: node + 2, cost: 3 }]
}
