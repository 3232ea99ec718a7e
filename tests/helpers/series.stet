// A dense graph. It's a .stet file so that the scripts can import it too.

import wayfinder { Step }

// Cuts a series into segments. Each node from 0 to `last` has `lanes` steps to every later one.
pub data Series { last: Int, power: Int = 2, noise: Int = 0, lanes: Int = 1 }

pub fn Series.outgoing(self, from: Int) -> List<Step<Int, Int>> {
  @steps_between(from, from + 1, @last)
}

pub fn Series.incoming(self, to: Int) -> List<Step<Int, Int>> { @steps_between(to, 0, to - 1) }

// The steps between one node and each of some others. Of parallel steps, the cheapest comes last.
fn Series.steps_between(self, one: Int, first: Int, last: Int) -> List<Step<Int, Int>> {
  var steps = List<Step<Int, Int>>()
  for node in first..=last {
    cost = @cost(min(one, node), max(one, node))
    for extra in reverse 0..@lanes { steps.push(Step { node, cost: cost + extra }) }
  }

  steps
}

fn Series.cost(self, from: Int, to: Int) -> Int {
  (to - from).pow(@power) + (from * 7919 + to * 104_729) % (@noise + 1)
}
