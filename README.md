# wayfinder
This package finds the cheapest route from a start to any of several goals, in a graph that is discovered as the search goes. You bring the nodes, the costs and a function that lists the steps out of a node. A game can spread a search across its frames, and a journey planner can offer several itineraries.

## Finding a route
Add the package to your program with `stet add PATH/TO/wayfinder local/wayfinder`.

```stet
import local/wayfinder { Step }

// Lists the steps out of a node.
fn moves(number: Int) -> List<Step<Int, Int>> {
  [Step { node: number + 1, cost: 1 }, Step { node: number * 2, cost: 2 }]
}

fn main() {
  if wayfinder.dijkstra(1, [11, 40], moves) is :found(route) {
    Console.print("The cheapest is {route.nodes}, at {route.cost}.")
  }

  for route in wayfinder.cheapest_routes(1, [11, 40], moves, count: 3) {
    Console.print("{route.nodes} costs {route.cost}")
  }
}
```
```text
The cheapest is [1, 2, 4, 5, 10, 11], at 7.
[1, 2, 4, 5, 10, 11] costs 7
[1, 2, 3, 4, 5, 10, 11] costs 7
[1, 2, 4, 8, 9, 10, 11] costs 8
```

A route's `nodes` lead from the start to the first goal that it reaches. The first three of these calls return `:found(route)`, `:no_route` or `:paused(search)`.

| Call | What it's for |
|-|-|
| `dijkstra(start, goals, steps)` | It finds the cheapest route. |
| `a_star(start, goals, steps, estimate)` | It's guided by your estimate of the cost from a node to the nearest goal, which mustn't overshoot. |
| `bidirectional(start, goals, outgoing, incoming)` | It searches from both ends. `incoming` lists the same steps as `outgoing`, but into a node, each with the node that it comes from. |
| `cheapest_routes(start, goals, steps, count)` | It lists the `count` cheapest loop-free routes, by Yen's algorithm. These are called alternatives. |
| `alternatives(start, goals, steps)` | It gives those one at a time, as `:found(route, search)`. Resume the search for the next. |
| `varied_routes(start, goals, outgoing, incoming, count, limits)` | It gives routes that really differ, as `:found(routes)`. |

demo/ has a game, and a journey planner with a cost type of its own.

## Nodes and costs
A node can be of any type that can be a Map's key, such as an integer, a Text, or a tuple, record or variant of those.

A cost can be an Int, u32, u64, F32, F64 or Duration. For anything else, give a type of your own the trait `Cost`, with `zero`, `plus` and `is_at_most`. A number such as i32 or Size needs a `distinct` type. Costs have to keep these **laws**: any two can be ranked, adding zero changes nothing, and addition is associative, preserves order and never panics. It needn't be commutative. Floats round, so their routes are only right to within rounding.

To close a step, leave it out or give it a cost of `F64.infinity()` or `F32.infinity()`, which every call treats alike. An integer's largest value closes nothing. Nor does an infinite estimate, which only puts its node last.

## Pausing, and changing the goals
Every call but `cheapest_routes` takes a `budget`, which is how many times it may expand a node by asking for its steps. If it needs more, it returns a paused search, which is a plain value. Call its `resume` with the same functions and a new budget, or with none to run to the end. If the graph has changed, start again. On an endless graph, only a budget ends the search for a route or an alternative that isn't there.

A paused `dijkstra` or `a_star` can chase a goal that moves. `with_goals` replaces its goals and keeps what it has explored. Give A* an estimate for the new goals when you resume it.

```stet
import local/wayfinder { Step }

fn road(mile: Int) -> List<Step<Int, Int>> { [Step { node: mile + 1, cost: 1 }] }

fn main() {
  var quarry = 10
  var outcome = wayfinder.a_star(0, [quarry], road, mile => max(quarry - mile, 0), budget: 3)
  while outcome is :paused(search) {
    quarry += 1  // It takes a step in every frame.
    outcome = search.with_goals([quarry]).resume(road, mile => max(quarry - mile, 0), budget: 3)
  }

  if outcome is :found(route) { Console.print("Caught at mile {route.cost}") }
}
```
```text
Caught at mile 14
```

The start and the graph stay the same, and the last list of goals counts. An old goal becomes an ordinary node, and a new one may be a node that the search has gone past.

If you keep a search in a field, move it out before you resume it or change its goals, as in `search = @search.take() else return`. Otherwise every frame copies all that it has explored.

## Varied routes
On a street map, alternatives are usually the cheapest route with tiny changes. Use `varied_routes` to offer someone real choices.

```stet
import local/wayfinder { Limits, Step }

// One-way streets, as from, to and cost.
const streets: List<(Int, Int, Int)> =
  [(0, 1, 40), (1, 2, 20), (2, 9, 40), (1, 3, 10), (3, 2, 11), (0, 5, 60), (5, 9, 60)]

fn outgoing(node: Int) -> List<Step<Int, Int>> {
  streets.filter(street => street.0 == node).map(((_, to, cost)) => Step { node: to, cost })
}

fn incoming(node: Int) -> List<Step<Int, Int>> {
  streets.filter(street => street.1 == node).map(((from, _, cost)) => Step { node: from, cost })
}

// A route may cost a quarter more than the cheapest, and share half of that cost with another.
fn limits(cheapest: Int) -> Limits<Int> {
  Limits { ceiling: cheapest + cheapest / 4, overlap: cheapest / 2 }
}

fn main() {
  if wayfinder.varied_routes(0, [9], outgoing, incoming, 5, limits) is :found(routes) {
    // [0, 1, 3, 2, 9] is left out, since it's too like the first.
    for route in routes { Console.print("{route.nodes} costs {route.cost}") }
  }
}
```
```text
[0, 1, 2, 9] costs 100
[0, 5, 9] costs 120
```

The first route is a cheapest one, whatever the limits are. The rest are **candidates**, which are loop-free routes made of the cheapest way to some node, one step, and the cheapest way on to a goal. They're taken cheapest first. One is added if it's new, costs at most the `ceiling`, and shares at most the `overlap` with each route before it. What it shares is the sum of the steps that both take in the same direction, by the cheapest of any parallel steps. A negative or NaN limit admits no second route, and an infinite one is no limit.

A short list doesn't mean that no other route keeps to your limits. A route with two separate detours isn't a candidate. Where ways tie, only one to each node and one from it is considered. And a cheap route is never left out to make room for two costlier ones.

## Failures
A call fails with whatever your own functions fail with, or with a `SearchError`. If one of your functions runs a search, catch that search's error, or it will look like this one's.
- `:negative_step(from, to)` names a step whose cost is negative or NaN. A search can't report one that it never meets, and its route may then not be the cheapest.
- `:overflow` means that no route that's left has a cost that fits its type, and that a step was skipped for that reason. Even a step that no route could have used can turn `:no_route` into `:overflow`, or fail a `cheapest_routes` that asks for more routes than there are. `varied_routes` only fails in this way if it has no first route.

## Time and memory
**One route** takes memory in proportion to the nodes that the search reaches and the longest list of steps. Each function is asked for a node's steps once at most, unless A* reopens the node, which takes a little more memory. An inconsistent estimate can make it do so exponentially often, but a flat one, or a consistent one of integers, never does. The estimate is asked about a node once at most, until the goals change. Crossing a grid of a million cells takes about half a second and 100 MB.

**A change of goals** asks for no steps, and takes Dijkstra's search time in proportion to the list. But A*'s next `resume` asks the estimate about every node that's waiting, whatever its budget is, so skip the change when nothing has moved.

**Each alternative** after the first takes about one search for each node of the route before it, and memory in proportion to that route. You get it so long as finitely many nodes are within its cost of the start. No search expands more than twice that many, though one that's cut short may be tried again. So alternatives are quick nearby, but three across a 300 by 300 grid take 10 to 20 seconds and 63 million expansions.

**Varied routes** ask each function about a node once at most, and never about one that's further from its end than both the ceiling and the cheapest route's cost. A count of 0 gives an empty list at once, and a count of 1 takes just a bidirectional search. Otherwise it explores all that's within the ceiling, so give it a finite one on an endless graph. Each route then takes a pass over the steps, and those passes all happen in the last call, whatever its budget is. It keeps the steps that it sees, even with a count of 1, so a dense graph can take gigabytes. Five routes take a third of a second across 90,000 cells, and 4 seconds and 600 MB across a million.

## What's proved
These hold on any graph and through any pauses, if your functions give the same answers each time, change nothing, use no ports and don't fail with a `SearchError`. src/promises.stet has their exact words, and proved.stet puts the calls together.

- **Every route** leads from the start to a goal by your steps, and costs what they add up to. It has no node twice, and no earlier goal.
- **No route is cheaper** than the one from `dijkstra`, `a_star` or `bidirectional`, or than the first varied one, if no step is negative and no estimate overshoots.
- **`:no_route`** means that no steps lead from the start to a goal.
- **Alternatives** never repeat, and if no step is negative, each is the cheapest loop-free route that's left. `:no_route`, or a list shorter than `count`, means that all have been given.
- **Varied routes** number at most `count`, and at least one unless that's 0. Each after the first keeps to the ceiling, and to the overlap if no step is negative.
- **New goals** keep the rules for one route, for failures and for budgets, even if an estimate for earlier goals overshot. `with_goals` itself throws no work away.
- **`:negative_step`** names a step that's really negative, and that the start leads to. In a search from both ends, it may lead to a goal instead.
- **`:overflow`** means that some loop-free way from the start, plus one more step, really costs too much for its type, so no estimate can cause it. In a search from both ends, the way may be from a goal. If no step is negative and no estimate overshoots, no route that's left fits. Any other failure is your own functions'.
- **A call that pauses** has spent exactly its budget. A call that finds an alternative keeps to its budget, and so does any `resume` of `a_star`, `bidirectional` or `varied_routes` that gives an answer.
- **Pauses don't change** how `a_star`, `bidirectional` or `varied_routes` ends, or the very routes that it gives, if its goals stay the same.

The proofs have these limits:
- They don't say that a call ends. Indexes that aren't proved are checked at run time.
- `dijkstra` and `with_goals` are proved only for Int nodes and costs, and the few other types in test/large.stet. The A* code that they wrap, and the other calls, are proved for any types.
- All but the last two rules suppose the laws of costs, though only estimates and searches from both ends need associativity. The laws are proved of Int, u32, u64 and Duration. For your own type, they're up to you.
- For a search from both ends, those rules also suppose that `incoming` and `outgoing` agree.
- Floats break the laws. Besides the last two rules, it's proved that a route from `dijkstra` or `a_star` follows your steps and costs what they add up to, and with Int nodes, that it takes no infinite step. It's also proved that positive infinity is the only float that closes a step, and that no lawful cost does.

## What's only tested
Each kind of search is compared with exhaustive search on thousands of graphs of up to 60 nodes. That's done with up to six kinds of cost, including ones that don't commute, that overflow and that round. These rest on the tests alone:
- A search of a finite graph ends, and so does a bidirectional one if either end is walled in. An alternative comes even on an endless graph.
- Searches keep to the memory and the effort that Time and memory gives, and a `resume` after new goals doesn't repeat work.
- The other calls keep to their budgets. Each expansion calls your function just once, and a call only pauses if it needs another.
- Pauses don't change which of several equal routes `dijkstra` or `alternatives` gives, which negative step is named, or the answer after new goals.
- After new goals, Dijkstra's search gives the very route that a new one would. The same goals again, with the same estimate, change nothing.
- Every negative step that a search is shown is reported, and ties are broken as NOTES.md says.
- Closed steps change no answer, expansion or pause.
- Later varied routes are candidates, and come cheapest first with none twice. No candidate that keeps to the limits is passed over, which isn't tested with costs that round.
- With floats, a route is the cheapest, and varied routes are real and keep to the limits, all to within rounding. A route's `cost` never passes the ceiling. A sum that's too large never gives `:no_route` where there's a route, and nor does an infinite estimate. A negative or NaN estimate counts as zero.

test/large.stet runs the searches on grids of up to a million cells. slow/effort.stet finds a route among 10,001 nodes and 50 million steps, and three alternatives across 300 by 300, each within 16 MB. `stet test` doesn't run that one, so build it with `stet build slow/effort.stet`, and run it.

## Working on the package
src/README.md is a map of the code, its proofs and its tests. NOTES.md has the rules that must always hold, and the finer points.
