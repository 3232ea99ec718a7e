# wayfinder
Finds the cheapest route from a start to any of several goals, in a graph that is discovered as the search goes. It has Dijkstra's search, A* and bidirectional search, ranks alternative routes by Yen's algorithm, and offers varied routes that really differ. Any of them can pause and resume, and Dijkstra's search and A* can change their goals while they're paused.

Add it to your program with `stet add PATH/TO/wayfinder local/wayfinder`.

```stet
import local/wayfinder { Step }

// Lists the steps out of a node.
fn moves(number: Int) -> List<Step<Int, Int>> {
  [Step { node: number + 1, cost: 1 }, Step { node: number * 2, cost: 2 }]
}

fn main() {
  if wayfinder.dijkstra(1, [11, 40], moves) is :found(route) {
    Console.print("{route.nodes} costs {route.cost}")  // [1, 2, 4, 5, 10, 11] costs 7
  }

  // The same search, three expansions at a time.
  var outcome = wayfinder.dijkstra(1, [11, 40], moves, budget: 3)
  while outcome is :paused(search) { outcome = search.resume(moves, budget: 3) }

  for route in wayfinder.cheapest_routes(1, [11, 40], moves, count: 3) {
    Console.print("{route.nodes} costs {route.cost}")
  }
}
```

demo/game.stet spreads A* across a game's frames, and demo/journeys.stet offers itineraries, with a cost type of its own.

## The calls
| Call | What it returns |
|-|-|
| `dijkstra(start, goals, steps)` | `:found(route)`, `:no_route` or `:paused(search)` |
| `a_star(start, goals, steps, estimate)` | The same. `estimate` guesses the cost from a node to the nearest goal, and mustn't overshoot. It needn't be consistent, but then nodes may be reopened, exponentially often at worst. It's asked about a node once at most, until the goals change. |
| `bidirectional(start, goals, outgoing, incoming)` | The same. `incoming` lists the steps into a node, each with the node that it comes from. |
| `alternatives(start, goals, steps)` | `:found(route, search)`, `:no_route` or `:paused(search)`. Resume the search for the next cheapest loop-free route. |
| `cheapest_routes(start, goals, steps, count)` | A list of the first `count` alternatives. |
| `varied_routes(start, goals, outgoing, incoming, count, limits)` | `:found(routes)`, `:no_route` or `:paused(search)`. See Varied routes, below. |

A route has its `nodes`, from the start to the first goal that it reaches, and its `cost`. Each alternative after the first takes about one search for each node of the route before it, and memory in proportion to that route. You get it so long as only finitely many nodes are within its cost of the start. None of its searches expands more than twice that many, however large the rest of the graph is, and one that's cut short may be tried again. So alternatives are quick nearby, but slow across a large map: three routes between opposite corners of a 300 by 300 grid take 10 to 20 seconds, and 63 million expansions.

**Memory.** A search for one route takes memory in proportion to the nodes that it reaches and the longest list of steps, however many steps it sees in all. A* takes a little more each time that it reopens a node. But `varied_routes` keeps the steps that it sees, even with a count of 1, so a dense graph can take it gigabytes.

**Nodes** are of any type that can be a Map's key, such as an integer, a Text, or a tuple, record or variant of those.

**Costs** are Int, u32, u64, F32, F64 or Duration, or a type of your own that meets the trait `Cost`, with `zero`, `plus` and `is_at_most`. For another number, such as i32 or Size, declare a `distinct` type and give it those. Addition has to be associative and preserve order, and adding zero has to change nothing, but addition needn't be commutative. Floats round, so with those a route is only the cheapest to within that rounding.

**Closing a step.** Leave it out, or give it a cost of `F64.infinity()` or `F32.infinity()`, as a table of terrain might for water. Every call treats the two alike, with the same routes, expansions and pauses. So one of `bidirectional`'s functions may list a closed step that the other leaves out. An infinite estimate closes nothing, and only puts its node last. There are two limits:
- An integer type's largest value is an ordinary cost, and closes nothing.
- A sum of finite costs that doesn't fit is an overflow, even where no route could have used that step. It can turn `:no_route` into `:overflow`, and fail a `cheapest_routes` that asks for more routes than there are.

**Pausing.** All but `cheapest_routes` take a `budget`, which is how many times that call may ask for a node's steps. A paused search is a plain value. Call its `resume` with the same functions and a new budget, or none to run to the end. If the graph has changed, start again. On an endless graph, only a budget ends a search for a route that isn't there, and that includes the search for another alternative.

If you keep a search in a field between frames, move it out to resume it, as in `search = @search.take() else return`. Resuming one that's still in its field copies all that it has explored, on every frame. `Hero` in test/large.stet shows how.

**Failures.** A call fails with a `SearchError` of your node type, or with whatever your own functions fail with. If one of those runs a search of its own, catch that search's `SearchError`, or it will look like this one's.
- `:negative_step(from, to)` means that the search met a step that costs less than zero, as negative infinity does, or is NaN. A search can't report one that it never meets, and its route may then not be the cheapest.
- `:overflow` means that no route that's left has a cost that fits its type, and that the search skipped a step for that reason. A step that overflows doesn't stop it from finding a cheaper route, and a closed step isn't an overflow.

## Changing the goals
A paused `dijkstra` or `a_star` can chase a goal that moves. `search.with_goals(goals)` returns the search with those goals in place of its old ones, and with all that it has explored. Resume it as usual, and give A* an estimate of the cost to the new goals.

```stet
import local/wayfinder { Step }

fn road(mile: Int) -> List<Step<Int, Int>> { [Step { node: mile + 1, cost: 1 }] }

fn main() {
  var quarry = 10
  var outcome = wayfinder.a_star(0, [quarry], road, mile => max(quarry - mile, 0), budget: 3)
  while outcome is :paused(search) {
    quarry += 1  // It takes a step in every frame.
    outcome = search.with_goals([quarry]).resume(road, mile => max(quarry - mile, 0), budget: 3)
  }

  if outcome is :found(route) { Console.print("Caught at mile {route.cost}") }  // At mile 14.
}
```

The start and the graph stay the same, and an old goal becomes an ordinary node. A new one may be a node that the search has already gone past. You may change the goals at every pause, or several times in one, and the last list counts. An empty list gives `:no_route`. The same goals again, with the same estimate, change nothing.

**Effort.** A change asks for no steps and spends no budget, and Dijkstra's search still asks about each node once at most. It takes that search time in proportion to the list of goals. A*'s next `resume` also asks the estimate about each node that's waiting to be expanded, whatever its budget is, so skip the change in a frame where nothing has moved. If you keep the search in a field, move it out first, as you would to resume it.

## Varied routes
On a street map, the next cheapest routes are usually the cheapest one with tiny changes. Choose `varied_routes` to offer someone real choices, and `alternatives` or `cheapest_routes` if you need every route in order, with none skipped.

```stet
import local/wayfinder { Limits, Step }

// One-way streets, as from, to and cost.
const streets: List<(Int, Int, Int)> =
  [(0, 1, 40), (1, 2, 20), (2, 9, 40), (1, 3, 10), (3, 2, 11), (0, 5, 60), (5, 9, 60)]

fn outgoing(node: Int) -> List<Step<Int, Int>> {
  streets.filter(street => street.0 == node).map(((_, to, cost)) => Step { node: to, cost })
}

fn incoming(node: Int) -> List<Step<Int, Int>> {
  streets.filter(street => street.1 == node).map(((from, _, cost)) => Step { node: from, cost })
}

// A route may cost a quarter more than the cheapest, and share half of that cost with another.
fn limits(cheapest: Int) -> Limits<Int> {
  Limits { ceiling: cheapest + cheapest / 4, overlap: cheapest / 2 }
}

fn main() {
  if wayfinder.varied_routes(0, [9], outgoing, incoming, 5, limits) is :found(routes) {
    // [0, 1, 2, 9] costs 100, and [0, 5, 9] costs 120. [0, 1, 3, 2, 9] is too like the first.
    for route in routes { Console.print("{route.nodes} costs {route.cost}") }
  }
}
```

The first route is a cheapest one, whatever the limits are. The rest come from **candidates**, which are loop-free routes in three parts: the cheapest way from the start to some node, one step, and the cheapest way on to a goal. Those are taken cheapest first, until there are `count` routes. One is added if it's new, costs at most the `ceiling`, and shares at most the `overlap` with each route before it. What it shares is the sum of its steps that the other route also takes, in the same direction, by the cheapest of any parallel steps. A limit that's negative or NaN admits no second route, and an infinite one is no limit.

**Routes that it can't offer.** A route that makes two separate detours isn't a candidate, even if it keeps to your limits. Where ways tie, only one to each node and one from it is considered. And a cheap route is never left out to make room for two costlier ones. So a short list doesn't mean that no other route keeps to your limits.

**Effort.** Each function is asked about a node once at most, and never about one that's further from its end than both the ceiling and the cheapest route's cost. A count of 1 is just a bidirectional search, and a count of 0 gives an empty list at once. Otherwise it explores all that's within the ceiling before it chooses, so on an endless graph, give it a finite one. Each route then takes one pass over the steps that it saw. Those passes expand nothing, so they all happen in the last call, whatever its budget is. To carry on after a pause, call `search.resume(outgoing, incoming, limits, budget)`.

It fails as the other searches do, but only with `:overflow` if there's no first route. A later candidate whose cost doesn't fit is passed over.

## What's proved
These hold on any graph and through any pauses, if your functions give the same answers each time, change nothing, use no ports and don't fail with a `SearchError` themselves. src/promises.stet has their exact words, and proved.stet puts the calls together. The proofs have two gaps:
- **They don't say that a call ends.** It's only tested that you get an alternative on an endless graph.
- **`dijkstra` and `with_goals` are proved only for Int nodes and costs,** and for the few other types that test/large.stet gives them. They're thin wrappers of A*'s code. That code and the other calls are proved for any types.

**One route,** from `dijkstra`, `a_star` or `bidirectional`:
- It leads from the start to a goal by your steps, and costs what they add up to. It has no node twice, and no earlier goal.
- No other route is cheaper, if no step is negative and no estimate overshoots.
- `:no_route` means that no steps lead from the start to a goal.

**New goals,** from `with_goals`:
- However often the goals change, the rules here for one route, for failures and for budgets hold for the last list. It does no harm if an estimate for an earlier list overshot.
- The call of `with_goals` throws nothing away that has been explored. It's only tested that the next `resume` doesn't do that work again.

**Alternatives,** from `alternatives` or `cheapest_routes`:
- Each is a real route in the same sense, and none is given twice.
- If no step is negative, each is the cheapest loop-free route that hasn't been given yet.
- `:no_route`, or a list that's shorter than `count`, means that every loop-free route has been given.

**Varied routes,** from `varied_routes`:
- Each is a real route in the same sense. There are at most `count`, and at least one unless that's 0.
- If no step is negative, no route is cheaper than the first.
- Each later one costs at most the ceiling that your function gave for the first one's cost. If no step is negative, it shares at most the overlap with each route before it.
- `:no_route` means that no steps lead from the start to a goal.

It's only tested that you're offered a second route where there's one to offer, and that none comes twice.

**Failures,** from any of them:
- `:negative_step(from, to)` names a step that's really negative, and that the start leads to. For `bidirectional` and `varied_routes`, it may lead to a goal instead.
- `:overflow` means that a sum really doesn't fit: the cost of some loop-free way from the start, plus one more step. No estimate can cause it. For `bidirectional` and `varied_routes`, the way may be from a goal. If no step is negative and no estimate overshoots, it also means that no route that's left has a cost that fits.
- Any other failure is one of your own functions'.

**Pausing:**
- A call that pauses has spent exactly its budget.
- A call that gives an answer has kept to its budget. That's proved of a call that finds an alternative, and of the `resume` of `a_star`, `bidirectional` and `varied_routes`. It's only tested that the other calls keep to theirs, and that each expansion calls your function just once.
- Whatever the budgets are, `a_star` and `bidirectional` end in the same way, with the very same route, and so does `varied_routes`, with the very same list. After a change of goals, that's only tested.

**What they suppose.** Apart from those on pausing, the rules suppose that any two costs can be ranked, that adding zero changes nothing, and that addition preserves order and never panics. The rules for `bidirectional` and `varied_routes`, and any that mention estimates, also suppose that addition is associative. That's all proved of Int, u32, u64 and Duration. For your own cost type, it's up to you. `bidirectional` and `varied_routes` also need `incoming` to list the same steps as `outgoing`.

**Floats don't keep those laws,** so only this much is proved with F32 and F64:
- The rules on pausing.
- A route from `dijkstra` or `a_star` follows your steps, and costs what they add up to. So it never takes an infinite step, which is proved for Int nodes.
- Positive infinity is the only float that closes a step. A type that keeps the laws has no cost that does.

## What's only tested
All three methods, and the whole list of alternatives, are compared with exhaustive search on thousands of graphs, both dense ones of up to 8 nodes and long ones of up to 60. That's done with six kinds of cost, including one whose addition isn't commutative, one that overflows and one that rounds. These rest on the tests alone:
- That a search of a finite graph ends, and that a bidirectional one ends if either end is walled in.
- That you get each alternative that has finitely many nodes within its cost, for an effort that doesn't grow with the rest of the graph.
- That pausing doesn't change which of several equal routes `dijkstra` or `alternatives` gives, or which negative step a search names. `dijkstra` is a thin wrapper of `a_star`, but the proof doesn't reach through it.
- That after a change of goals, Dijkstra's search asks about no node twice, and nor does A* if each estimate is a consistent one of integers. That Dijkstra's search then gives the very route that a new one would, and that neither further pauses nor the same goals again change anything. Searches whose goals change at random are compared with exhaustive search too.
- That a call only pauses if it needs another expansion.
- That every negative step which a search is shown is reported.
- The order among ties, and that a search for one route asks each function for a node's steps just once, unless A* reopens it. A flat estimate, or a consistent one of integers, reopens none.
- That A* asks its estimate about a node once at most, until the goals change.
- That every call gives the same answers, expansions and pauses with closed steps as without them, and that finite floats whose sum is too large never give `:no_route` where there's a route. Both are tested for F32 and F64.
- How much memory each search takes.
- That each later varied route is a candidate, that they come cheapest first with none twice, and that no candidate which keeps to the limits is passed over. Those are compared with exhaustive search too, with each kind of cost but the one that rounds.
- Which nodes `varied_routes` asks about, and that it asks each function about one just once.
- With floats, that varied routes are real and keep to the limits. A route's `cost` never passes the ceiling, but that and what it shares are only right to within rounding.
- With floats, that a route is the cheapest to within rounding, that a NaN or negative estimate counts as zero, and that an infinite one hides no route.

The package's indexes are checked at run time wherever they aren't proved. test/large.stet crosses a grid of a million cells by each method, which takes about half a second and 100 MB. Chasing a quarry across it takes about as long, by A* with a new goal after every 1,000 nodes or by Dijkstra's search with one after every node. It also checks 300 alternatives of 12,500 steps against their known costs, and that a river of closed steps cuts off a goal on such a grid. Five varied routes across 90,000 cells take it about a third of a second, even when nearly every candidate is turned down. Across a million cells, they took 4 seconds and 600 MB.

slow/effort.stet finds a route among 10,001 nodes and 50 million steps, and three alternatives across a 300 by 300 grid, each within 16 MB. `stet test` doesn't run it, so build it with `stet build slow/effort.stet`, and run that.
