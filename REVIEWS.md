# Reviews

## 2027-01-07, of 2034a43

### Bug: on an endless graph, an alternative that exists may never be given
**Input.** README.md's first example, with its `moves` (add 1 at a cost of 1, or double at a cost of 2), and only the goal 11:

```stet
wayfinder.cheapest_routes(1, [11], moves, count: 2)
```

**Right answer.** `[1, 2, 4, 5, 10, 11]` and `[1, 2, 3, 4, 5, 10, 11]`, each at 7. Both are loop-free, and only a few dozen nodes are within that cost of the start. The same call gives them at once if `moves` leaves out the nodes above 1,000, or if 40 is a goal too. SPEC.md has the graph discovered as the search goes, and NOTES.md's rule 5 skips no alternative. README.md warns only of a search "for a route that isn't there", and this one is there.

**What it did.** It didn't return. I stopped it after 60 seconds, when it had taken 10 GB. `alternatives` gives the first route, and then only pauses: seven resumes of a million expansions each gave nothing.

Two more inputs do the same:
- README.md's example as it stands, with the goals 11 and 40, answers at once with `count: 20`. With `count: 21` it was still running when I stopped it after 2 seconds. There are 125 routes, and the 21st costs 13.
- Take an endless grid with four-way steps that cost 1, and walls at (3, 1), (3, 3) and (4, 2). Go from (0, 0) to (3, 2). The second route costs 5, as the first does, but the search for it was still paused after 10 million expansions. With the grid cut off at 10 cells each way, it takes 0.2 ms.

### Known gaps, for the owner to decide
README.md or NOTES.md names each of these, so I don't count them as bugs. I tried each, and it could hurt a user.
- **Alternatives are slow on a large map.** Three routes from corner to corner of an open grid take 0.5 s at 100 by 100, 4.6 s at 200 by 200, and 36 s at 400 by 400. README.md's times for a million cells don't cover this.
- **A negative step that isn't met gives a costlier route, with no warning.** With the steps (0, 1, 2), (0, 2, 3) and (2, 1, -2), as from, to and cost, `dijkstra` gives `[0, 1]` at 2, though `[0, 2, 1]` costs 1.
- **One huge step loses a whole list.** With (0, 1, 1), (1, 2, 1) and a dead end (1, 3, `Int.max_value()`), `cheapest_routes(0, [2], …, 2)` fails with `:overflow`, and doesn't give `[0, 1, 2]`.
- **Ties can hide a varied route.** Take the steps 0→1, 0→2, 1→3, 2→3, 3→4, 3→5, 4→6 and 5→6, each at 1, with a ceiling of 4 and an overlap of 0. Only `[0, 1, 3, 4, 6]` is offered, though `[0, 2, 3, 5, 6]` is as cheap and shares nothing.
- **A\* reopens nodes.** An inconsistent estimate that never overshoots took 50 million expansions and 14 s on 50 nodes. Rounding has a milder effect: on an open eight-way grid, from (0, 0) to (999, 500) with the exact distance as its estimate, it expands 999 nodes with Int costs and 632,289 with F64.
- **A search that's resumed in its field is copied on every frame.** 100,000 nodes, at 10 a frame, took 4.6 s.
- **A nested search's failure looks like the outer one's.** The outer search named a negative step that wasn't in its graph.

### What else I tried
I called the package from a program of my own, and found nothing else wrong.
- 500,000 random graphs of up to 8 nodes, against an exhaustive search of my own. They had zero costs, ties, parallel steps, u32 costs near overflow, and repeated or no goals. That covered `bidirectional`, whole lists of alternatives, and varied routes with their limits and candidates. Alternatives and varied routes also ran with tiny and infinite F32 costs.
- On those graphs, chases by Dijkstra's search and A\*, with budgets from 0 to 3, two changes in one pause, and earlier estimates that overshoot. Dijkstra's search asked about no node twice, and gave the route that a new one would.
- A\* and chases across a million cells, open, strewn with walls or cut in two, with Int, F32 and F64 costs. None took much over a second.
- 100 varied routes on a grid of 90,000 cells where everything ties, and Text nodes with Duration costs.

## 2027-01-07, a second review, of 2803e30
I found no wrong route, lost data or panic.

### Bug: on a large finite map, short alternatives take minutes if the goal has one door
This is the first review's grid with one door, but it doesn't need an endless graph. So try it on any fix for that bug.

**Input.** An open grid of 2,000 by 2,000 cells, with four-way steps that cost 1. The goal is one more node, which only the cell (1003, 1003) has a step to, at 1. Ask `cheapest_routes` for 100 routes to it from (1000, 1000).

**Right answer.** 20 routes at 7 and 80 at 9, in well under a second, since none goes more than 9 steps from the start. The same call takes 0.01 s on a grid of 20 by 20. On the large grid, with (1003, 1003) itself as the goal, it takes 8,959 expansions and under 0.01 s.

**What it did.** It gave routes at those costs after 96 s and 396 million expansions. That's about the whole map for each route.

### Small bug: A\* asks its estimate about a node again, without reopening it
**Input.** `a_star` from 0 to the goal 1, with the steps (0, 1, 5), (0, 2, 1) and (2, 1, 1), as from, to and cost, and an estimate that's always 0.

**Right answer.** The estimate is asked about 1 and 2, once each. README.md's "What's only tested" says that a search for one route "asks each function about a node just once, unless A\* reopens it", and that a flat estimate reopens none. If that means only the functions that list steps, it's the sentence that's wrong.

**What it did.** It asked about 1, 2 and then 1 again. The route was right, so this only hurts where the estimate is slow. On a grid of 90,000 cells with uneven costs, it asked 107,664 times. On the dense graph below, with 1,000 as the goal, it asked 500,500 times about 1,000 nodes.

### Gaps, for the owner to decide
- **A dense graph can take memory for every step, and README.md doesn't say so.** Give each node i a step to every later j up to 10,000, at (j - i)², much as in breaking lines or cutting a series into segments. `dijkstra` from 0 to 10,000 took 3 GB, for 10,001 nodes. With j - i as the cost, it took 13 MB.
- **Varied routes can be out of reach where one route is instant, even with a finite ceiling.** Take README.md's `moves`, their mirror as `incoming`, and its `limits`. From 1 to 10,000,000, `bidirectional` takes 564 expansions. `varied_routes` with a count of 2 was still paused after 20 million, at 18 s and 3.9 GB. README.md says that it explores all that's within the ceiling.
- **The last call of `varied_routes` can freeze a game.** For five routes across a million cells, at 1,000 expansions a frame, the last frame took 2.3 s, and no other took over 28 ms. Across 90,000 cells, it took 180 ms. README.md says that the budget doesn't cover that work.

### What else I tried
I added the package to a new program with `stet add`, and found nothing else wrong.
- README.md's three examples, as written. That program's `stet test`, `stet release` and `stet prove deps` all pass.
- Optional, List, Text and record nodes. Costs that are a Decimal, a `distinct` i32 or Size, or a Duration at either end of its range. Functions that print, change a variable, or fail with two different types.
- JavaScript and Wasm builds, which agreed on 50,000 random maps of 4 to 56 nodes. Those had one-way steps, shortcuts, several goals, and F64 costs that tie, round, are -0 or infinite, or range from 1e-17 to 1e9. Against code of my own, I checked the routes from `a_star`, `bidirectional`, `varied_routes` and `cheapest_routes`, and how often each budgeted call asked for steps. Where ways seldom tie, I checked the whole list of varied routes.
- Eight tasks that resume one ranking at the same time, each with its own budget. All gave the same 3,000 routes.
- A budget of 1 across 90,000 cells, in four shapes of loop, and none was slow. Nor were 90,000 alternatives, 90,000 goals, or a corridor of a million steps with no second route.
