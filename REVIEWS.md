# Reviews

## 2027-01-07, of 2034a43

### Bug: on an endless graph, an alternative that exists may never be given
**Input.** README.md's first example, with its `moves` (add 1 at a cost of 1, or double at a cost of 2), and only the goal 11:

```stet
wayfinder.cheapest_routes(1, [11], moves, count: 2)
```

**Right answer.** `[1, 2, 4, 5, 10, 11]` and `[1, 2, 3, 4, 5, 10, 11]`, each at 7. Both are loop-free, and only a few dozen nodes are within that cost of the start. The same call gives them at once if `moves` leaves out the nodes above 1,000, or if 40 is a goal too. SPEC.md has the graph discovered as the search goes, and NOTES.md's rule 5 skips no alternative. README.md warns only of a search "for a route that isn't there", and this one is there.

**What it did.** It didn't return. I stopped it after 60 seconds, when it had taken 10 GB. `alternatives` gives the first route, and then only pauses: seven resumes of a million expansions each gave nothing.

Two more inputs do the same:
- README.md's example as it stands, with the goals 11 and 40, answers at once with `count: 20`. With `count: 21` it was still running when I stopped it after 2 seconds. There are 125 routes, and the 21st costs 13.
- Take an endless grid with four-way steps that cost 1, and walls at (3, 1), (3, 3) and (4, 2). Go from (0, 0) to (3, 2). The second route costs 5, as the first does, but the search for it was still paused after 10 million expansions. With the grid cut off at 10 cells each way, it takes 0.2 ms.

### Known gaps, for the owner to decide
README.md or NOTES.md names each of these, so I don't count them as bugs. I tried each, and it could hurt a user.
- **Alternatives are slow on a large map.** Three routes from corner to corner of an open grid take 0.5 s at 100 by 100, 4.6 s at 200 by 200, and 36 s at 400 by 400. README.md's times for a million cells don't cover this.
- **A negative step that isn't met gives a costlier route, with no warning.** With the steps (0, 1, 2), (0, 2, 3) and (2, 1, -2), as from, to and cost, `dijkstra` gives `[0, 1]` at 2, though `[0, 2, 1]` costs 1.
- **One huge step loses a whole list.** With (0, 1, 1), (1, 2, 1) and a dead end (1, 3, `Int.max_value()`), `cheapest_routes(0, [2], …, 2)` fails with `:overflow`, and doesn't give `[0, 1, 2]`.
- **Ties can hide a varied route.** Take the steps 0→1, 0→2, 1→3, 2→3, 3→4, 3→5, 4→6 and 5→6, each at 1, with a ceiling of 4 and an overlap of 0. Only `[0, 1, 3, 4, 6]` is offered, though `[0, 2, 3, 5, 6]` is as cheap and shares nothing.
- **A\* reopens nodes.** An inconsistent estimate that never overshoots took 50 million expansions and 14 s on 50 nodes. Rounding has a milder effect: on an open eight-way grid, from (0, 0) to (999, 500) with the exact distance as its estimate, it expands 999 nodes with Int costs and 632,289 with F64.
- **A search that's resumed in its field is copied on every frame.** 100,000 nodes, at 10 a frame, took 4.6 s.
- **A nested search's failure looks like the outer one's.** The outer search named a negative step that wasn't in its graph.

### What else I tried
I called the package from a program of my own, and found nothing else wrong.
- 500,000 random graphs of up to 8 nodes, against an exhaustive search of my own. They had zero costs, ties, parallel steps, u32 costs near overflow, and repeated or no goals. That covered `bidirectional`, whole lists of alternatives, and varied routes with their limits and candidates. Alternatives and varied routes also ran with tiny and infinite F32 costs.
- On those graphs, chases by Dijkstra's search and A\*, with budgets from 0 to 3, two changes in one pause, and earlier estimates that overshoot. Dijkstra's search asked about no node twice, and gave the route that a new one would.
- A\* and chases across a million cells, open, strewn with walls or cut in two, with Int, F32 and F64 costs. None took much over a second.
- 100 varied routes on a grid of 90,000 cells where everything ties, and Text nodes with Duration costs.
