# Notes

## Open questions about the spec
None.

## Rules that must always hold
These suppose that costs are non-negative, that addition is associative and preserves order, and that estimates never overshoot. They don't suppose that addition is commutative, or that it can be undone. If I change the goals of a paused Dijkstra or A* search, "my goals" are the last list, even if the search had already gone past one of them.

1. Every route that I get is real: it leads from my start to one of my goals by my steps, never visits a node twice, and costs what those steps add up to.
2. No route is cheaper than the first that I get, whichever call I choose, even if my estimates are inconsistent.
3. I'm told that there's no route only when there is none. A pause is never mistaken for that.
4. A call never expands more nodes than my budget. Pausing never changes the answer, whether that's a route or a list of them, and nor does giving a search the same goals again, with the same estimate.
5. Alternatives come cheapest first, with none repeated and none skipped. I get every one that has only finitely many nodes within its cost of the start, whatever my budgets are.
6. A negative step that a search meets, or a cost too large for its type, never silently gives me a wrong answer. If my only routes have finite steps whose sum is too large, I'm told `:overflow`, and never that there's no route.
7. Giving a step an infinite cost is the same as leaving it out, whichever call I use and however I pause it.
8. Each varied route after the first keeps to my ceiling, and to my overlap with every route before it. A candidate that keeps to those limits is never passed over for a costlier one, or left out of a list that isn't full. A candidate is a loop-free route made of the cheapest way to a node, one step, and the cheapest way on to a goal.
9. A search's effort is bounded:
   - Changing my goals doesn't throw its work away. Dijkstra's search asks about each node once at most, however often they change.
   - My estimate is asked about a node once at most, until I change the goals.
   - A search for one route takes memory for the nodes that it reaches or reopens, and for the longest list of steps, but not for every step that it sees.
   - The effort for an alternative depends on the nodes within its cost of the start, and not on how large the rest of the graph is.

## Other rules that a user would notice
- Parallel steps make one alternative, by the cheapest of them, since a route is its list of nodes. To tell a bus from a train, put that in the node.
- Every ordered type can be a node, except one that holds a float.
- The same call always gives the same route. Among nodes that tie, the one with the lowest estimate is expanded first, then the cheapest so far, and then the one that was reached first, so the order of a node's steps can decide between equal routes. Different methods may choose different ones.
- Among alternatives that tie, the one that was found first is given first.
- The search for an alternative may ask about some nodes beyond its cost, so a negative step there may be reported, or may not.
- A start that's a goal gives a route of that one node, at zero cost, and no alternatives. No goals gives `:no_route`, expands nothing and asks for no estimate, even if the search had met an overflow before its goals changed.
- Two lists of goals are the same if they have the same nodes, whatever their order or repeats.
- If a search has reached some of its new goals already, they wait their turn as if their estimates were zero, and it ends at the cheapest goal that it has reached by then.
- An estimate that's negative or NaN counts as zero. One that overshoots still gives a real route at its real cost, but maybe not the cheapest.
- An estimate that's too large to add to a node's cost puts that node last, as an infinite one does. Such nodes go cheapest first.
- A bidirectional search expands from each end in turn.
- A cost type of the user's own closes a step if the cost isn't negative, and `plus` returns none on adding zero to it, as a wrapper of F64 may for infinity.
- A `resume` that fails returns no search, and a `cheapest_routes` that fails returns none of its routes. Keep a copy of the search to try again, or use `alternatives` to get routes one at a time.
- `varied_routes` asks for its limits once, when it has the first route, and not at all if the count is 0 or 1, or the start is a goal.
- If its limits can't admit a second route, `varied_routes` stops at the first. Otherwise a negative step anywhere within the ceiling of either end fails the whole call.
