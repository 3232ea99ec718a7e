// Finds the cheapest route from a start to any of several goals, in a graph that is discovered as
// the search goes.

pub module

part src/costs
