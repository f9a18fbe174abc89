# Reviews

## 2027-01-07, at d9edbaa
One bug, in memory. No wrong answer was found.

### Bug: memory piles up when a node with many edges moves around the map
Say that a portal, which many nodes lead to, opens at one site after another, and is closed each
time:

```stet
var planner = Planner(10_000), road: List<Edit> = [:add_goal(0)]
for node in 1..10_000 { road.push(:set_edge(node, node - 1, 300)) }
planner.apply(road)
for site in 0..2000 {
  planner.apply(List.filled_by(5000, i => Edit.set_edge(5000 + i, site, 5000)))
  planner.apply(List.filled_by(5000, i => Edit.remove_edge(5000 + i, site)))
}
```

**The right answer:** memory stays near the 4 MB that the first round takes. The map never has more
than 15,000 edges, and each round leaves it with the 9,999 that it began with. Rule 7 in NOTES.md
says that a map's memory depends on its size, and not on how long it's been used, and the README
says that it doesn't pile up.

**What it did:** resident memory grew with each round, to 131 MB after 500, 258 MB after 1,000 and
518 MB after 2,000. These are four-way grids, with a portal that every cell leads to:

| Grid | Cost of a step | The portal is | After one round | At the end |
|-|-|-|-|-|
| 300 by 300 | 300 | opened and closed at 400 sites | 54 MB | 1,454 MB |
| 100 by 100 | 300 | opened and closed at 2,000 sites | 6 MB | 1,029 MB |
| 100 by 100 | 300 | only previewed, at 2,000 sites | 8 MB | 1,037 MB |
| 100 by 100 | 300 | opened and closed 2,000 times at one site | 6 MB | 6 MB |
| 100 by 100 | 10 | opened and closed at 2,000 sites | 4 MB | 4 MB |

The README does say that the room that a preview took outlasts it, "just as the batch would have".
It doesn't say that this adds up, to hundreds of times what the map needs.

### Gaps for the owner to decide
The README names or implies each of these, so they aren't counted as bugs. The first two were timed
by ten moves of the only goal on a 1000 by 1000 eight-way map, which otherwise take 2.5 s.
- **The order in which a map is laid sets its speed for good.** With edges that wrap round, laid
  row by row, the moves took 8.8 s and the map held 281 MB. With those edges last, 2.4 s and 27 MB.
- **A preview can slow a planner for good.** After one preview of a route along a `max_cost` edge,
  the moves took 4.0 s, and the map held 39 MB and not 18.
- **Keeping a deep stack of trials takes quadratic time if each changed a route,** since each keep
  lists all the changes inside it, even if the caller ignores the list. With one new route in each
  trial, 5,000 keeps took 0.4 s and 20,000 took 8 s. The README's stack of 200,000 has no goal.
- **A change to one node pays for all of its edges.** Repricing the next step of a node that has a
  million edges out took 23 ms each time, though no other node changed.

### What was tried
All of it ran in a separate program that took the package by `stet add`.
- 320,000 generated calls on 4,000 maps of up to about 200 nodes, against a new model. They mixed
  every edit with previews, nested trials, added nodes and refused batches. Costs were all tied, or
  around 255, 2^30 and `max_cost`. Every route, path, change list and refusal's index matched.
- Times at 250,000 and a million nodes, for random maps, maps grown a node at a time, every node a
  goal, every node isolated, one edit repeated, and a hub that each node of a chain improves in
  turn. Also a complete map of 1,500 nodes full of ties. None showed quadratic time.
- Maps of 2^27 nodes and one more, on either side of the vector code's limit, gave the same answers.
  A map of 2^31 nodes wasn't tried, since it needs more memory than the machine had.
- Reading an unknown node, and asking for -1 or 2^31 + 1 nodes, panic as the README says.
