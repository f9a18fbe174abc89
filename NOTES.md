# Notes

## Open questions about the spec
- Can the goals change? The spec only changes edges. Here a batch can add and remove goals too.
- Is a node that had no route, and now has one, a fifth kind of change? The spec names four, so it
  counts as having got closer.
- Is it a mistake to add an edge that's there, or to remove one that isn't? Here it isn't. The first
  reprices the edge and the second does nothing, so two walls can both remove the edge between them.
- May a small batch ever pause for the whole map? The spec says that only the affected region is
  repaired. Here a few batches in a map's life also change how it's stored, which can take tens of
  milliseconds on a million nodes. The alternative is to have the caller choose the storage in
  `Planner(…)`. That would also cure the two slow cases in the README: a map that wraps round, and
  one with a single very dear edge.

## Rules that must always hold
1. After every batch, each node's distance is what a fresh calculation would give.
2. My route doesn't flicker: a node keeps its next step whenever that step is still among the best.
3. Following next steps never loops, and reaches a goal for just the distance that was promised.
4. The change list names every node that changed, once, says how it changed, and names no other.
5. A batch that's refused changes nothing.
6. A small change is cheap on a large map: only the affected region is repaired.
7. A map's memory depends on its size, and not on how long it's been used.

## Other rules that a user would notice
- A pair of nodes has at most one edge in each direction.
- An edge from a node to itself is allowed, and is never a next step.
- Nodes can't be removed. To take one out of use, remove its edges.
- A bad edit refuses its batch even if a later edit in the batch would have replaced it.
