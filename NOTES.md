# Notes

## Open questions about the spec
- Can the goals change? The spec only changes edges. Here a batch can add and remove goals too.
- Is a node that had no route, and now has one, a fifth kind of change? The spec names four, so it
  counts as having got closer.
- Is it a mistake to add an edge that's there, or to remove one that isn't? Here it isn't. The first
  reprices the edge and the second does nothing, so two walls can both remove the edge between them.

## Rules that must always hold
1. After every batch, each node's distance is what a fresh calculation would give.
2. My route doesn't flicker: a node keeps its next step whenever that step is still among the best.
3. Following next steps never loops, and reaches a goal for just the distance that was promised.
4. The change list names every node that changed, once, says how it changed, and names no other.
5. A batch that's refused changes nothing.
6. A small change is cheap on a large map: only the affected region is repaired.

## Other rules that a user would notice
- A pair of nodes has at most one edge in each direction.
- An edge from a node to itself is allowed, and is never a next step.
- Nodes can't be removed. To take one out of use, remove its edges.
- A bad edit refuses its batch even if a later edit in the batch would have replaced it.
