# Notes

## Rules that must always hold
1. After every batch, each node's distance is what a fresh calculation would give. Following next
   steps never loops, and reaches a goal for just that distance.
2. Routes don't flicker: in a batch, a node keeps its next step whenever that step is still among
   the best.
3. The change list from a batch, a preview, an undo or a keep names every node that differs, once
   and in order, says how it changed, and names no other.
4. A call that's refused changes nothing, and leaves any trial open. That goes for a bad batch, and
   for an undo or a keep when no trial is open.
5. Trying a change alters no answer. A preview gives just the list or the refusal that its batch
   would, and inside a trial every call answers as it would outside, under all of these rules. After
   an undo or a preview, but for added nodes, every read and every later batch gives the answer that
   it would have without them. So an undo brings back an old step even if the present one ties.
6. Isolating a node is the same as removing each of its edges by name, at that place in the batch,
   and gives the same routes and change list. Right after it, no edge goes into or out of the node,
   and no other edge or goal has changed.
7. A small change is cheap on a large map, since only the affected region is repaired. So is
   previewing, undoing or keeping one, and beginning a trial takes the same short time on any map. A
   cheap edge that was only previewed, or was undone, doesn't slow later batches.
8. A map's memory depends on its size, and not on how long it's been used, or on where its nodes
   with many edges have been. An open trial's depends on how many different edges, goals and nodes
   it has touched, and not on its number of batches.
9. A rectangular grid that's numbered and laid row by row is about as fast, and as small, as it is
   with its wrapping edges laid last.
10. A correct program that imports the package can be proved and released, with nothing changed in
    its copy of the package. This doesn't cover one that says `must not panic` or `must terminate`.

## Other rules that a user would notice
- A pair of nodes has at most one edge in each direction.
- An edge from a node to itself is never a next step.
- No call removes a node. To take one out of use, isolate it, and remove it from the goals if it's
  one.
- A bad edit refuses its batch even if a later edit in the batch would have replaced it.
- A copy of a planner has the same trials open, and ends them on its own.
