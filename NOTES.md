# Notes

## Open questions about the spec
- Does "any correct caller" include one that says `must not panic` or `must terminate`? Stet refuses
  to release those. It seems not to use a package's `proved require` for them if that calls ordinary
  code, as most here do. We took the answer to be no, and README.md gives it as a limit.

## Rules that must always hold
1. After every batch, each node's distance is what a fresh calculation would give.
2. My route doesn't flicker: in a batch, a node keeps its next step whenever that step is still
   among the best. An undo brings back the old step, even if the present one ties with it.
3. Following next steps never loops, and reaches a goal for just the distance that was promised.
4. The change list from a batch, a preview, an undo or a keep names every node that differs, once
   and in order, says how it changed, and names no other.
5. A batch that's refused changes nothing, and leaves any trial open. Nor does an undo or a keep
   change anything when no trial is open.
6. A small change is cheap on a large map: only the affected region is repaired. So is previewing,
   undoing or keeping one, and beginning a trial takes the same short time on any map.
7. A map's memory depends on its size, and not on how long it's been used, or on where its nodes
   with many edges have been. An open trial's depends on how many different edges, goals and nodes
   it has touched, and not on its number of batches.
8. After an undo or a preview, it's as if I had never asked: but for added nodes, every read and
   every later batch gives just the answer that it would have. A cheap edge that I only asked about
   doesn't slow later batches.
9. A preview gives just the list, or the refusal, that submitting the batch would.
10. Inside a trial, every call answers as it would outside, and all of these rules hold.
11. Right after I isolate a node, no edge goes into or out of it, and the edit has changed no other
    edge and no goal.
12. A batch that isolates a node gives just the routes and the change list that it would if I had
    removed each of that node's edges by name, at that place in the batch.
13. A correct program that imports the package can be proved and released, with nothing changed in
    its copy of the package.
14. A rectangular grid that's numbered and laid row by row is about as fast, and as small, as it is
    with its wrapping edges laid last.

## Other rules that a user would notice
- A pair of nodes has at most one edge in each direction.
- An edge from a node to itself is allowed, and is never a next step.
- Nodes can't be removed, even by an undo. To take one out of use, isolate it, and remove it
  from the goals if it's one.
- A bad edit refuses its batch even if a later edit in the batch would have replaced it.
- A copy of a planner has the same trials open, and ends them on its own.
