# Reviews

## 2027-01-07, at d9edbaa
One bug, in memory. No wrong answer was found.

### Bug: memory piles up when a node with many edges moves around the map
Say that a portal, which many nodes lead to, opens at one site after another, and is closed each
time:

```stet
var planner = Planner(10_000), road: List<Edit> = [:add_goal(0)]
for node in 1..10_000 { road.push(:set_edge(node, node - 1, 300)) }
planner.apply(road)
for site in 0..2000 {
  planner.apply(List.filled_by(5000, i => Edit.set_edge(5000 + i, site, 5000)))
  planner.apply(List.filled_by(5000, i => Edit.remove_edge(5000 + i, site)))
}
```

**The right answer:** memory stays near the 4 MB that the first round takes. The map never has more
than 15,000 edges, and each round leaves it with the 9,999 that it began with. Rule 7 in NOTES.md
says that a map's memory depends on its size, and not on how long it's been used, and the README
says that it doesn't pile up.

**What it did:** resident memory grew with each round, to 131 MB after 500, 258 MB after 1,000 and
518 MB after 2,000. These are four-way grids, with a portal that every cell leads to:

| Grid | Cost of a step | The portal is | After one round | At the end |
|-|-|-|-|-|
| 300 by 300 | 300 | opened and closed at 400 sites | 54 MB | 1,454 MB |
| 100 by 100 | 300 | opened and closed at 2,000 sites | 6 MB | 1,029 MB |
| 100 by 100 | 300 | only previewed, at 2,000 sites | 8 MB | 1,037 MB |
| 100 by 100 | 300 | opened and closed 2,000 times at one site | 6 MB | 6 MB |
| 100 by 100 | 10 | opened and closed at 2,000 sites | 4 MB | 4 MB |

The README does say that the room that a preview took outlasts it, "just as the batch would have".
It doesn't say that this adds up, to hundreds of times what the map needs.

### Gaps for the owner to decide
The README names or implies each of these, so they aren't counted as bugs. The first two were timed
by ten moves of the only goal on a 1000 by 1000 eight-way map, which otherwise take 2.5 s.
- **The order in which a map is laid sets its speed for good.** With edges that wrap round, laid
  row by row, the moves took 8.8 s and the map held 281 MB. With those edges last, 2.4 s and 27 MB.
- **A preview can slow a planner for good.** After one preview of a route along a `max_cost` edge,
  the moves took 4.0 s, and the map held 39 MB and not 18.
- **Keeping a deep stack of trials takes quadratic time if each changed a route,** since each keep
  lists all the changes inside it, even if the caller ignores the list. With one new route in each
  trial, 5,000 keeps took 0.4 s and 20,000 took 8 s. The README's stack of 200,000 has no goal.
- **A change to one node pays for all of its edges.** Repricing the next step of a node that has a
  million edges out took 23 ms each time, though no other node changed.

### What was tried
All of it ran in a separate program that took the package by `stet add`.
- 320,000 generated calls on 4,000 maps of up to about 200 nodes, against a new model. They mixed
  every edit with previews, nested trials, added nodes and refused batches. Costs were all tied, or
  around 255, 2^30 and `max_cost`. Every route, path, change list and refusal's index matched.
- Times at 250,000 and a million nodes, for random maps, maps grown a node at a time, every node a
  goal, every node isolated, one edit repeated, and a hub that each node of a chain improves in
  turn. Also a complete map of 1,500 nodes full of ties. None showed quadratic time.
- Maps of 2^27 nodes and one more, on either side of the vector code's limit, gave the same answers.
  A map of 2^31 nodes wasn't tried, since it needs more memory than the machine had.
- Reading an unknown node, and asking for -1 or 2^31 + 1 nodes, panic as the README says.

## 2027-01-07, at 768aeaf
One new bug, which stops the package's users from shipping. No wrong answer was found. The code
hasn't changed since the review above, so its bug is still open too.

### Bug: a program that uses the package can't be proved or released
With stet 20270105-b000e3838:

```sh
stet new app tool && cd app
rm src/main.tests src/rules.stet test/run.sh
stet add PATH_TO_THIS_FOLDER local/reroute
# Replace src/main.stet with the README's first example, unchanged.
stet release
```

**The right answer:** the release is built, and `stet prove` passes. SPEC.md asks for "a package
that other programs import", and the README says that the user's first `stet prove` takes about a
minute. The same steps do build a release with the package as it was at 2dd51d3, before trials.

**What it did:** `stet add`, `stet run` and `stet build` worked, but the release was refused:

```text
deps/local.reroute/routes.stet:109: not proved: no proof was found. […]
    109 | claim if not network.has(node) { result is none }
  It couldn't prove that `network.has(node)` fits its new type.
  165 more claims are held up by this one, with no other problem found so far: […]
The release wasn't built.
release: FAILED: 2 claims aren't proved (deps/local.reroute/agenda.stet:85, deps/local.reroute/routes.stet:109).
```

It isn't a matter of luck or of caches: a second new project failed the same way with `--fresh
--thorough`. `stet prove` stops at that line too, for the README's example, demo/main.stet,
demo/wall.stet and a program that makes every call. It passed only for a program that makes a
planner and never gives it a batch.

The package's own checks don't show it. `stet prove --thorough` and `stet release` pass in a clone
of this repository. So does `stet prove deps` in the user's project, whose release still fails.

### Gap for the owner to decide
- **One cheap edge slows a planner for good, even if it's only previewed.** On a 1000 by 1000
  eight-way map whose steps cost 60 to 252, five moves of the only goal took 0.7 s. After one
  preview of an edge that costs 1, they took 2.3 s. With steps of 10 and 14, it was 0.5 s and 0.9 s.
  The README says that the range of costs outlasts a preview, but its list of what makes a map
  fastest doesn't mention a narrow range.

### What was tried
All of it ran in separate programs that took the package by `stet add`.
- The steps that a user takes to ship, as above. Both of the README's examples print what it says.
- Larger maps than before against a new model: 36,000 calls on 600 maps that began with 400 to
  about 12,000 nodes, with batches of up to 4,096 edits, previews, nested trials, added nodes and
  copied planners. Every route and change list matched. So did 7,200 of those calls in a development
  build, and 720 each as JavaScript and as Wasm. A build for ARM compiles, but wasn't run.
- Sixteen tasks that each edited a copy of one planner with a trial open, and read the original.
  They gave the same answers as they did one at a time.
- Times for node numbers that are multiples of up to 4,096, for edges and goals that come and go
  beside 260,000 others or after those were removed, for 100,000 small keeps inside a trial of 8
  million edits, and for undoing a stack of 200,000 trials that each changed a route. None was slow.
- Memory over 300,000 rounds of previews, single portals and goal moves, on 10,000 nodes whose edges
  are all in the hash maps. It peaked at 13 MB, against 8 MB for 1,000 rounds.
- The least and greatest Int as a cost and as a node, and a map of no nodes.
