# reroute
This Stet package keeps each node's distance and next step toward the nearest goal while a map
changes. It's for game maps, floor plans and other graphs that change a little at a time, where
planning again from scratch would waste most of the work. You submit a batch of edits, it repairs
just the region that they affect, and it tells you which nodes got closer, got farther, were
rerouted or were cut off. You can also try changes, and take them back.

## Getting started
Make a program, and add the package to it. That takes two or three minutes, since Stet proves the
package's guards again.

```sh
stet new app tool empty
cd app
stet add PATH_TO_THIS_FOLDER local/reroute
```

Put this in src/main.stet, and then `stet run` prints the three lines below it.

```stet
import local/reroute { Planner }

fn main() {
  // Nodes are numbered from 0. An edge is (from, to, cost), and goes one way.
  var planner = Planner(4)
  planner.apply([
    :add_goal(0),
    :set_edge(1, 0, 5),
    :set_edge(2, 0, 6),
    :set_edge(3, 1, 2),
    :set_edge(3, 2, 1),
  ])

  // The way from 1 to the goal is blocked.
  for change in planner.apply([:remove_edge(1, 0)]) {
    Console.print("{change.node} was {change.kind}")
  }

  if planner.path(3) is some(path) { Console.print("from 3, go {path}") }
}
```
```text
1 was cut_off
3 was rerouted
from 3, go [3, 2, 0]
```
For a floor plan on a grid, start from demo/main.stet. To see it work, run `stet run demo/main.stet`
in this folder.

## Calls
| Call | What it does |
|-|-|
| `Planner(node_count)` | Makes a map with no edges and no goals. |
| `apply(batch)` | Makes a list of edits in order, and returns the changes, sorted by node. |
| `preview(batch)` | Returns just what `apply` would, or fails as it would, and changes nothing. |
| `begin_trial()` | Begins a trial. It may be inside another, to any depth. |
| `undo_trial()` | Ends the newest trial, takes back all that it did, and returns the changes that this makes. |
| `keep_trial()` | Ends the newest trial, and returns the changes since it began. |
| `trial_count()` | How many trials are open. |
| `add_node()` | Adds a node with no edges, and returns its number. |
| `distance(node)` | The cost of the cheapest way to a goal, or none if the node is cut off. |
| `next_step(node)` | Where to go next, or none at a goal or if the node is cut off. |
| `route(node)` | Both of those, as a `Route`, or none if the node is cut off. |
| `path(node)` | The nodes from here to the goal, with both ends, or none if the node is cut off. |
| `cost(from, to)`, `is_goal(node)`, `node_count()` | Read the map back. |

| Edit | What it does |
|-|-|
| `:set_edge(from, to, cost)` | Adds an edge, or reprices it. For a two-way link, set both ways. |
| `:remove_edge(from, to)` | Removes an edge, if it's there. |
| `:add_goal(node)`, `:remove_goal(node)` | Makes a node a goal, or an ordinary node. |
| `:isolate_node(node)` | Removes every edge into the node and out of it, including one to itself. |

A `Change` has the `node`, its route `before` and `after`, and a `kind`:

| Kind | Meaning |
|-|-|
| `:closer` | Its distance fell, or it had no route and now has one. |
| `:farther` | Its distance rose. |
| `:rerouted` | Its distance is the same, but its next step isn't. |
| `:cut_off` | It had a route, and now has none. |

A node that got closer or farther may have a new next step too. `change.is_step_different()` says
whether it has, for any kind. It's false for a goal that's now cut off, and the other way round,
since neither has a next step.

- Only a batch's net effect counts, so an edge that's removed and put back changes nobody.
- Isolating a node is just like removing each of its edges by name, at that place in the batch. So
  edges that were set earlier go, and those that are set later stay. The node keeps its number, and
  has only the edges that it's then given. An isolated goal is still a goal, at distance 0.
- When steps tie, a node keeps the one that it had. Failing that, it takes the lowest-numbered.
- A cost is a whole number from 1 to 2^32 - 1, and a map has at most 2^31 nodes, so that distances
  are exact in 64 bits. Scale fractional costs up, such as 10 for a straight step and 14 for a
  diagonal.
- If an edit has a cost out of range or an unknown node, `apply` fails with a `BadEdit` that says
  which, and makes none of the batch. Reading an unknown node panics, like a bad index in a list,
  and so does asking for a number of nodes that's out of range.

## Trying changes
To ask what one batch would do, preview it. To try several, begin a trial, and then undo or keep it.
This program, which is also in demo/wall.stet, refuses a wall that would cut someone off.

```stet
import local/reroute { Edit, Planner }

fn build_wall(edit planner: Planner, a: Int, b: Int) {
  wall: List<Edit> = [:remove_edge(a, b), :remove_edge(b, a)]
  if planner.preview(wall).first_where(change => change.kind == :cut_off) is some(change) {
    Console.print("no wall between {a} and {b}: it would cut off {change.node}")
  } else {
    planner.apply(wall)
    Console.print("built a wall between {a} and {b}")
  }
}

fn main() {
  // Four rooms in a ring, with the exit in room 0.
  var planner = Planner(4)
  planner.apply([:add_goal(0)])
  for (a, b) in [(0, 1), (1, 2), (2, 3), (3, 0)] {
    planner.apply([:set_edge(a, b, 1), :set_edge(b, a, 1)])
  }

  // The player may yet cancel, so the walls go in a trial.
  planner.begin_trial()
  build_wall(edit planner, 0, 1)
  build_wall(edit planner, 1, 2)

  // They confirm, and the units are told once. To cancel, call `undo_trial` instead.
  for change in planner.keep_trial() { Console.print("{change.node} was {change.kind}") }
}
```
```text
built a wall between 0 and 1
no wall between 1 and 2: it would cut off 1
1 was farther
2 was rerouted
```

- Inside a trial, every call answers as it would outside. A refused batch leaves the trial open.
- An undo puts back every edge, goal, distance and next step, even a step that only ties with the
  present one. It also takes back what the trial's inner ones kept.
- A keep doesn't list a node that changed and changed back.
- Nodes that were added stay after an undo, with their numbers, but have no edges and aren't goals.
  In a change list, a node that didn't exist yet counts as having had no route.
- With no trial open, `undo_trial` and `keep_trial` fail with a `NoTrial`, and change nothing.
- `preview` needs a planner that it can edit, since it makes the batch and then takes it back.

## Speed and memory
A batch's work depends on its edits and on the edges of the nodes that change, and not on the size
of the map. Isolating a node counts as an edit for each of its edges. Beginning a trial takes the
same short time on any map. A preview, an undo or a keep takes time for the edges, goals and nodes
that it touched, and an open trial holds one note for each of those.

The figures below come from one core of a shared machine, whose times vary by a third.
test/game_map.stet plays a 1000 by 1000 map with 8 goals and 6.4 million edges.

| Part | Time |
|-|-|
| Laying the map in one batch | 0.1 s |
| 5,000 batches of 1 to 10 cells | 0.3 s |
| 20 goal moves | 0.12 s |
| 20,000 paths | 0.03 s |
| In all, with the caller's own work | 0.6 s |

Its memory peaks at 226 MB. A planner of that size holds 17 MB, and the rest is the first batch and
its change list. On a map of the same size, test/trials.stet previews a wall that changes about 130
nodes in 12 microseconds, and takes 11 to build it and put the edges back by hand.

In bench/odd_maps.stet, a batch on a map of four nodes takes about 0.2 microseconds, and making that
map and giving it two batches takes 1.5. test/large_maps.stet isolates a hub that has two million
edges in about 0.7 s, inside a trial, and peaks at about 610 MB.

### Limits
None of these affects an answer. bench/speed_limits.stet measures them on maps of a million nodes,
where five moves of the only goal on a plain eight-way grid take about 0.7 s.

- **Edges are fastest in lanes.** A *lane* stores an edge in one byte, and there are lanes for the
  edges whose ends' numbers differ by one of four amounts. So number a grid row by row. Other edges
  are kept in hash maps, and so is any edge that costs more than 255. With every edge there, the
  five moves take about 4 s.
- **The first amounts to be common win the lanes.** It takes about as many edges as the square root
  of the number of nodes, and edges in a preview or an undone trial count too. An amount only gives
  up its lanes if it's over half the number of nodes, once a smaller one has as many edges as it
  could ever have. That works for one rectangular grid that's laid row by row, which may be four-way
  or eight-way, wrap one way or both, and come in any number of batches. On other maps, such as one
  with several floors that wrap or many spare nodes, lay the common edges first and those that wrap
  last, or the moves may take four times as long.
- **One edge that's far cheaper than the rest slows the map for good.** The repair groups its work
  by the lowest cost that was ever set, even if that edge has since gone. Among steps of 100 and
  141, one that costs 1 makes the moves take about three times as long. An edge that was only
  previewed, or was undone, doesn't count.
- **One very dear route slows the map for good.** Once a route costs 2^30 - 1 or more, the planner
  uses 64-bit code, and the moves take 1 to 1.6 s. That goes even for a route that the repair only
  tries, or one in a preview or an undone trial. A single edge of `max_cost` can do it, so to
  block an edge, remove it.
- **A few batches in a map's life take longer,** because they open lanes or move to 64 bits. That
  takes a few milliseconds, but opening lanes takes about 0.4 s if 8 million edges are in hash maps.
- **A node that changes pays for all of its edges.** If it has a million, repricing its next step
  takes 10 to 20 milliseconds, even if no other node changes.
- **A large batch pays for its notes in a trial.** Laying the grid's 8 million edges inside one
  takes about a second and 450 MB more.
- **Each keep takes time for its whole list,** even if you ignore that, so a deep stack of keeps
  pays for a change at each level. Keeping 20,000 nested trials that each changed a route takes
  6 or 7 s.
- **Memory levels off at what the largest batch needed,** since the lists that the whole map shares
  keep their room. A node gives back its room in the hash maps when it loses most of its edges.

## What's proved
These hold for every map and every series of calls, however the map is stored. The claims are in
reroute.stet, guarantees.stet, laws.stet and changes.stet, and terms.stet defines their terms.
- **Distances are the shortest.** No walk along the edges reaches a goal for less than a node's
  distance, and a node is cut off only if no walk reaches one.
- **Next steps never loop.** Following them reaches a goal, for exactly the node's distance, and
  `path` returns that walk. Just the goals and the nodes that are cut off have no next step.
- **Routes don't flicker.** In a batch, a node keeps its next step if that's still among the best,
  and otherwise takes the lowest-numbered that is.
- **The change list is exact.** It has each node whose distance or next step changed, once and in
  order, with the right kind and the right routes, and no other node. That goes for a batch, a
  preview, an undo and a keep. `is_step_different` is right too.
- **A batch does what it says.** The edges and goals that `cost` and `is_goal` read back are just
  what its edits make them, and it adds no node.
- **Isolating a node takes just its edges.** Right after the edit, no edge goes into or out of the
  node, and every other edge and every goal is as the earlier edits left it.
- **Isolating is the same as removing each of those edges by name,** in any order, at that place in
  the batch. The two give the same change list, edges, goals and routes.
- **Only a bad batch is refused, and then nothing changes.** `apply` fails just when an edit has an
  unknown node or a cost out of range. The `BadEdit` has the first such edit, and a problem that it
  really has.
- **A new map has no edges and no goals,** and as many nodes as were asked for. `add_node` adds one
  that has no edges and isn't a goal, returns its number, and changes no other.
- **An undo puts everything back.** Every edge, goal, distance and next step is as it was when the
  trial began, whatever was done or kept inside it. Nodes that were added stay, with no edges, and
  aren't goals. A preview leaves all of those as they were, and so do beginning and keeping.
- **An undo or a preview puts back the range of costs** that the repair groups its work by. That
  later batches are then as fast is only tested.
- **A preview gives just the list or the refusal that its batch would.**
- **An undone trial affects no later answer, unless it added nodes.** Two planners with the same
  nodes, edges, goals and routes give any batch the same list or refusal, and then still match,
  whatever trials they've had or have open. Added nodes stay, so a later batch may name them.
- **Beginning opens one trial, and an undo or a keep ends the newest.** No other call opens or ends
  one. An undo or a keep fails just when no trial is open, and then changes nothing.
- **Distances are exact in 64 bits.** None is more than `max_cost` times one less than the number of
  nodes, and none is ever mistaken for being cut off.
- **`apply`, `preview`, `undo_trial`, `keep_trial` and `path` always end,** and no index, sum or
  conversion inside the package can fail.

The proofs stop here:
- They say nothing about time or memory, and a call can still run out of memory.
- That a node you read exists, and that a map has from 0 to 2^31 nodes, is up to the caller. Those
  are checked at run time, and panic.
- They assume the claims of Stet's standard library, such as those on its heap and its sort.

Your program's first `stet prove` takes about 40 seconds on four cores. `stet add` counts three
loops that may not end, since it doesn't try the claims that they do. `stet prove deps` proves them.

**A program that says `must not panic` or `must terminate` isn't covered.** Stet doesn't use the
package's proofs for those lines, so it refuses to release such a program if it submits a batch.
`must only panic explicitly` works, and so does `claim terminates` on a function of yours.

## What's only tested
- **A program that uses the package can be proved and released.** slow/callers.sh adds the package
  to a new project, and ships both examples above, a program for each call, one that makes them all,
  and two with claims of their own.
- **A small change is cheap on a large map.** repair.tests counts the sweep's tasks and writes, and
  allows just so many for each node that changed. test/small_changes.stet times batches and trials
  on maps of 64 nodes and of a million, and fails if the large one is three times slower. It takes
  the best of many turns, so it wouldn't see a pause that only comes now and then. test/trials.stet
  times previews against putting walls back by hand, and keeps a stack of 200,000 trials.
  test/large_maps.stet isolates a hub a million times in one batch.
- **Memory doesn't pile up as a map is used.** tests/memory.tests holds long runs of large batches
  to an allowance for each node, inside a trial too. test/trials.stet checks that a trial doesn't
  grow while a door swings 100,000 times. tests/memory.tests and test/portals.stet move hubs along
  a road, within an allowance that's a few times what one of them needs.
- **Asking doesn't slow later batches.** tests/asking.tests counts their steps after generated
  previews and undos, and test/shortcut.stet times them on a million nodes.
- **A grid's edges end up in lanes,** and a door that keeps changing doesn't. network.tests compares
  generated grids that are laid row by row with ones whose wrapping edges come last, and
  test/wrapping.stet times a pair.
- **A `BadEdit` or a `NoTrial` prints the right words.** reroute.tests and tests/trials.tests
  check those.

On generated maps, the tests also compare every batch with two models: a fresh calculation in
tests/model.tests, and a plain, slower planner in tests/plain.tests. Neither uses the claims' terms,
so they could catch a claim that says the wrong thing. The first also checks previews, undos and
keeps, by treating each trial as a whole copy.

## Working on the package
Start with `Planner.apply` in reroute.stet. It checks a batch (problems.stet), edits the map
(network.stet), mends the routes (repair.stet), and notes all that for an open trial (trials.stet).
NOTES.md has the rules that must always hold.

| Where | What's there | What runs it |
|-|-|-|
| NAME.tests | These test the module beside them, and can see its private parts. | `stet test` |
| tests/ | These test the package as a caller sees it, by cases and against the models. | `stet test` |
| test/ | These are built programs that check answers, times and memory on large maps. | `stet test --scripts` |
| slow/ | This ships programs that use the package, which takes about four minutes. | `sh slow/callers.sh` |
| bench/ | These print times, and check nothing. | `stet build bench/NAME.stet -o tmp/bench && tmp/bench` |
| support/ | These are the maps and checks that the tests and benchmarks share. | Whatever imports it |
| proofs/ | These are the lemmas behind the claims. Stet saves long searches in proofs/found. | `stet prove` |

- A change has to pass `stet prove --thorough` and `stet test --thorough --scripts`.
- Run slow/callers.sh too after changing a claim or the code under one. A caller doesn't get
  proofs/found, so the package's own checks can pass when a caller's don't.
- Keep the two models independent. They share no code with the package's workings, with support/ or
  with each other.
- package.counts is a profile that Stet builds the package by. After changing the busiest code, take
  it again with `stet build test/game_map.stet --profile --for-package -o tmp/game -- tmp/game`.
