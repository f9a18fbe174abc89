// Remembers what each open trial has touched, so that it can be put back.
//
// A trial stores the value that an edge, a goal or a route had when the trial began, the first time
// that it's touched. So a trial costs nothing to begin, and doesn't grow when the same things
// change again. Only the newest trial takes notes.
import ./changes { Change, change_of }
import ./network { Edit, Network }
import ./repair { Repair }
import ./routes { Route, Routes }

pub type Trial {
  costs: Map<(Int, Int), Int?> = Map(),
  goals: Map<Int, Bool> = Map(),
  routes: Map<Int, Route?> = Map(),
}

pub fn Trial.new() -> Trial { Trial {} }

// Once the last trial is gone, the list doesn't keep the room that a deep stack needed.
pub fn take_newest(edit trials: List<Trial>) -> Trial {
  proved require not trials.is_empty()

  newest = trials.remove(trials.size - 1)
  if trials.is_empty() { trials = [] }
  newest
}

// Notes the edges and goals that a batch is about to edit.
pub fn Trial.note_edits(edit self, network: Network, batch: [Edit]) {
  for change in batch {
    match change {
      :set_edge(from, to, _) | :remove_edge(from, to) => {
        _ = @costs.position_or_insert((from, to), network.cost(from, to))
      }
      :add_goal(node) | :remove_goal(node) => {
        _ = @goals.position_or_insert(node, network.is_goal(node))
      }
    }
  }
}

// Notes the routes that a batch has just replaced.
pub fn Trial.note_changes(edit self, changes: [Change]) {
  for change in changes { _ = @routes.position_or_insert(change.node, change.before) }
}

// Takes over the notes of a trial that began inside this one, and has been kept.
pub fn Trial.absorb(edit self, take inner: Trial) {
  Trial { costs, goals, routes } = take inner
  merge(edit @costs, costs)
  merge(edit @goals, goals)
  merge(edit @routes, routes)
}

// Where both have a note, the older one wins. The smaller map goes into the larger, so that keeping
// a deep stack of trials doesn't copy the same notes at every level.
fn merge<K: Key + Copy, V: Copy + Owned>(edit older: Map<K, V>, take newer: Map<K, V>) {
  if older.size < newer.size {
    for key, value in older { newer[key] = value }
    older = newer
  } else {
    for key, value in newer { _ = older.position_or_insert(key, value) }
  }
}

// Lists the changes from the routes that the trial began with to the present ones.
pub fn Trial.changes(self, network: Network, routes: Routes) -> List<Change> {
  var changes = List<Change>()
  for node, at_first in @routes {
    now = routes.get(network, node)
    if now != at_first { changes.push(change_of(node, at_first, now)) }
  }

  changes.sort_by_int(change => change.node)
  changes
}

// Puts back all that the trial touched. The routes aren't repaired, since a repair would let a node
// keep its present step when that ties with its old one.
pub fn Trial.put_back(self, edit network: Network, edit routes: Routes, edit repair: Repair) {
  for (from, to), cost in @costs {
    network.apply(if cost is some(was) { :set_edge(from, to, was) } else { :remove_edge(from, to) })
  }

  for node, was_goal in @goals {
    network.apply(if was_goal { :add_goal(node) } else { :remove_goal(node) })
  }

  repair.restore(network, edit routes, @routes)
}
