// Stores the edges that don't fit in a lane. It takes no room until there is one.
import ./limits { max_cost, max_nodes }

// One node's loose edges. Each Map gives a cost by the node at the edge's other end.
pub data Links {
  node: u32,
  outgoing: Map<u32, u32> = Map(),
  incoming: Map<u32, u32> = Map(),
  // The most edges that a removal has left here since the Maps last shrank, which is a measure of
  // the room that they hold.
  most_edges: Int = 0,
}

// A Map keeps its room when entries are removed, so this gives it back once most of it is unused.
// The removals that came first pay for that.
inline fn Links.shrink_if_sparse(edit self) {
  edge_count = @outgoing.size + @incoming.size
  @most_edges = max(@most_edges, edge_count)
  if edge_count > @most_edges / 4 { return }
  @outgoing.shrink_to_fit()
  @incoming.shrink_to_fit()
  @most_edges = edge_count
}

pub type LooseEdges {
  // Each node that has a loose edge has an item here, in no particular order.
  pub readonly links: List<Links> = [],
  // For each node, one more than its index in `links`, or 0. Nodes past the end have no links.
  places: List<u32> = [],
}
  // The places and the links agree.
  claim @places.size <= max_nodes
  claim every index, links in @links {
    links.node < @places.size and @places[links.node] == index + 1
  }
  claim every node, place in @places {
    place == 0 or (place <= @links.size and @links[place - 1].node == node)
  }
  // Each edge has the same cost at both of its ends.
  claim every from: u32 {
    every to: u32 { @edge(from, to) == @edge_into(to, from) }
  }

pub fn LooseEdges.new() -> LooseEdges {
  claim every from: Int {
    every to: Int { result.edge(from, to) is none }
  }

  LooseEdges {}
}

pub inline fn LooseEdges.is_empty(self) -> Bool { @links.is_empty() }

pub inline fn LooseEdges.of(self, node: Int) -> read Links? { @links[try @index_of(node)] }

pub fn LooseEdges.cost(self, from: Int, to: Int) -> Int? {
  proved require 0 <= to < max_nodes
  claim result == @edge(from, to)

  Int(try (try @of(from)).outgoing.get(u32(to)))
}

pub fn LooseEdges.set(edit self, from: Int, to: Int, cost: Int) {
  proved require 0 <= from < max_nodes and 0 <= to < max_nodes and 0 < cost <= max_cost
  claim @has_only_changed(old self, from, to) and @edge(from, to) == cost

  from_index = @index_or_add(from)
  to_index = @index_or_add(to)
  @links[from_index].outgoing[u32(to)] = u32(cost)
  @links[to_index].incoming[u32(from)] = u32(cost)
}

pub fn LooseEdges.remove(edit self, from: Int, to: Int) {
  proved require 0 <= from < max_nodes and 0 <= to < max_nodes
  claim @has_only_changed(old self, from, to) and @edge(from, to) is none

  from_index = @index_of(from) else return
  to_index = @index_of(to) else return
  @links[from_index].outgoing.swap_remove(u32(to))
  @links[to_index].incoming.swap_remove(u32(from))
  @give_back_room(from)
  @give_back_room(to)
}

inline fn LooseEdges.index_of(self, node: Int) -> Int? {
  place = try @places.get(node)
  if place == 0 { none } else { Int(place) - 1 }
}

fn LooseEdges.index_or_add(edit self, node: Int) -> Int {
  proved require 0 <= node < max_nodes
  claim @index_of(node) == result
  claim every other: Int {
    if (old self).index_of(other) is some(index) { @index_of(other) == index }
  }

  claim @has_edges_of(old self)

  if @index_of(node) is some(index) { return index }
  if node >= @places.size { @places.grow_to(node + 1, 0) }
  proof pigeonhole_in_range(@links, links => links.node, 0, @places.size)
  @links.push(Links { node: u32(node) })
  @places[node] = u32(@links.size)
  @links.size - 1
}

fn LooseEdges.give_back_room(edit self, node: Int) {
  claim @has_edges_of(old self)

  index = @index_of(node) else return
  if not @links[index].outgoing.is_empty() or not @links[index].incoming.is_empty() {
    return @links[index].shrink_if_sparse()
  }

  @links.swap_remove(index)
  @places[node] = 0
  if @links.get(index) is some(moved) { @places[moved.node] = u32(index + 1) }
}

// The rest is only for claims.

pub spec fn LooseEdges.edge(self, from: Int, to: Int) -> Int? {
  if not 0 <= from < @places.size or not 0 < @places[from] <= @links.size { return none }
  Int(try @links[@places[from] - 1].outgoing.get(try u32.of(to)))
}

// The same edge, as it's stored at its other end.
spec fn LooseEdges.edge_into(self, to: Int, from: Int) -> Int? {
  if not 0 <= to < @places.size or not 0 < @places[to] <= @links.size { return none }
  Int(try @links[@places[to] - 1].incoming.get(try u32.of(from)))
}

// Where an edge comes among the loose edges out of a node.
pub spec fn LooseEdges.position_out(self, from: Int, to: Int) -> Int? {
  if not 0 <= from < @places.size or @places[from] == 0 { return none }
  @links[@places[from] - 1].outgoing.position(try u32.of(to))
}

pub spec fn LooseEdges.position_in(self, to: Int, from: Int) -> Int? {
  if not 0 <= to < @places.size or @places[to] == 0 { return none }
  @links[@places[to] - 1].incoming.position(try u32.of(from))
}

spec fn LooseEdges.has_edges_of(self, other: LooseEdges) -> Bool {
  every a: Int {
    every b: Int { @edge(a, b) == other.edge(a, b) }
  }
}

pub spec fn LooseEdges.has_only_changed(self, earlier: LooseEdges, from: Int, to: Int) -> Bool {
  every a: Int {
    every b: Int { (a == from and b == to) or @edge(a, b) == earlier.edge(a, b) }
  }
}
