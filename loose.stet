// Stores the edges that don't fit in a lane. It takes no room until there is one.

// One node's loose edges. Each Map gives a cost by the node at the edge's other end.
pub data Links { node: u32, outgoing: Map<u32, u32> = Map(), incoming: Map<u32, u32> = Map() }

pub type LooseEdges {
  // Each node that has a loose edge has an item here, in no particular order.
  pub readonly links: List<Links> = [],
  // For each node, one more than its index in `links`, or 0. Nodes past the end have no links.
  places: List<u32> = [],
}

pub fn LooseEdges.new() -> LooseEdges { LooseEdges {} }

pub inline fn LooseEdges.is_empty(self) -> Bool { @links.is_empty() }

pub inline fn LooseEdges.of(self, node: Int) -> read Links? { @links[try @index_of(node)] }

pub fn LooseEdges.cost(self, from: Int, to: Int) -> Int? {
  Int(try (try @of(from)).outgoing.get(u32(to)))
}

pub fn LooseEdges.set(edit self, from: Int, to: Int, cost: Int) {
  from_index = @index_or_add(from)
  to_index = @index_or_add(to)
  @links[from_index].outgoing[u32(to)] = u32(cost)
  @links[to_index].incoming[u32(from)] = u32(cost)
}

pub fn LooseEdges.remove(edit self, from: Int, to: Int) {
  from_index = @index_of(from) else return
  to_index = @index_of(to) else return
  @links[from_index].outgoing.swap_remove(u32(to))
  @links[to_index].incoming.swap_remove(u32(from))
  @drop_if_bare(from)
  @drop_if_bare(to)
}

inline fn LooseEdges.index_of(self, node: Int) -> Int? {
  place = try @places.get(node)
  if place == 0 { none } else { Int(place) - 1 }
}

fn LooseEdges.index_or_add(edit self, node: Int) -> Int {
  if @index_of(node) is some(index) { return index }
  if node >= @places.size { @places.grow_to(node + 1, 0) }
  @links.push(Links { node: u32(node) })
  @places[node] = u32(@links.size)
  @links.size - 1
}

fn LooseEdges.drop_if_bare(edit self, node: Int) {
  index = @index_of(node) else return
  if not @links[index].outgoing.is_empty() or not @links[index].incoming.is_empty() { return }
  @links.swap_remove(index)
  @places[node] = 0
  if @links.get(index) is some(moved) { @places[moved.node] = u32(index + 1) }
}

// The rest is only for claims.

// Whether the places and links agree, and each edge has the same cost at both of its ends.
pub spec fn LooseEdges.is_sound(self) -> Bool {
  @places.count(place => place != 0) == @links.size
    and (every index, links in @links { @places.get(links.node) == u32(index + 1) })
    and every links in @links {
      (every to, cost in links.outgoing {
        cost > 0 and @of(to) is some(far) and far.incoming.get(links.node) == cost
      }) and every from, cost in links.incoming { @cost(from, links.node) == Int(cost) }
    }
}
