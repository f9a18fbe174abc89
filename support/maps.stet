// The maps that tests, scripts and benchmarks lay. The two models in tests/ use none of this, so
// that they stay independent.
import reroute { Edit }

// Returns the batch that lays a road, on which each node leads to the one before it, and 0 is the
// goal.
pub fn road(node_count: Int, cost: Int) -> List<Edit> {
  var batch: List<Edit> = [:add_goal(0)]
  for node in 1..node_count { batch.push(:set_edge(node, node - 1, cost)) }
  batch
}

// An eight-way grid, whose cells are numbered row by row.
pub data Grid {
  width: Int,
  height: Int,
  // Whether each side joins the opposite one.
  wraps: Bool = false,
  straight: Int = 10,
  diagonal: Int = 14,
}

pub data Neighbor { cell: Int, length: Int, is_wrapped: Bool }

// A cell's terrain multiplies the cost of stepping into it, unless it's this.
pub const wall = 0

// Visits a cell's neighbors in reading order. The order in which edges are laid affects how a map
// is stored, so some tests depend on this one.
pub inline fn Grid.visit_neighbors(self, cell: Int, visit: fn(Neighbor)) {
  (x, y) = (cell % @width, cell / @width)
  for other_y in y - 1..=y + 1 {
    for other_x in x - 1..=x + 1 {
      is_wrapped = not (0 <= other_x < @width and 0 <= other_y < @height)
      if (other_x == x and other_y == y) or (is_wrapped and not @wraps) { continue }
      other = if is_wrapped {
        other_y.floor_mod(@height) * @width + other_x.floor_mod(@width)
      } else {
        other_y * @width + other_x
      }

      length = if other_x == x or other_y == y { @straight } else { @diagonal }
      visit(Neighbor { cell: other, length, is_wrapped })
    }
  }
}

// Adds the edits that make the edges into a cell agree with its terrain.
pub inline fn Grid.lay_terrain(self, edit batch: List<Edit>, cell: Int, terrain: Int) {
  @visit_neighbors(cell, from => {
    batch.push(
      if terrain == wall {
        :remove_edge(from.cell, cell)
      } else {
        :set_edge(from.cell, cell, from.length * terrain)
      }
    )
  })
}

// Returns the batch that lays the edges out of each cell in turn, and then makes 0 the goal.
pub fn Grid.floor(self) -> List<Edit> {
  var batch = List<Edit>()
  for cell in 0..@width * @height {
    @visit_neighbors(cell, to => batch.push(:set_edge(cell, to.cell, to.length)))
  }

  batch.push(:add_goal(0))
  batch
}

// Returns five batches that move the only goal around a map of a million nodes, from 0 back to 0.
pub fn goal_moves() -> List<List<Edit>> {
  goals = [0, 333_333, 777_123, 120_900, 555_555, 0]
  List.filled_by(5, i => [Edit.remove_goal(goals[i]), Edit.add_goal(goals[i + 1])])
}
