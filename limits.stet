// The limits on any map.

// Together, these keep the cost of the longest possible route inside an Int.
pub const max_cost = (1 << 32) - 1
pub const max_nodes = 1 << 31

pub type Cost = Int where 1 <= it <= max_cost
