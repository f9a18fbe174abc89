// The range of a map's costs, which the repair groups its work by.
import ./limits { Cost, max_cost }

// It starts out empty.
pub data CostRange { lowest: Cost = max_cost, highest: Cost = 1 }

pub inline fn CostRange.widen(edit self, cost: Cost) {
  @lowest = min(@lowest, cost)
  @highest = max(@highest, cost)
}
