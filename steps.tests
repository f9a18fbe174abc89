test "a step is the same after its lane has opened" {
  var lanes = Lanes(9), steps = Steps(9)
  steps.set(lanes, 7, 4)
  lanes.open(0, 3)
  steps.set(lanes, 4, 1)
  steps.set(lanes, 1, 8)
  expect steps.codes[7] == loose_step and steps.codes[4] < lane_count
  expect [7, 4, 1, 8].map(node => steps.get(lanes, node)) == [4, 1, 8, none]
  steps.set(lanes, 4, none)
  expect steps.get(lanes, 7) == 4 and steps.get(lanes, 4) is none
}

test "a step is the same after its lane has gone to another offset" {
  var lanes = Lanes(9), steps = Steps(9)
  for pair, offset in [1, 8, 2, 4] { lanes.open(2 * pair, i32(offset)) }
  for (node, next) in [(0, 8), (8, 0), (5, 1)] { steps.set(lanes, node, next) }
  earlier = lanes.offsets
  lanes.open(2, 3)
  steps.recode(earlier, lanes)
  expect not lanes.offsets.has(8) and lanes.reach == 4
  expect [0, 8, 5, 1].map(node => steps.get(lanes, node)) == [8, 0, 1, none]
}
