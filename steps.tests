test "a step is the same after its lane has opened" {
  var lanes = Lanes(9), steps = Steps(9)
  steps.set(lanes, 7, 4)
  while not lanes.vote(7, 4) {}
  steps.set(lanes, 4, 1)
  steps.set(lanes, 1, 8)
  expect steps.codes[7] == loose_step and steps.codes[4] < lane_count
  expect [7, 4, 1, 8].map(node => steps.get(lanes, node)) == [4, 1, 8, none]
  steps.set(lanes, 4, none)
  expect steps.get(lanes, 7) == 4 and steps.get(lanes, 4) is none
}
