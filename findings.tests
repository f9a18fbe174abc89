import ./rows

test "just the chosen neighbors are visited, in order" (generated: List<u8>) {
  masks = each(generated.first_items(group_size), List.filled(group_size, u8(255))[..])
  var findings = Findings(), expected = List<i32>(), visited = List<i32>()
  for task, mask in masks {
    nodes = rows.row_of(k => i32(task * 100 + k))
    findings.add(task, nodes, rows.row_of(k => -nodes[k]), mask)
    for k, node in nodes {
      if (mask >> k) & 1 == 1 { expected.extend([node, -node]) }
    }
  }

  for index in 0..findings.count {
    (node, distance) = findings.get(index)
    visited.extend([node, distance])
  }

  expect visited == expected
}
