test "tasks come out once each, in order of their buckets" (gaps: List<u16>, width: u8) {
  lowest_cost = Int(width) + 1
  var agenda = Agenda(), bucket = Bucket {}, times = List<Int>(), taken = 0, reached = 0
  highest_cost = each(lowest_cost, 5 * lowest_cost, 1 << 16)
  agenda.start(CostRange { lowest: lowest_cost, highest: highest_cost }, proof_only(Distances(0)))
  loop {
    // Tasks are added as the sweep goes, and each is numbered by its place in `times`.
    for gap in gaps[times.size..].first_items(3) {
      (node, distance) = (u32(times.size), reached + gap)
      times.push(distance)
      match gap % 3 {
        0 => agenda.add_doubt(distance, node)
        1 => agenda.add_probe(distance, Probe { node, step: 0, cost: 1 })
        else => agenda.add_spread(distance, node)
      }
    }

    if not agenda.take_next(edit bucket) { break }
    expect agenda.reached() >= reached
    reached = agenda.reached()
    for node in bucket.doubts + bucket.probes.map(p => p.node) + bucket.spreads.map(s => s.node) {
      expect reached <= times[node] < reached + lowest_cost
      times[node] = -1
      taken += 1
    }

    bucket = Bucket {}
  }

  expect taken == gaps.size
}
