import random

test "a node is down just while one of its outages lasts" (seed: u32) {
  var rng = random.new(seed)
  nodes: List<Node> = [:coordinator, :voter(0), :voter(1)]
  outages = List.filled_by(rng.below(10), _ => {
    from = rng.below(20) * 1ms
    until = if rng.chance(0.9) { some(from + rng.between(1, 8) * 1ms) } else { none }
    Outage { node: nodes[rng.below(nodes.size)], from, until }
  })

  downtime = Downtime(outages)
  for node in nodes {
    for at in List.filled_by(30, ms => ms * 1ms) {
      expect downtime.is_down(node, at) == outages.any(outage => {
        outage.node == node and outage.from <= at < (outage.until else 1h)
      })
    }
  }
}
