// Says whether a node is down, without going through every outage for each message.
import ./scenario { Outage }
import ./slot { Node }

pub type Downtime { by_node: Map<Node, Edges> }

// Each list is in order of time.
type Edges { starts: List<Duration>, ends: List<Duration> }

pub fn Downtime.new(outages: [Outage]) -> Downtime {
  require outages.all(outage => not (outage.until is some(end) and end < outage.from))

  var by_node = Map<Node, Edges>()
  for node, own in outages.group_by(outage => outage.node) {
    by_node[node] = Edges {
      starts: own.map(outage => outage.from).sorted(),
      ends: own.filter_map(outage => outage.until).sorted(),
    }
  }

  Downtime { by_node }
}

// Outages may overlap, so a node is down while more of them have started than have ended.
pub fn Downtime.is_down(self, node: Node, at: Duration) -> Bool {
  edges = @by_node.get(node) else return false
  edges.starts.partition_point(start => start <= at) > edges.ends.partition_point(end => end <= at)
}
