// What to simulate: where the nodes are, how the network treats them and what clients propose.
import ./pacing
import ./quorums { Quorums }
import ./slot { ClientId, Node }

const default_patience = 60s

// A run adds many times together, and the sum has to stay within a Duration's range.
pub const longest_time = 24h * 365

pub type Patience = Duration where it <= longest_time
pub type Jitter = Duration where it >= 0ms
pub type OfficeId = Int
pub type Probability = F64 where 0.0 <= it <= 1.0
pub type PerSecond = Decimal(3)
pub type Rate = PerSecond where 0.001 <= it <= 100_000

pub data Member { name: Text, office: OfficeId }
pub data Proposal { at: Duration, client: ClientId, text: Text, is_urgent: Bool = false }
pub data Outage { node: Node, from: Duration, until: Duration? }

// It holds only what the user gave, or a fixed default. What follows from the coordinator's office
// is never stored, so it can't go stale: see `waits`.
pub data Scenario {
  voters: List<Member>,
  clients: List<Member>,
  coordinator: OfficeId,
  quorums: Quorums,
  offices: List<Text>,
  delays: List<List<Duration>>,  // one way, from each office to each
  jitter: Jitter,                // the most that a message may take on top of its delay
  loss: Probability,
  outages: List<Outage>,
  given_timeout: Duration?,
  given_patience: Patience?,
  proposals: List<Proposal>,
  rates: Map<ClientId, Rate>,
}

pub data Waits {
  timeout: Duration,   // how long a client waits before it asks again, until pacing slows it
  patience: Duration,  // how long a client keeps asking about one slot
}

pub data TimeoutTooShort { shortest: Duration }

// A default goes through every pair of offices, so a run asks for these just once.
pub fn Scenario.waits(self) -> Waits {
  // By default, a client never times out on a fast round that's going well.
  timeout = @given_timeout else (@longest_round_trip() + 1ms)
  Waits { timeout, patience: @given_patience else max(default_patience, timeout * 10) }
}

// Only a timeout that was given can be too short, as the default is longer than any round trip.
pub fn Scenario.check_timeout(self) {
  claim if succeeds { @waits().timeout * 100 >= @longest_round_trip() }
  claim if succeeds { pacing.is_in_range(@waits().timeout, @waits().patience) }

  shortest = pacing.shortest_timeout(@longest_round_trip())
  if @given_timeout is some(given) and given < shortest { fail TimeoutTooShort { shortest } }
}

// A timeout that was given may be too short for the new office.
pub fn Scenario.with_coordinator_in(self, office: OfficeId) -> Scenario {
  claim if succeeds { result.waits().timeout * 100 >= result.longest_round_trip() }
  claim if succeeds {
    pacing.is_in_range(result.waits().timeout, result.waits().patience)
  }

  moved = Scenario { ..self, coordinator: office }
  moved.check_timeout()
  moved
}

pub fn Scenario.total_rate(self) -> PerSecond? {
  if @rates.is_empty() { none } else { PerSecond.units(@rates.values().sum(rate => rate.units)) }
}

pub fn Scenario.delay(self, from: Node, to: Node) -> Duration {
  @delays[@office_of(from)][@office_of(to)]
}

pub fn Scenario.longest_round_trip(self) -> Duration { @longest_round_trip_for(@clients) }

// The same, for just the clients that a random schedule draws on.
pub fn Scenario.traffic_round_trip(self) -> Duration {
  if @rates.is_empty() { return @longest_round_trip() }
  @longest_round_trip_for(@rates.keys().map(client => @clients[client]))
}

// Only the delays that messages take count. None goes between two clients, or between two voters.
fn Scenario.longest_round_trip_for(self, senders: [Member]) -> Duration {
  claim result >= 0ms

  voters = Set.of(@voters.map(voter => voter.office))
  clients = Set.of(senders.map(client => client.office))
  var longest = 0ms
  for voter in voters {
    for client in clients { longest = max(longest, @delays[voter][client]) }
  }

  for office in voters.union(clients) { longest = max(longest, @delays[@coordinator][office]) }
  (longest + @jitter) * 2
}

fn Scenario.office_of(self, node: Node) -> OfficeId {
  match node {
    :voter(id) => @voters[id].office
    :client(id) => @clients[id].office
    :coordinator => @coordinator
  }
}
