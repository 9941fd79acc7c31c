import ./latency { Summary }
import ./scenario_file
import ./slot { Node }
import ./worlds { two_coasts }

expect mean_gaps(80ms) == [5s, 2s, 1s, 500ms, 200ms, 100ms, 50ms, 20ms]
expect mean_gaps(0ms) == [100ms, 50ms, 20ms, 10ms, 5ms, 2ms, 1ms, 500us, 200us]

test "a lone proposal meets no faults" {
  scenario = scenario_file.parse(two_coasts + "jitter 9ms\nloss 100%\ndown coordinator from 0ms")
  (fast, leader) = alone(scenario, 0, :classic)
  expect fast.win?.latency == 60ms and leader.win?.latency == 80ms
}

// How long after `asker` writes to the voters a client knows that `quorum` of them have voted. It
// hears that from the voters or from the coordinator, whichever is sooner.
fn time_to_learn(scenario: Scenario, asker: Node, quorum: Size, client: Node) -> Duration {
  direct = vote_arrivals(scenario, asker, client)[quorum - 1]
  relayed = vote_arrivals(scenario, asker, :coordinator)[quorum - 1]
  min(direct, relayed + scenario.delay(:coordinator, client))
}

fn vote_arrivals(scenario: Scenario, asker: Node, to: Node) -> List<Duration> {
  voters = List.filled_by(scenario.voters.size, id => Node.voter(id))
  voters.map(voter => scenario.delay(asker, voter) + scenario.delay(voter, to)).sorted()
}

test "a lone proposal takes what its delays add up to" (seed: u32, mode: RecoveryMode) {
  scenario = Scenario { ..worlds.stormy(seed), timeout: 1s }  // longer than any round trip
  majority = scenario.voters.size / 2 + 1
  for id in 0..scenario.clients.size {
    client = Node.client(id)
    (fast, leader) = alone(scenario, id, mode)
    expect fast.win?.latency == time_to_learn(scenario, client, scenario.quorums.fast, client)
    expect leader.win?.latency
      == scenario.delay(client, :coordinator)
        + time_to_learn(scenario, :coordinator, majority, client)
  }
}

test "a random schedule keeps its pace, and shares it among the clients" {
  proposals = random_schedule(2, 10ms, 1000, 1)
  expect 9s < proposals[999].at < 11s
  expect 450 < proposals.count(proposal => proposal.client == 0) < 550
}

test "contention slows the fast path, and not the leader" {
  levels = sweep(scenario_file.parse(two_coasts), :classic, 200, 1)
  for level in levels {
    expect level.slots == 200 and level.latency?.leader == Summary { mean: 80ms, p95: 80ms }
  }

  (quietest, busiest) = (levels[0], levels[levels.size - 1])
  expect quietest.latency is some(quiet) and 60ms <= quiet.fast.mean < 65ms
  expect busiest.latency is some(busy) and busy.fast.mean > 80ms
  expect busiest.recovered_slots > 10 * quietest.recovered_slots
}
