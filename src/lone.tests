import server/scenarios { run_command }
import ./command { with_tool }
import ./scenario_file
import ./slot { Node }
import ./worlds { far_voter, sample, triangle, two_coasts }

test "a lone proposal meets no faults" {
  scenario = scenario_file.parse(two_coasts + "jitter 9ms\nloss 100%\ndown coordinator from 0ms")
  (fast, leader) = outcomes(scenario, :classic)[0]
  expect fast.win?.latency == 60ms and leader.win?.latency == 80ms
}

// The leader takes 30ms. The default timeout is 41ms, and would be 21ms without the jitter.
test "a lone proposal keeps the timeout that allows for jitter" {
  network = triangle.replace("timeout 1s", "patience 1ms")
  expect outcomes(scenario_file.parse(network + "jitter 10ms"), :classic)[0].1.win?.latency == 30ms
  expect outcomes(scenario_file.parse(network), :classic)[0].1.win is none
}

// How long after `asker` writes to the voters a client knows that `quorum` of them have voted. It
// hears that from the voters or from the coordinator, whichever is sooner.
fn time_to_learn(scenario: Scenario, asker: Node, quorum: Size, client: Node) -> Duration {
  direct = vote_arrivals(scenario, asker, client)[quorum - 1]
  relayed = vote_arrivals(scenario, asker, :coordinator)[quorum - 1]
  min(direct, relayed + scenario.delay(:coordinator, client))
}

fn vote_arrivals(scenario: Scenario, asker: Node, to: Node) -> List<Duration> {
  voters = List.filled_by(scenario.voters.size, id => Node.voter(id))
  voters.map(voter => scenario.delay(asker, voter) + scenario.delay(voter, to)).sorted()
}

test "a lone proposal takes what its delays add up to" (seed: u32, mode: RecoveryMode) {
  scenario = Scenario { ..worlds.stormy(seed), given_timeout: 1s }  // longer than any round trip
  majority = scenario.voters.size / 2 + 1
  pairs = outcomes(scenario, mode)
  for id in 0..scenario.clients.size {
    client = Node.client(id)
    (fast, leader) = pairs[id]
    expect fast.win?.latency == time_to_learn(scenario, client, scenario.quorums.fast, client)
    expect leader.win?.latency
      == scenario.delay(client, :coordinator)
        + time_to_learn(scenario, :coordinator, majority, client)
  }
}

// These were worked out from the delays. For vera, the fourth nearest voter is Tokyo, at 74 + 74,
// and the leader's third vote comes by way of Oregon, at 34 + 60 + 35.
test "each client's lone proposal has its own figures" with scenarios {
  with_tool(() => {
    expect run_command("--samples 1", input: sample).stdout.contains("""
      Latency of a lone proposal, with no jitter, loss or outage:
        Client               Fast   Leader           Quicker
        vera in virginia  148.0ms  129.0ms  leader by 19.0ms
        omar in oregon    120.0ms  129.0ms     fast by 9.0ms
        dara in dublin    122.0ms  120.0ms   leader by 2.0ms
        taro in tokyo     148.0ms  209.0ms    fast by 61.0ms
        mira in mumbai    186.0ms  188.0ms     fast by 2.0ms


      """)
  })
}

test "a lone proposal that times out gets the recovery that was asked for" with scenarios {
  (options, row) = each(
    ("", "ann in home  70.0ms  20.0ms  leader by 50.0ms"),
    ("--recovery coordinated", "ann in home  50.0ms  20.0ms  leader by 30.0ms"),
  )
  with_tool(() => {
    expect run_command("--samples 1 {options}", input: far_voter).stdout.contains(row)
  })
}

test "a lone proposal that was given up isn't compared" with scenarios {
  with_tool(() => {
    expect run_command("--samples 1", input: far_voter + "patience 30ms").stdout
      .contains("ann in home  gave up  20.0ms\n")
  })
}
