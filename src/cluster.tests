import ./fast_run
import ./leader_run
import ./learner { Learner }
import ./messages { fast_vote }
import ./scenario { Outage }
import ./scenario_file
import ./worlds { two_coasts }

test "a coordinator that learns a decision again after a crash tells the clients" {
  scenario = scenario_file.parse(two_coasts + "down coordinator from 1s until 1001ms")
  var cluster = Cluster<Int>(scenario, :classic, random.new(1))
  cluster.propose(0, 7)
  cluster.send_to_voters(0, :propose(7), :client(0))
  while cluster.next() is not none {}

  for id in 0..4 {
    cluster.send(0, :voted(id, fast_vote(7)), :voter(id), :coordinator)
  }

  expect cluster.next() == :heard(0, 0, fast_vote(7))
  expect cluster.next() == :heard(1, 0, fast_vote(7))
}

test "a repeated vote or decision only goes to the client that asked" {
  scenario = scenario_file.parse(two_coasts)
  var cluster = Cluster<Int>(scenario, :classic, random.new(1))
  cluster.propose(0, 7)
  cluster.send_to_voters(0, :propose(7), :client(0))
  while cluster.next() is not none {}

  cluster.send(0, :propose(7), :client(0), each(Node.voter(0), Node.coordinator))
  expect cluster.next() == :heard(0, 0, fast_vote(7))
  expect cluster.next() is none
}

test "a crash leaves the coordinator nothing of any slot but its round" (
  seed: u32,
  mode: RecoveryMode,
) {
  var scenario = worlds.hopeless(seed)
  scenario.outages.push(Outage { node: :coordinator, from: 24h, until: none })
  rng = random.new(seed)
  for record in fast_run.run(scenario, mode, rng).slots + leader_run.run(scenario, rng).slots {
    node = record.state.coordinator
    expect node.phase == :watching and node.learner == Learner(scenario.quorums)
  }
}
