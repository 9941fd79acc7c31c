import ./messages { fast_vote }
import ./scenario_file
import ./worlds { two_coasts }

test "a coordinator that learns a decision again after a crash tells the clients" {
  scenario = scenario_file.parse(two_coasts + "down coordinator from 1s until 1001ms")
  var cluster = Cluster<Int>(scenario, :classic, random.new(1))
  cluster.propose(0, 7)
  cluster.send_to_voters(0, :propose(7), :client(0))
  while cluster.next() is not none {}

  for id in 0..4 {
    cluster.send(0, :voted(id, fast_vote(7)), :voter(id), :coordinator)
  }

  expect cluster.next() == :heard(0, 0, fast_vote(7))
  expect cluster.next() == :heard(1, 0, fast_vote(7))
}
