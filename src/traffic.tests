import ./scenario_file
import ./worlds { two_coasts }

test "a random schedule keeps its pace, and shares it among the clients" {
  proposals = random_schedule(scenario_file.parse(two_coasts), 10ms, 1000, 1)
  expect 9s < proposals[999].at < 11s
  expect 450 < proposals.count(proposal => proposal.client == 0) < 550
}

const four_clients = two_coasts + "client cat hub\nclient dan hub\n"

test "rates share a random schedule among the clients that have one" {
  scenario = scenario_file.parse(four_clients + "rate dan 0.002\nrate bob 0.007\nrate ann 0.001")
  proposals = random_schedule(scenario, 10ms, 10_000, 1)
  drawn = List.filled_by(4, client => proposals.count(proposal => proposal.client == client))
  expect 900 < drawn[0] < 1100 and 6850 < drawn[1] < 7150 and 1880 < drawn[3] < 2120
  expect drawn[2] == 0
}

test "the order of the rates doesn't matter" {
  one_way = scenario_file.parse(four_clients + "rate ann 1\nrate dan 2")
  other_way = scenario_file.parse(four_clients + "rate dan 2\nrate ann 1")
  expect random_schedule(one_way, 10ms, 50, 1) == random_schedule(other_way, 10ms, 50, 1)
}

test "a schedule keeps its rate, however low or high" {
  (thousandths, mean_gap_ns) =
    each((1, 1_000_000_000_000), (2500, 400_000_000), (8_000_000_000, 125))
  scenario = scenario_file.parse(two_coasts + "rate bob 1")
  proposals = at_rate(scenario, PerSecond.units(thousandths), 10_001, 1).scenario.proposals
  measured_ns = proposals[10_000].at.micros() / 10
  expect 97 * mean_gap_ns < 100 * measured_ns < 103 * mean_gap_ns
  expect proposals.all(proposal => proposal.client == 1)
}

// It's the short gaps that collide. Of independent arrivals, 9.5% come within a tenth of the mean
// gap, and 63.2% within all of it.
test "a random schedule bunches as independent arrivals do" {
  proposals = random_schedule(scenario_file.parse(two_coasts), 10ms, 10_001, 1)
  gaps = List.filled_by(10_000, at => proposals[at + 1].at - proposals[at].at)
  expect 850 < gaps.count(gap => gap < 1ms) < 1050
  expect 6170 < gaps.count(gap => gap < 10ms) < 6470
}
