import ./latency { Summary }
import ./scenario_file
import ./worlds { two_coasts }

expect mean_gaps(80ms) == [5s, 2s, 1s, 500ms, 200ms, 100ms, 50ms, 20ms]
expect mean_gaps(0ms) == [100ms, 50ms, 20ms, 10ms, 5ms, 2ms, 1ms, 500us, 200us]

test "a lone proposal meets no faults" {
  scenario = scenario_file.parse(two_coasts + "jitter 9ms\nloss 100%\ndown coordinator from 0ms")
  (fast, leader) = alone(scenario, 0, :classic)
  expect fast.win?.latency == 60ms and leader.win?.latency == 80ms
}

test "a random schedule keeps its pace, and shares it among the clients" {
  proposals = random_schedule(2, 10ms, 1000, 1)
  expect 9s < proposals[999].at < 11s
  expect 450 < proposals.count(proposal => proposal.client == 0) < 550
}

test "contention slows the fast path, and not the leader" {
  levels = sweep(scenario_file.parse(two_coasts), :classic, 200, 1)
  for level in levels {
    expect level.slots == 200 and level.latency?.leader == Summary { mean: 80ms, p95: 80ms }
  }

  (quietest, busiest) = (levels[0], levels[levels.size - 1])
  expect quietest.latency is some(quiet) and 60ms <= quiet.fast.mean < 65ms
  expect busiest.latency is some(busy) and busy.fast.mean > 80ms
  expect busiest.recovered_slots > 10 * quietest.recovered_slots
}
