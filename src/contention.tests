import random
import ./latency { Comparison, Summary }
import ./scenario_file
import ./worlds { triangle, two_coasts }

expect mean_gaps(80ms) == [5s, 2s, 1s, 500ms, 200ms, 100ms, 50ms, 20ms]
expect mean_gaps(0ms) == [5ms, 2ms, 1ms, 500us, 200us, 100us, 50us, 20us, 10us]

// The longest round trip is four hours. Round numbers are up to 2.5 times apart.
test "at any scale, the rates span one in 100 round trips to five in each" (seed: u32) {
  var rng = random.new(seed)
  round_trip = rng.below(14_400_000_001 >> rng.below(34))
  (counted, gaps) = (max(round_trip, 50), mean_gaps(round_trip * 1us).map(gap => gap.micros()))
  expect gaps.first() is some(longest) and 40 * counted < longest <= 100 * counted
  expect gaps.last() is some(shortest) and counted / 5 <= shortest and 2 * shortest < counted
  for at in 1..gaps.size { expect 4 * gaps[at] <= 2 * gaps[at - 1] <= 5 * gaps[at] }
}

test "the rates go by a round trip that includes the jitter" {
  scenario = scenario_file.parse(two_coasts + "jitter 460ms")
  levels = sweep(scenario, :classic, scenario.coordinator, 1, 1)
  expect levels.first()?.mean_gap == 100s and levels.last()?.mean_gap == 200ms
}

test "the rates don't go by a leader that's somewhere else" {
  scenario = scenario_file.parse("voter v a\nclient c a\ncoordinator a\ndelay a b 1s")
  levels = sweep(scenario, :classic, leader_office: 1, samples: 1, seed: 1)
  expect levels.map(level => level.mean_gap) == mean_gaps(0ms)
  expect levels.all(level => level.latency?.fast.mean == 0ms and level.latency?.leader.mean == 2s)
}

fn gaps_tried(text: Str) -> List<Duration> {
  scenario = scenario_file.parse(text)
  sweep(scenario, :classic, scenario.coordinator, 1, 1).map(level => level.mean_gap)
}

// The clients may share offices, and any of them may be in the schedule.
test "with rates, the table is the one for just the clients that have a rate" (seed: u32) {
  var rng = random.new(seed)
  var network = "coordinator o{rng.below(5)}\njitter {rng.below(3)}ms\n"
  for id in 0..rng.between(1, 3) { network += "voter v{id} o{rng.below(5)}\n" }
  for from in 0..5 {
    for to in from..5 {
      network += "delay o{from} o{to} {rng.below(4000 >> rng.below(12))}ms\n"
    }
  }

  var everyone = "", proposers = ""
  surely_rated = rng.below(4)
  for id in 0..4 {
    client = "client c{id} o{rng.below(5)}\n"
    everyone += client
    if rng.chance(0.5) { everyone += "propose 0ms c{id} x\n" }
    if id == surely_rated or rng.chance(0.3) {
      everyone += "rate c{id} {rng.between(1, 100)}\n"
      proposers += client
    }
  }

  expect gaps_tried(network + everyone) == gaps_tried(network + proposers)
  expect gaps_tried(network + proposers)
    == mean_gaps(scenario_file.parse(network + proposers).longest_round_trip())
}

test "contention slows the fast path, and not the leader" {
  scenario = scenario_file.parse(two_coasts)
  levels = sweep(scenario, :classic, scenario.coordinator, 200, 1)
  for level in levels {
    expect level.slots == 200 and level.latency?.leader == Summary { mean: 80ms, p95: 80ms }
  }

  (quietest, busiest) = (levels[0], levels[levels.size - 1])
  expect quietest.latency is some(quiet) and 60ms <= quiet.fast.mean < 65ms
  expect busiest.latency is some(busy) and busy.fast.mean > 80ms
  expect busiest.recovered_slots > 10 * quietest.recovered_slots
}

fn comparisons(text: Str) -> List<Comparison> {
  scenario = scenario_file.parse(text)
  levels = sweep(scenario, :classic, scenario.coordinator, 1000, 1)
  expect not levels.is_empty()
  levels.map(level => level.latency else panic("some proposals win both ways"))
}

// A hop takes 10ms to 20ms. So 95% of pairs of hops take under 36.8ms, and of triples 53.3ms.
test "at every rate, each hop has the scenario's jitter" {
  for both in comparisons(triangle + "jitter 10ms") {
    expect 29500us < both.fast.mean < 30500us and 36ms < both.fast.p95 < 37600us
    expect 44500us < both.leader.mean < 45500us and 52500us < both.leader.p95 < 54100us
  }
}

// A client only tries once here. A vote reaches it in one hop or two, 1 - 0.2 * 0.36 of the time.
// So 74.2% win the fast way, 59.4% win through the leader, and 44.1% do both.
test "at every rate, both ways have the scenario's loss" {
  for both in comparisons(triangle + "loss 20%\npatience 1s") { expect 510 < both.left_out < 610 }
}

test "each rate shows what its schedule would give as the scenario's own" (
  seed: u32,
  mode: RecoveryMode,
) {
  scenario = worlds.stormy(seed)
  rng = worlds.rng_for_random_schedule(seed)
  for level in sweep(scenario, mode, scenario.coordinator, 4, seed) {
    proposals = traffic.with_mean_gap(scenario, level.mean_gap, 4, seed).scenario.proposals
    own = Scenario { ..scenario, proposals, outages: [] }
    fast = fast_run.run(own, mode, rng)
    expect level.latency == latency.compare(fast.outcomes, leader_run.run(own, rng).outcomes)
    expect level.slots == fast.slots.size
    expect level.split_slots == fast.slots.count(record => worlds.has_split(record.state))
    expect level.recovered_slots == fast.slots.count(record => record.state.coordinator.round > 0)
  }
}
