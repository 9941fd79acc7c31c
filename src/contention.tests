import random
import server/scenarios { run_command }
import ./command { rising_columns, rising_rates, with_tool }
import ./latency { Comparison, Summary }
import ./scenario_file
import ./worlds { collision, far_voter, sample, three_cities, triangle, two_coasts }

// Which rates are tried.

expect mean_gaps(80ms) == [5s, 2s, 1s, 500ms, 200ms, 100ms, 50ms, 20ms]
expect mean_gaps(0ms) == [5ms, 2ms, 1ms, 500us, 200us, 100us, 50us, 20us, 10us]

// The longest round trip is four hours. Round numbers are up to 2.5 times apart.
test "at any scale, the rates span one in 100 round trips to five in each" (seed: u32) {
  var rng = random.new(seed)
  round_trip = rng.below(14_400_000_001 >> rng.below(34))
  (counted, gaps) = (max(round_trip, 50), mean_gaps(round_trip * 1us).map(gap => gap.micros()))
  expect gaps.first() is some(longest) and 40 * counted < longest <= 100 * counted
  expect gaps.last() is some(shortest) and counted / 5 <= shortest and 2 * shortest < counted
  for at in 1..gaps.size { expect 4 * gaps[at] <= 2 * gaps[at - 1] <= 5 * gaps[at] }
}

// In the second, the client that proposes is no time at all from the voters.
test "in one office, the rising rates reach heavy contention" with scenarios {
  (lines, rates) = each(
    ("client c1 o0\ndelay o0 o0 0.050ms", "100 200 500 1000 2000 5000 10000 20000 50000"),
    ("client c1 o1\ndelay o0 o1 30ms", "200 500 1000 2000 5000 10000 20000 50000 100000"),
  )
  office = "voter v0 o0\nvoter v1 o0\nvoter v2 o0\nclient c0 o0\ncoordinator o0\nrate c0 1\n"
  with_tool(() => {
    input = "{office}{lines}\npropose 0ms c0 p1"
    output = run_command("--brief --samples 1", input: input).stdout
    expect rising_columns(output, 0, 1).join(" ") == rates
  })
}

test "the rates go by a round trip that includes the jitter" {
  scenario = scenario_file.parse(two_coasts + "jitter 460ms")
  levels = sweep(scenario, :classic, scenario.coordinator, 1, 1)
  expect levels.first()?.mean_gap == 100s and levels.last()?.mean_gap == 200ms
}

test "the rates don't go by a leader that's somewhere else" {
  scenario = scenario_file.parse("voter v a\nclient c a\ncoordinator a\ndelay a b 1s")
  levels = sweep(scenario, :classic, leader_office: 1, samples: 1, seed: 1)
  expect levels.map(level => level.mean_gap) == mean_gaps(0ms)
  expect levels.all(level => level.latency?.fast.mean == 0ms and level.latency?.leader.mean == 2s)
}

fn gaps_tried(text: Str) -> List<Duration> {
  scenario = scenario_file.parse(text)
  sweep(scenario, :classic, scenario.coordinator, 1, 1).map(level => level.mean_gap)
}

// The clients may share offices, and any of them may be in the schedule.
test "with rates, the table is the one for just the clients that have a rate" (seed: u32) {
  var rng = random.new(seed)
  var network = "coordinator o{rng.below(5)}\njitter {rng.below(3)}ms\n"
  for id in 0..rng.between(1, 3) { network += "voter v{id} o{rng.below(5)}\n" }
  for from in 0..5 {
    for to in from..5 {
      network += "delay o{from} o{to} {rng.below(4000 >> rng.below(12))}ms\n"
    }
  }

  var everyone = "", proposers = ""
  surely_rated = rng.below(4)
  for id in 0..4 {
    client = "client c{id} o{rng.below(5)}\n"
    everyone += client
    if rng.chance(0.5) { everyone += "propose 0ms c{id} x\n" }
    if id == surely_rated or rng.chance(0.3) {
      everyone += "rate c{id} {rng.between(1, 100)}\n"
      proposers += client
    }
  }

  expect gaps_tried(network + everyone) == gaps_tried(network + proposers)
  expect gaps_tried(network + proposers)
    == mean_gaps(scenario_file.parse(network + proposers).longest_round_trip())
}

// The voters are 1ms apart, and 100ms from o3.
const close_voters = """
  voter v0 o0
  voter v1 o1
  voter v2 o2
  client c0 o0
  coordinator o0
  delay o0 o1 1ms
  delay o0 o2 1ms
  delay o1 o2 1ms
  delay o0 o3 100ms
  delay o1 o3 100ms
  delay o2 o3 100ms
  rate c0 5

  """

test "a distant client with no rate doesn't shorten the rising rates" with scenarios {
  options = each("--plan", "--brief")
  lines = each("down v2 from 0.1ms until 0.2ms", "client c1 o1\nrate c1 5")
  with_tool(() => {
    input = "{close_voters}client idle o3\n{lines}"
    output = run_command("{options} --samples 50", input: input).stdout
    expect rising_columns(output, 0, 1).join(" ") == "5 10 20 50 100 200 500 1000 2000"
  })
}

// Only bob proposes, so nothing collides. Even so, ann has her lone proposal.
test "the rising rates keep their rows, and draw only on the clients with a rate" with scenarios {
  input = three_cities + "coordinator delhi\nrate bob 0.001"
  var expected = """
    With 3 voters, a fast quorum is 3 and a classic quorum is 2.
    The coordinator is in delhi, and uses classic recovery.
    Clients time out after 141.0ms.

    Latency of a lone proposal, with no jitter, loss or outage:
      Client            Fast   Leader  Quicker
      ann in paris   100.0ms  100.0ms  neither
      bob in boston  140.0ms  140.0ms  neither

    Latency as contention grows, with 30 proposals at random times in each row:
      Per second  Slots split  Slots recovered  Fast mean      p95  Leader mean      p95  Quicker

    """
  for rate in ["0.1", "0.2", "0.5", "1", "2", "5", "10", "20"] {
    expected += "  {rate.pad_end(19)}0.0%             0.0%    140.0ms  140.0ms      140.0ms  140.0ms  neither\n"
  }

  with_tool(() => {
    expect run_command("--brief --samples 30", input: input).stdout == expected
  })
}

// What each row plays.

// One client never collides with itself, so every proposal at every rate fares like a lone one.
test "the rising rates get the recovery that was asked for" with scenarios {
  (options, figures) = each(
    ("", "100.0%     70.0ms  70.0ms       20.0ms  20.0ms  leader by 50.0ms"),
    ("--recovery coordinated", "100.0%     50.0ms  50.0ms       20.0ms  20.0ms  leader by 30.0ms"),
  )
  var table = """
    Latency as contention grows, with 20 proposals at random times in each row:
      Per second  Slots split  Slots recovered  Fast mean     p95  Leader mean     p95           Quicker

    """
  for rate in ["0.05", "0.1", "0.2", "0.5", "1", "2", "5", "10", "20"] {
    table += "  {rate.pad_end(19)}0.0%           {figures}\n"
  }

  with_tool(() => {
    expect rising_rates("--samples 20 {options}", far_voter) == table
  })
}

test "the rising rates follow the seed and the number of samples" with scenarios {
  with_tool(() => {
    expect rising_rates("--samples 20 --seed 7", two_coasts)
      != rising_rates("--samples 20 --seed 8", two_coasts)

    // A single proposal has nothing to collide with, at any of the eight rates.
    expect rising_rates("--samples 1", two_coasts).count("0.0%     60.0ms  60.0ms") == 8
  })
}

test "the rising rates have the scenario's jitter and loss, but not its schedule" with scenarios {
  with_tool(() => {
    calm = rising_rates("--samples 20", two_coasts)
    expect rising_rates("--samples 20", two_coasts + "jitter 5ms") != calm
    expect rising_rates("--samples 20", two_coasts + "loss 20%") != calm
    expect rising_rates("--samples 20", two_coasts + collision + "down coordinator from 0ms")
      == calm
  })
}

fn comparisons(text: Str) -> List<Comparison> {
  scenario = scenario_file.parse(text)
  levels = sweep(scenario, :classic, scenario.coordinator, 1000, 1)
  expect not levels.is_empty()
  levels.map(level => level.latency else panic("some proposals win both ways"))
}

// A hop takes 10ms to 20ms. So 95% of pairs of hops take under 36.8ms, and of triples 53.3ms.
test "at every rate, each hop has the scenario's jitter" {
  for both in comparisons(triangle + "jitter 10ms") {
    expect 29500us < both.fast.mean < 30500us and 36ms < both.fast.p95 < 37600us
    expect 44500us < both.leader.mean < 45500us and 52500us < both.leader.p95 < 54100us
  }
}

// A client only tries once here. A vote reaches it in one hop or two, 1 - 0.2 * 0.36 of the time.
// So 74.2% win the fast way, 59.4% win through the leader, and 44.1% do both.
test "at every rate, both ways have the scenario's loss" {
  for both in comparisons(triangle + "loss 20%\npatience 1s") { expect 510 < both.left_out < 610 }
}

test "each rate shows what its schedule would give as the scenario's own" (
  seed: u32,
  mode: RecoveryMode,
) {
  scenario = worlds.stormy(seed)
  rng = worlds.rng_for_random_schedule(seed)
  for level in sweep(scenario, mode, scenario.coordinator, 4, seed) {
    proposals = traffic.with_mean_gap(scenario, level.mean_gap, 4, seed).scenario.proposals
    own = Scenario { ..scenario, proposals, outages: [] }
    fast = fast_run.run(own, mode, rng)
    expect level.latency == latency.compare(fast.outcomes, leader_run.run(own, rng).outcomes)
    expect level.slots == fast.slots.size
    expect level.split_slots == fast.slots.count(record => worlds.has_split(record.state))
    expect level.recovered_slots == fast.slots.count(record => record.state.coordinator.round > 0)
  }
}

// What each row shows.

test "contention slows the fast path, and not the leader" {
  scenario = scenario_file.parse(two_coasts)
  levels = sweep(scenario, :classic, scenario.coordinator, 200, 1)
  for level in levels {
    expect level.slots == 200 and level.latency?.leader == Summary { mean: 80ms, p95: 80ms }
  }

  (quietest, busiest) = (levels[0], levels[levels.size - 1])
  expect quietest.latency is some(quiet) and 60ms <= quiet.fast.mean < 65ms
  expect busiest.latency is some(busy) and busy.fast.mean > 80ms
  expect busiest.recovered_slots > 10 * quietest.recovered_slots
}

test "slots that only timed out aren't split" with scenarios {
  with_tool(() => {
    output = run_command("--samples 200", input: sample + "timeout 100ms").stdout
    expect rising_columns(output, 0, 3)[0] == "0.05 0.0% 56.5%"
  })
}

test "where no client times out, the slots that split are those that were recovered"
    with scenarios {
  set_time_limit(120s)
  with_tool(() => {
    expect rising_rates("--samples 200", sample + "timeout 1s") == """
      Latency as contention grows, with 200 proposals at random times in each row:
        Per second  Slots split  Slots recovered  Fast mean       p95  Leader mean      p95            Quicker
        0.05               0.0%             0.0%    144.3ms   190.9ms      156.3ms  214.9ms     fast by 12.0ms
        0.1                0.0%             0.0%    144.3ms   190.9ms      156.3ms  214.9ms     fast by 12.0ms
        0.2                0.0%             0.0%    145.4ms   191.0ms      156.3ms  214.9ms     fast by 10.9ms
        0.5                1.0%             1.0%    151.1ms   191.6ms      156.2ms  214.8ms      fast by 5.1ms
        1                  3.0%             3.0%    164.8ms   314.3ms      156.4ms  215.9ms    leader by 8.4ms
        2                  6.5%             6.5%    189.0ms   458.8ms      156.4ms  215.9ms   leader by 32.6ms
        5                 22.5%            22.5%    306.3ms   901.9ms      156.6ms  215.8ms  leader by 149.7ms
        10                44.5%            44.5%    503.1ms  1798.7ms      156.5ms  215.1ms  leader by 346.6ms
        20                77.0%            77.0%    815.6ms  2775.5ms      156.8ms  215.8ms  leader by 658.8ms

      """
  })
}

test "a row with no latencies still has both shares" with scenarios {
  input = "voter v0 o0\nvoter v1 o0\nvoter v2 o0\nclient c0 o0\ncoordinator o0\ndelay o0 o0 0.2ms\nloss 100%"
  with_tool(() => {
    table = rising_rates("--samples 2", input)
    expect table.contains("""
      Per second  Slots split  Slots recovered  Fast mean  p95  Leader mean  p95  Quicker
        50                 0.0%             0.0%
        100                0.0%             0.0%
      """)
    expect table.count("leave out 2 that didn't win both ways") == 8
  })
}
