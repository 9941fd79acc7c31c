import server/scenarios { run_command }
import ./command { rising_columns, with_tool }
import ./latency { Comparison, Summary }
import ./worlds {
  collision, sample, sample_with_rates, three_cities, three_offices, two_coasts, won_after,
}

// The tables, and what their figures leave out.

test "each proposal is compared with a leader's handling of it" with scenarios {
  with_tool(() => {
    output = run_command("--brief", input: two_coasts + collision).stdout
    expect not output.contains("Slot 0")
    expect output.contains("""
      Latency of the schedule, until each client knows that it has won:
        Proposal     Sent at  Slots lost     Fast  Leader
        #1 from ann    0.0ms           0  190.0ms  80.0ms
        #2 from bob    0.0ms           1  220.0ms  80.0ms
        Mean: fast 205.0ms, leader 80.0ms. Quicker: leader by 125.0ms.
      """)
  })
}

test "a proposal that was given up has no latency" with scenarios {
  input = two_coasts + "down coordinator from 0ms\npropose 0ms ann tea"
  with_tool(() => {
    expect run_command("", input: input).stdout
      .contains("60.0ms  gave up\n  No proposal won both ways")
  })
}

// The leader misses the second proposal until it's sent again, and never gets the third.
test "the schedule's means say when they leave a proposal out" with scenarios {
  input = two_coasts + """
    timeout 100ms
    down coordinator from 1s until 1050ms
    down coordinator from 2s
    propose 0s bob tea
    propose 1s ann milk
    propose 2s ann coffee
    """
  with_tool(() => {
    expect run_command("--samples 1", input: input).stdout.contains("""
      Latency of the schedule, until each client knows that it has won:
        Proposal      Sent at  Slots lost    Fast   Leader
        #1 from bob     0.0ms           0  60.0ms   80.0ms
        #2 from ann  1000.0ms           0  60.0ms  180.0ms
        #3 from ann  2000.0ms           0  60.0ms  gave up
        Mean of those that won both ways: fast 60.0ms, leader 130.0ms. Fewer given up: fast.
      """)
  })
}

test "the table of contention says what its figures leave out" {
  fast = Summary { mean: 60ms, p95: 190ms }
  leader = Summary { mean: 80ms, p95: 90ms }
  levels = [
    Level {
      mean_gap: 20s,
      slots: 8,
      split_slots: 2,
      recovered_slots: 1,
      latency: Comparison { fast, leader, left_out: 2, verdict: :quicker(:fast, 20ms) },
    },
    Level { mean_gap: 50ms, slots: 8, split_slots: 3, recovered_slots: 0, latency: none },
  ]
  expect rising_contention(levels, 8) == """
    Latency as contention grows, with 8 proposals at random times in each row:
      Per second  Slots split  Slots recovered  Fast mean      p95  Leader mean     p95         Quicker
      0.05              25.0%            12.5%     60.0ms  190.0ms       80.0ms  90.0ms  fast by 20.0ms
      20                37.5%             0.0%
      At 0.05 per second, the figures leave out 2 that didn't win both ways.
      At 20 per second, the figures leave out 8 that didn't win both ways.

    """
}

test "a rate gets a note as soon as it leaves out one proposal" {
  left_out = each(0, 1)
  times = Summary { mean: 60ms, p95: 60ms }
  both = Comparison { fast: times, leader: times, left_out, verdict: :neither }
  level = Level { mean_gap: 1s, slots: 8, split_slots: 0, recovered_slots: 0, latency: both }
  expect rising_contention([level], 8).count("leave out") == left_out
}

// The verdicts, in a report and in a plan.

fn quicker(fast: Duration, leader: Duration) -> Text {
  both = latency.compare([won_after(fast)], [won_after(leader)]) else panic("it won both ways")
  cell(both.verdict)
}

expect quicker(60ms, 60ms) == "neither"
expect quicker(60ms, 60001us) == "neither"
expect quicker(60049us, 60050us) == "fast by 0.1ms"

fn tenths_in(word: Str) -> Int {
  word.trim_suffix("ms").replace(".", "").to_int() else panic("the word is a time")
}

test "a verdict is the difference of the times as they're printed" (a: u16, b: u16) {
  (fast, leader) = (Int(a) * 1us, Int(b) * 1us)
  saving = tenths_in(time(leader)) - tenths_in(time(fast))
  verdict = quicker(fast, leader)
  match verdict.words().list() {
    ["fast", "by", gap] => expect saving > 0 and tenths_in(gap) == saving
    ["leader", "by", gap] => expect saving < 0 and tenths_in(gap) == -saving
    else => expect saving == 0 and verdict == "neither"
  }
}

// From the delays, these take 120, 122, 148 and 186ms the fast way. Through the best leader, in
// Virginia, they take 129, 129, 158 and 188ms.
test "a fast setup can be quicker than every leader" with scenarios {
  input = sample.replace("propose", "#").replace("jitter", "#")
    + "propose 0s omar a\npropose 1s dara b\npropose 2s taro c\npropose 3s mira d"
  with_tool(() => {
    expect run_command("--plan", input: input).stdout.ends_with("  Quicker: fast by 7.0ms.\n")
  })
}

// Each pair is one proposal's latency in microseconds, each way, or none if it was given up.
test "a verdict names the way that gave up fewer, whatever the times" (pairs: List<(u16?, u16?)>) {
  fast = pairs.map(pair => pair.0.map(micros => won_after(Int(micros) * 1us)) else Outcome {})
  leader = pairs.map(pair => pair.1.map(micros => won_after(Int(micros) * 1us)) else Outcome {})
  both = latency.compare(fast, leader)
  level = Level { mean_gap: 1s, slots: 1, split_slots: 0, recovered_slots: 0, latency: both }
  (line, row) = (conclusion(fast, leader), level_row(level))
  if pairs.all(pair => pair.0 is none or pair.1 is none) {
    expect line == "  No proposal won both ways, so there's no mean to compare.\n" and row.size == 3
    return
  }

  extra = pairs.count(pair => pair.0 is none) - pairs.count(pair => pair.1 is none)
  if extra == 0 {
    expect both is some(means) and row[7] == quicker(means.fast.mean, means.leader.mean)
    expect line.ends_with("ms. Quicker: {row[7]}.\n")
  } else {
    way = if extra > 0 { "leader" } else { "fast" }
    expect row[7] == "fewer given up: {way}" and line.ends_with("ms. Fewer given up: {way}.\n")
  }
}

// Fast gives up on five of the six. At the three highest rates, it gives up on 8, 11 and 14.
test "a way that gave up on more isn't called quicker" with scenarios {
  with_tool(() => {
    output = run_command("--brief --samples 20", input: sample + "patience 10ms").stdout
    expect output.contains(
      "  Mean of those that won both ways: fast 188.9ms, leader 192.6ms. Fewer given up: leader.\n"
    )
    verdicts = rising_columns(output, 7, 8)
    expect verdicts[5] == "fast by 1.6ms"
    expect verdicts[6..9].all(verdict => verdict == "fewer given up: leader")
  })
}

test "fewer given up decides between equal means" with scenarios {
  input = three_offices.replace("coordinator o1", "client c1 o1\ncoordinator o2") + """
    timeout 141ms
    patience 10ms
    propose 0ms c1 p1
    propose 1000ms c0 p2
    propose 1000ms c1 p3
    """
  with_tool(() => {
    expect run_command("--brief --samples 1", input: input).stdout.contains("""
      #1 from c1     0.0ms           0   80.0ms   80.0ms
        #2 from c0  1000.0ms           0  gave up  100.0ms
        #3 from c1  1000.0ms           0  gave up   80.0ms
        Mean of those that won both ways: fast 80.0ms, leader 80.0ms. Fewer given up: leader.
      """)
  })
}

test "fast can give up fewer than a quicker leader" with scenarios {
  input = three_offices + """
    patience 500ms
    down coordinator from 1000ms
    propose 0ms c0 p1
    propose 2000ms c0 p2
    """
  with_tool(() => {
    expect run_command("--brief --samples 1", input: input).stdout.contains("""
      #1 from c0     0.0ms           0  100.0ms   40.0ms
        #2 from c0  2000.0ms           0  100.0ms  gave up
        Mean of those that won both ways: fast 100.0ms, leader 40.0ms. Fewer given up: fast.
      """)
  })
}

// A fast quorum needs the voter that's down, and clients give up before they call for recovery.
test "a leader can give up fewer" with scenarios {
  input = three_cities + "coordinator paris\ndown v2 from 0s\npatience 1ms\n" + collision
  with_tool(() => {
    expect run_command("--plan", input: input).stdout.ends_with("  Fewer given up: leader.\n")
  })
}

// In o2, the default patience is long enough to outlast the outages.
test "a leader can win where no fast setup does" with scenarios {
  input = """
    voter v0 o0
    voter v1 o1
    voter v2 o1
    client c0 o0
    coordinator o0
    delay o0 o1 20ms
    delay o0 o2 4000ms
    delay o1 o2 4000ms
    down v1 from 0ms until 70000ms
    down v2 from 0ms until 70000ms
    propose 0ms c0 p1
    """
  expected = """
    Setups for 1 proposal, best first:
      Setup                                              Gave up       Mean        p95
      leader in o2                                             0  72028.0ms  72028.0ms
      leader in o0                                             1
      leader in o1                                             1
      fast in o0, quorums 3 and 2, classic recovery            1
      fast in o0, quorums 3 and 2, coordinated recovery        1
      fast in o1, quorums 3 and 2, classic recovery            1
      fast in o1, quorums 3 and 2, coordinated recovery        1
      fast in o2, quorums 3 and 2, classic recovery            1
      fast in o2, quorums 3 and 2, coordinated recovery        1
      Fewer given up: leader.

    """
  with_tool(() => {
    expect run_command("--plan", input: input).stdout == expected
  })
}

// At 0.5 per second, neither gives up. At each higher rate, only fast does.
test "a plan's rising rates go by what was given up, too" with scenarios {
  set_time_limit(120s)
  with_tool(() => {
    output = run_command("--plan --samples 100", input: sample_with_rates + "patience 10ms").stdout
    verdicts = rising_columns(output, 7, 8)
    expect verdicts[3] == "leader by 53.5ms"
    expect verdicts[4..9].all(verdict => verdict == "fewer given up: leader")
  })
}
