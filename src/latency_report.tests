import ./latency { Comparison, Summary }
import ./worlds { won_after }

test "the table of contention says what its figures leave out" {
  fast = Summary { mean: 60ms, p95: 190ms }
  leader = Summary { mean: 80ms, p95: 90ms }
  levels = [
    Level {
      mean_gap: 20s,
      slots: 8,
      split_slots: 2,
      recovered_slots: 1,
      latency: Comparison { fast, leader, left_out: 2, verdict: :quicker(:fast, 20ms) },
    },
    Level { mean_gap: 50ms, slots: 8, split_slots: 3, recovered_slots: 0, latency: none },
  ]
  expect rising_contention(levels, 8) == """
    Latency as contention grows, with 8 proposals at random times in each row:
      Per second  Slots split  Slots recovered  Fast mean      p95  Leader mean     p95         Quicker
      0.05              25.0%            12.5%     60.0ms  190.0ms       80.0ms  90.0ms  fast by 20.0ms
      20                37.5%             0.0%
      At 0.05 per second, the figures leave out 2 that didn't win both ways.
      At 20 per second, the figures leave out 8 that didn't win both ways.

    """
}

fn quicker(fast: Duration, leader: Duration) -> Text {
  both = latency.compare([won_after(fast)], [won_after(leader)]) else panic("it won both ways")
  cell(both.verdict)
}

expect quicker(60ms, 60ms) == "neither"
expect quicker(60ms, 60001us) == "neither"
expect quicker(60049us, 60050us) == "fast by 0.1ms"

fn tenths_in(word: Str) -> Int {
  word.trim_suffix("ms").replace(".", "").to_int() else panic("the word is a time")
}

test "a verdict is the difference of the times as they're printed" (a: u16, b: u16) {
  (fast, leader) = (Int(a) * 1us, Int(b) * 1us)
  saving = tenths_in(time(leader)) - tenths_in(time(fast))
  verdict = quicker(fast, leader)
  match verdict.words().list() {
    ["fast", "by", gap] => expect saving > 0 and tenths_in(gap) == saving
    ["leader", "by", gap] => expect saving < 0 and tenths_in(gap) == -saving
    else => expect saving == 0 and verdict == "neither"
  }
}

test "a rate gets a note as soon as it leaves out one proposal" {
  left_out = each(0, 1)
  times = Summary { mean: 60ms, p95: 60ms }
  both = Comparison { fast: times, leader: times, left_out, verdict: :neither }
  level = Level { mean_gap: 1s, slots: 8, split_slots: 0, recovered_slots: 0, latency: both }
  expect rising_contention([level], 8).count("leave out") == left_out
}

// Each pair is one proposal's latency in microseconds, each way, or none if it was given up.
test "a verdict names the way that gave up fewer, whatever the times" (pairs: List<(u16?, u16?)>) {
  fast = pairs.map(pair => pair.0.map(micros => won_after(Int(micros) * 1us)) else Outcome {})
  leader = pairs.map(pair => pair.1.map(micros => won_after(Int(micros) * 1us)) else Outcome {})
  both = latency.compare(fast, leader)
  level = Level { mean_gap: 1s, slots: 1, split_slots: 0, recovered_slots: 0, latency: both }
  (line, row) = (conclusion(fast, leader), level_row(level))
  if pairs.all(pair => pair.0 is none or pair.1 is none) {
    expect line == "  No proposal won both ways, so there's no mean to compare.\n" and row.size == 3
    return
  }

  extra = pairs.count(pair => pair.0 is none) - pairs.count(pair => pair.1 is none)
  if extra == 0 {
    expect both is some(means) and row[7] == quicker(means.fast.mean, means.leader.mean)
    expect line.ends_with("ms. Quicker: {row[7]}.\n")
  } else {
    way = if extra > 0 { "leader" } else { "fast" }
    expect row[7] == "fewer given up: {way}" and line.ends_with("ms. Fewer given up: {way}.\n")
  }
}
