// Compares two runs of one schedule: without a leader and with one.
import ./outcome { Outcome }

pub data Summary { mean: Duration, p95: Duration }

// So that like is compared with like, the summaries only cover the proposals that won both ways.
pub data Comparison { fast: Summary, leader: Summary, left_out: Int }

// Returns none if no proposal won both ways.
pub fn compare(fast: [Outcome], leader: [Outcome]) -> Comparison? {
  require fast.size == leader.size

  var fast_times = List<Duration>(), leader_times = List<Duration>()
  for value, outcome in fast {
    if outcome.win is some(fast_win) and leader[value].win is some(leader_win) {
      fast_times.push(fast_win.latency)
      leader_times.push(leader_win.latency)
    }
  }

  Comparison {
    fast: try summarize(fast_times),
    leader: try summarize(leader_times),
    left_out: fast.size - fast_times.size,
  }
}

fn summarize(times: [Duration]) -> Summary? {
  if times.is_empty() { return none }

  var total: i128 = 0
  for time in times { total += time.micros() }
  rank = (times.size * 95).ceil_div(100)
  Summary { mean: Int(total / times.size) * 1us, p95: times.sorted()[rank - 1] }
}
