// How often a waiting client asks again. Every message is simulated, so this bounds a run's work.
//
// A wait is what patience covers: one slot without a leader, or a whole proposal through one.

// How long after asking a client next times out.
pub fn next_timeout(timeout: Duration, _waited: Duration) -> Duration { timeout }

// A scenario can give up to a year of patience, and the default can be 10 timeouts.
pub spec fn is_in_range(timeout: Duration, patience: Duration) -> Bool {
  timeout > 0ms and patience <= max(24h * 365, timeout * 10)
}

// `asks` says how long a client had waited each time that it asked.
spec fn is_one_wait(timeout: Duration, patience: Duration, asks: [Duration]) -> Bool {
  asks.first() == 0ms and every at in 1..asks.size {
    asks[at] == asks[at - 1] + next_timeout(timeout, asks[at - 1]) and asks[at] < patience
  }
}

// Each ask sets one timer.
pub proof fn times_out_at_most_3000_times(timeout: Duration, patience: Duration, asks: [Duration]) {
  require is_in_range(timeout, patience), is_one_wait(timeout, patience, asks)
  claim asks.size <= 3000
}
