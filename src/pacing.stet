// How often a waiting client asks again. Every message is simulated, so this bounds a run's work.
//
// A wait is what patience covers: one slot without a leader, or a whole proposal through one.

// How long after asking a client next times out.
pub fn next_timeout(timeout: Duration, waited: Duration) -> Duration {
  claim if 0ms <= waited <= timeout * 100 { result == timeout }

  max(timeout, waited / 100)
}

// With less, a client would ask over 100 times before it could expect an answer.
pub fn shortest_timeout(round_trip: Duration) -> Duration {
  claim every micros: Int {
    (micros >= result.micros()) == (micros > 0 and micros * 100 >= round_trip.micros())
  }

  max(round_trip.micros().ceil_div(100), 1) * 1us
}

// A scenario can give up to a year of patience, and the default can be 10 timeouts.
pub spec fn is_in_range(timeout: Duration, patience: Duration) -> Bool {
  timeout > 0ms and patience <= max(24h * 365, timeout * 10)
}

// `asks` says how long a client had waited each time that it asked.
spec fn is_one_wait(timeout: Duration, patience: Duration, asks: [Duration]) -> Bool {
  asks.first() == 0ms and every at in 1..asks.size {
    asks[at] == asks[at - 1] + next_timeout(timeout, asks[at - 1]) and asks[at] < patience
  }
}

// Each ask sets one timer.
pub proof fn times_out_at_most_3000_times(timeout: Duration, patience: Duration, asks: [Duration]) {
  require is_in_range(timeout, patience), is_one_wait(timeout, patience, asks)
  claim asks.size <= 3000

  // By then even the quickest pace has passed a year, and any pace has passed 10 timeouts.
  if asks.size > 3000 { waits_grow(timeout, patience, asks, 3000) }
}

// The microseconds that this many timeouts take, when the scenario's is just one.
spec fn least_wait(timeouts: Int) -> Int {
  claim result >= 0

  if timeouts <= 0 { return 0 }
  before = least_wait(timeouts - 1)
  before + max(1, before / 100)
}

proof fn waits_grow(timeout: Duration, patience: Duration, asks: [Duration], at: Size) {
  require timeout > 0ms, is_one_wait(timeout, patience, asks), at < asks.size
  claim asks[at].micros() >= max(least_wait(at), at * timeout.micros())

  if at > 0 { waits_grow(timeout, patience, asks, at - 1) }
}
