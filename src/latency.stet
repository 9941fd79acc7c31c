// Sums up a run, or compares two runs of one schedule: without a leader and with one.
import ./outcome { Outcome }
import ./wording { rounded }

pub data Summary { mean: Duration, p95: Duration }

pub type Way = fast | leader
pub type Verdict = fewer_given_up(Way) | quicker(Way, saving: Duration) | neither

// So that like is compared with like, the summaries only cover the proposals that won both ways.
pub data Comparison { fast: Summary, leader: Summary, left_out: Int, verdict: Verdict }

// Given how many proposals each way gave up on, times only decide where those are equal.
pub spec fn Verdict.respects(self, fast: Int, leader: Int) -> Bool {
  match self {
    :fewer_given_up(:fast) => fast < leader
    :fewer_given_up(:leader) => leader < fast
    :quicker(_, _) | :neither => fast == leader
  }
}

spec fn given_up(run: [Outcome]) -> Int { run.count(outcome => outcome.win is none) }

// One run's latencies, for those of the first `count` proposals that won in the other run too.
spec fn shared_times(run: [Outcome], other: [Outcome], count: Int) -> [Duration] {
  if count <= 0 { return [] }

  earlier = shared_times(run, other, count - 1)
  if run.get(count - 1)?.win is some(win) and other.get(count - 1)?.win is not none {
    earlier + [win.latency]
  } else {
    earlier
  }
}

// The mean is in whole microseconds, and the p95 is the shortest time that covers 95% of them.
spec fn Summary.describes(self, times: [Duration]) -> Bool {
  times.size > 0
    and @mean.micros() == times.sum(time => time.micros()) / times.size
    and 100 * times.count(time => time <= @p95) >= 95 * times.size
    and 100 * times.count(time => time < @p95) < 95 * times.size
}

// Returns none if no proposal won both ways.
pub fn compare(fast: [Outcome], leader: [Outcome]) -> Comparison? {
  require fast.size == leader.size
  claim if result is some(both) {
    both.fast.describes(shared_times(fast, leader, fast.size))
      and both.leader.describes(shared_times(leader, fast, fast.size))
      and both.left_out == fast.size - shared_times(fast, leader, fast.size).size
  } else {
    shared_times(fast, leader, fast.size).is_empty()
  }

  // Giving up on its slowest proposals never earns a way the verdict.
  claim if result is some(both) { both.verdict.respects(given_up(fast), given_up(leader)) }

  var fast_times = List<Duration>(), leader_times = List<Duration>()
  for value, outcome in fast {
    invariant fast_times == shared_times(fast, leader, value)
    invariant leader_times == shared_times(leader, fast, value)
    invariant fast_times.size == leader_times.size

    if outcome.win is some(fast_win) and leader[value].win is some(leader_win) {
      fast_times.push(fast_win.latency)
      leader_times.push(leader_win.latency)
    }
  }

  (fast_won, leader_won) = (try summarize(fast_times), try summarize(leader_times))
  fewer = by_given_up(count_given_up(fast), count_given_up(leader))
  Comparison {
    fast: fast_won,
    leader: leader_won,
    left_out: fast.size - fast_times.size,
    verdict: fewer else by_means(fast_won, leader_won),
  }
}

// The latency covers the proposals that won, and is none if none did.
pub data Score { gave_up: Int, latency: Summary? }

pub fn score(run: [Outcome]) -> Score {
  claim result.gave_up == run.count(outcome => outcome.win is none)
  claim if result.latency is some(summary) {
    summary.describes(run.filter_map(outcome => outcome.win?.latency))
  } else {
    result.gave_up == run.size
  }

  Score {
    gave_up: count_given_up(run),
    latency: summarize(run.filter_map(outcome => outcome.win?.latency)),
  }
}

// Returns none if the two gave up on as many, and one has no latency to compare.
pub fn judge(fast: Score, leader: Score) -> Verdict? {
  claim if result is some(verdict) {
    verdict.respects(fast.gave_up, leader.gave_up)
  } else {
    fast.gave_up == leader.gave_up and (fast.latency is none or leader.latency is none)
  }

  by_given_up(fast.gave_up, leader.gave_up) else by_means(try fast.latency, try leader.latency)
}

// Returns none if the two gave up on as many, which leaves it to their means.
fn by_given_up(fast: Int, leader: Int) -> Verdict? {
  if fast == leader { return none }
  :fewer_given_up(if fast < leader { :fast } else { :leader })
}

// The means are compared as they're printed.
fn by_means(fast: Summary, leader: Summary) -> Verdict {
  saving = rounded(leader.mean) - rounded(fast.mean)
  if saving == 0ms { return :neither }
  if saving > 0ms { :quicker(:fast, saving) } else { :quicker(:leader, -saving) }
}

fn count_given_up(run: [Outcome]) -> Int { run.count(outcome => outcome.win is none) }

fn summarize(times: [Duration]) -> Summary? {
  claim if result is some(summary) { summary.describes(times) } else { times.is_empty() }

  if times.is_empty() { return none }

  var total: i128 = 0
  for time in times { total += time.micros() }
  rank = (times.size * 95).ceil_div(100)
  Summary { mean: Int(total / times.size) * 1us, p95: times.sorted()[rank - 1] }
}
