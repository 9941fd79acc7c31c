import ./worlds { won_after }

expect summarize(List.filled_by(100, at => (100 - at) * 1ms))
  == Summary { mean: 50500us, p95: 95ms }

test "a proposal that either run gave up on is left out of both" {
  gave_up = Outcome {}
  expect compare([won_after(1ms), gave_up, won_after(9s)], [won_after(2ms), won_after(9s), gave_up])
    == Comparison {
      fast: Summary { mean: 1ms, p95: 1ms },
      leader: Summary { mean: 2ms, p95: 2ms },
      left_out: 2,
      verdict: :quicker(:fast, 1ms),
    }

  expect compare([gave_up], [won_after(1ms)]) is none
}

test "a run's score covers all that it won, and counts the rest" {
  expect score([won_after(1ms), Outcome {}, won_after(3ms)])
    == Score { gave_up: 1, latency: Summary { mean: 2ms, p95: 3ms } }
  expect score([Outcome {}, Outcome {}]) == Score { gave_up: 2, latency: none }
}
