import random
import ./fast_run
import ./leader_run
import ./scenario { Outage, Proposal, Scenario }
import ./scenario_file
import ./worlds { latencies }

const year_in_micros = 31_536_000_000_000

// Up to a year, with short times as likely as long ones.
fn any_micros(edit rng: random.Rng) -> Int { rng.between(1, year_in_micros >> rng.below(45)) }

// How long a client that hears nothing has waited each time that it asks, in microseconds.
fn expected_asks(timeout: Int, patience: Int) -> List<Int> {
  var asks = List<Int>(), waited = 0
  while waited < patience {
    asks.push(waited)
    waited += if waited / 100 > timeout { waited / 100 } else { timeout }
  }

  asks
}

// Messages take no time here, so a client wins the first time that it asks once the voter is back.
fn expect_latency(timeout: Int, patience: Int, voter_back_after: Int, latency: Duration?) {
  start = 7s
  scenario = Scenario {
    ..scenario_file.parse("voter v o\nclient c o\ncoordinator o"),
    given_timeout: timeout * 1us,
    given_patience: patience * 1us,
    outages: [Outage { node: :voter(0), from: 0ms, until: start + voter_back_after * 1us }],
    proposals: [Proposal { at: start, client: 0, text: "x" }],
  }

  expect latencies(fast_run.run(scenario, :classic, random.new(1))) == [latency]
  expect latencies(leader_run.run(scenario, random.new(1))) == [latency]
}

fn expect_pace(timeout: Int, patience: Int, edit rng: random.Rng) {
  asks = expected_asks(timeout, patience)
  expect asks.size <= 3000

  last = asks[asks.size - 1]
  expect_latency(timeout, patience, last, last * 1us)
  expect_latency(timeout, patience, last + 1, none)

  at = rng.below(asks.size)
  expect_latency(timeout, patience, asks[at] + 1, asks.get(at + 1).map(next => next * 1us))
}

test "with a leader or without, any wait keeps the pace and ends within 3,000 timeouts" (
  seed: u32,
) {
  var rng = random.new(seed)
  (timeout, patience) = (any_micros(edit rng), any_micros(edit rng))
  expect_pace(timeout, patience, edit rng)
}

test "so does the longest wait, with the shortest timeout" {
  var rng = random.new(1)
  expect_pace(1, year_in_micros, edit rng)
}
