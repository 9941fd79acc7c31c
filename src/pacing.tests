import random
import server/scenarios { run_command }
import ./command { with_tool }
import ./fast_run
import ./leader_run
import ./scenario { Outage, Proposal, Scenario }
import ./scenario_file
import ./worlds { latencies, three_offices }

const year_in_micros = 31_536_000_000_000

// Up to a year, with short times as likely as long ones.
fn any_micros(edit rng: random.Rng) -> Int { rng.between(1, year_in_micros >> rng.below(45)) }

// How long a client that hears nothing has waited each time that it asks, in microseconds.
fn expected_asks(timeout: Int, patience: Int) -> List<Int> {
  var asks = List<Int>(), waited = 0
  while waited < patience {
    asks.push(waited)
    waited += if waited / 100 > timeout { waited / 100 } else { timeout }
  }

  asks
}

// Messages take no time here, so a client wins the first time that it asks once the voter is back.
fn expect_latency(timeout: Int, patience: Int, voter_back_after: Int, latency: Duration?) {
  start = 7s
  scenario = Scenario {
    ..scenario_file.parse("voter v o\nclient c o\ncoordinator o"),
    given_timeout: timeout * 1us,
    given_patience: patience * 1us,
    outages: [Outage { node: :voter(0), from: 0ms, until: start + voter_back_after * 1us }],
    proposals: [Proposal { at: start, client: 0, text: "x" }],
  }

  expect latencies(fast_run.run(scenario, :classic, random.new(1))) == [latency]
  expect latencies(leader_run.run(scenario, random.new(1))) == [latency]
}

fn expect_pace(timeout: Int, patience: Int, edit rng: random.Rng) {
  asks = expected_asks(timeout, patience)
  expect asks.size <= 3000

  last = asks[asks.size - 1]
  expect_latency(timeout, patience, last, last * 1us)
  expect_latency(timeout, patience, last + 1, none)

  at = rng.below(asks.size)
  expect_latency(timeout, patience, asks[at] + 1, asks.get(at + 1).map(next => next * 1us))
}

test "with a leader or without, any wait keeps the pace and ends within 3,000 timeouts" (
  seed: u32,
) {
  var rng = random.new(seed)
  (timeout, patience) = (any_micros(edit rng), any_micros(edit rng))
  expect_pace(timeout, patience, edit rng)
}

test "so does the longest wait, with the shortest timeout" {
  var rng = random.new(1)
  expect_pace(1, year_in_micros, edit rng)
}

test "a year's patience still ends in a report" with scenarios {
  input = three_offices + """
    patience 31536000000ms
    down v1 from 1000ms
    down v2 from 1000ms
    propose 0ms c0 p1
    propose 2000ms c0 p2
    """
  with_tool(() => {
    output = run_command("--brief --samples 1", input: input).stdout
    expect output.contains("Clients time out after 101.0ms.")
    expect output.contains("""
      #1 from c0     0.0ms           0  100.0ms   40.0ms
        #2 from c0  2000.0ms           0  gave up  gave up
      """)
  })
}

// Plays a proposal at the start of each outage, in which every voter is down. Times are in ms.
fn through_outages(lines: Str, outages: [(Int, Int)]) -> Text {
  var input = "{three_offices}timeout 110ms\n{lines}\n"
  for (from, until) in outages {
    input += "propose {from}ms c0 x\n"
    for id in 0..3 { input += "down v{id} from {from}ms until {until}ms\n" }
  }

  run_command("--brief --samples 1", input: input).stdout
}

test "a client asks less often once it has waited 100 timeouts" with scenarios {
  with_tool(() => {
    expect through_outages("", [(0, 5000), (10_000, 50_000)]).contains("""
      #1 from c0      0.0ms           0   5100.0ms   5100.0ms
        #2 from c0  10000.0ms           0  40182.4ms  40142.4ms
      """)
  })
}

test "a client that asks less often gives up at its first timeout after its patience"
    with scenarios {
  with_tool(() => {
    expect through_outages("patience 30000ms", [(0, 29_700), (100_000, 130_400)]).contains("""
      #1 from c0       0.0ms           0  29832.9ms  29792.9ms
        #2 from c0  100000.0ms           0    gave up    gave up
      """)
  })
}
