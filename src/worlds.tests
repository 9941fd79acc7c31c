// Scenarios and checks that several tests share.
import random
import ./outcome { Run }
import ./scenario { Scenario }
import ./scenario_file

// Each client is 0ms from two of the four voters, so proposals at the same time split them evenly.
// Both kinds of quorum are 3.
pub const two_coasts = """
  voter e1 east
  voter e2 east
  voter w1 west
  voter w2 west
  client ann east
  client bob west
  coordinator hub
  delay east west 30ms
  delay east hub 10ms
  delay west hub 40ms

  """

pub const collision = "propose 0ms ann tea\npropose 0ms bob coffee\n"

// The fast quorum needs the far voter, so the client always times out first, at 30ms. Recovery then
// takes two round trips of 20ms, or one if it's coordinated. A leader needs just one in all.
pub const far_voter = """
  voter n1 near
  voter n2 near
  voter f1 far
  client ann home
  coordinator home
  delay home near 10ms
  delay home far 100ms
  delay near far 100ms
  timeout 30ms

  """

pub fn latencies(run: Run) -> List<Duration?> { run.outcomes.map(outcome => outcome.win?.latency) }

// A busy schedule on a bad network. Every outage ends, so every proposal should win in the end.
pub fn stormy(seed: u32) -> Scenario {
  var rng = random.new(seed)
  voters = rng.between(1, 7)
  classic = rng.between(voters / 2 + 1, voters)
  fast = rng.between((2 * voters - classic) / 2 + 1, voters)
  var text = "coordinator o0\nquorums fast {fast} classic {classic}\npatience 3600s\n"
  text += "jitter {rng.below(80)}ms\nloss {rng.below(30)}%\ntimeout {rng.between(20, 300)}ms\n"
  for office in 0..3 {
    text += "client c{office} o{office}\ndelay o{office} o{(office + 1) % 3} {rng.below(90)}ms\n"
  }

  for id in 0..voters { text += "voter v{id} o{rng.below(3)}\n" }
  for _ in 0..rng.below(8) {
    node = if rng.chance(0.6) { "coordinator" } else { "v{rng.below(voters)}" }
    from = rng.below(1500)
    text += "down {node} from {from}ms until {from + rng.between(1, 300)}ms\n"
  }

  for _ in 0..rng.below(12) { text += "propose {rng.below(400)}ms c{rng.below(3)} x\n" }
  scenario_file.parse(text)
}

// Checks the clients' beliefs against the votes that were really cast.
pub fn expect_each_decided_once(run: Run) {
  decided = run.slots.map(record => record.state.decision()?.value)
  expect decided.size == run.outcomes.size
  for value, outcome in run.outcomes {
    expect outcome.win is some(win) and decided[win.slot] == value
  }
}
