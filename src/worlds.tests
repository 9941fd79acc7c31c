// Scenarios and checks that several tests share.
import random
import ./messages { Value, Vote }
import ./outcome { Outcome, Run, Win }
import ./scenario { Outage, Scenario }
import ./scenario_file
import ./slot { Slot }

pub const sample: Str = embed "../scenarios/offices.txt"
pub const sample_with_rates: Str = embed "../scenarios/traffic.txt"

// Each client is 0ms from two of the four voters, so proposals at the same time split them evenly.
// Both kinds of quorum are 3.
pub const two_coasts = """
  voter e1 east
  voter e2 east
  voter w1 west
  voter w2 west
  client ann east
  client bob west
  coordinator hub
  delay east west 30ms
  delay east hub 10ms
  delay west hub 40ms

  """

pub const collision = "propose 0ms ann tea\npropose 0ms bob coffee\n"

// The fast quorum needs the far voter, so the client always times out first, at 30ms. Recovery then
// takes two round trips of 20ms, or one if it's coordinated. A leader needs just one in all.
pub const far_voter = """
  voter n1 near
  voter n2 near
  voter f1 far
  client ann home
  coordinator home
  delay home near 10ms
  delay home far 100ms
  delay near far 100ms
  timeout 30ms

  """

// Nothing collides here. The fast path takes two hops, and the leader three.
pub const triangle = """
  voter v a
  client ann b
  coordinator c
  delay a b 10ms
  delay b c 10ms
  delay c a 10ms
  timeout 1s

  """

// The longest round trip is 100ms.
pub const three_offices = """
  voter v0 o0
  voter v1 o1
  voter v2 o2
  client c0 o0
  coordinator o1
  delay o0 o1 20ms
  delay o0 o2 50ms
  delay o1 o2 40ms

  """

// It has no coordinator yet.
pub const three_cities = """
  voter v0 paris
  voter v1 boston
  voter v2 delhi
  client ann paris
  client bob boston
  delay paris boston 40ms
  delay paris delhi 50ms
  delay boston delhi 70ms

  """

// What should pick a random schedule's jitter and losses. It's kept apart from traffic.stet's.
pub fn rng_for_random_schedule(seed: Int) -> random.Rng { random.stream(seed, 1) }

pub fn error_in(text: Str) -> Text {
  _ = scenario_file.parse(text) catch e { return e.message }
  "no error"
}

pub fn won_after(latency: Duration) -> Outcome { Outcome { win: Win { slot: 0, latency } } }

pub fn latencies(run: Run) -> List<Duration?> { run.outcomes.map(outcome => outcome.win?.latency) }

// A busy schedule on a bad network. Every outage ends, so every proposal should win in the end.
// None of the proposals may be urgent, or a few, or most.
pub fn stormy(seed: u32) -> Scenario {
  var rng = random.new(seed)
  voters = rng.between(1, 7)
  classic = rng.between(voters / 2 + 1, voters)
  fast = rng.between((2 * voters - classic) / 2 + 1, voters)
  var text = "coordinator o0\nquorums fast {fast} classic {classic}\npatience 3600s\n"
  text += "jitter {rng.below(80)}ms\nloss {rng.below(30)}%\ntimeout {rng.between(20, 300)}ms\n"
  for office in 0..3 {
    text += "client c{office} o{office}\ndelay o{office} o{(office + 1) % 3} {rng.below(90)}ms\n"
  }

  for id in 0..voters { text += "voter v{id} o{rng.below(3)}\n" }
  for _ in 0..rng.below(8) {
    node = if rng.chance(0.6) { "coordinator" } else { "v{rng.below(voters)}" }
    from = rng.below(1500)
    text += "down {node} from {from}ms until {from + rng.between(1, 300)}ms\n"
  }

  var marks = random.stream(seed, 3)
  urgent_share = F64(marks.below(3)) / 3.0
  for _ in 0..rng.below(12) {
    keyword = if marks.chance(urgent_share) { "urgent" } else { "propose" }
    text += "{keyword} {rng.below(400)}ms c{rng.below(3)} x\n"
  }

  scenario_file.parse(text)
}

// The same storm, but some outages never end, and clients soon give up.
pub fn hopeless(seed: u32) -> Scenario {
  var scenario = stormy(seed), rng = random.stream(seed, 1)
  scenario.given_patience = rng.between(1, 600) * 1ms
  for edit outage in scenario.outages {
    if rng.chance(0.5) { outage.until = none }
  }

  scenario
}

// The same storm, with many short outages that cut rounds off and leave voters without a vote.
pub fn flickering(seed: u32) -> Scenario {
  var scenario = stormy(seed), rng = random.stream(seed, 2)
  for _ in 0..20 {
    (crash, gap) = (rng.below(3000) * 1ms, rng.below(1000) * 1ms)
    voter = rng.below(scenario.voters.size)
    scenario.outages.push(Outage { node: :coordinator, from: crash, until: crash + 1ms })
    scenario.outages.push(Outage { node: :voter(voter), from: gap, until: gap + 100ms })
  }

  scenario
}

pub fn without_urgency(take scenario: Scenario) -> Scenario {
  for edit proposal in scenario.proposals { proposal.is_urgent = false }
  scenario
}

// Counts the votes afresh from a slot's messages, and returns those that had a quorum.
pub fn winning_votes(slot: Slot) -> List<Vote> {
  var tally = Map<Vote, Int>()
  for message in slot.sent {
    if message is :voted(_, vote) { tally.increment(vote) }
  }

  tally.keys().filter(vote => {
    tally[vote] >= if vote.round == 0 { slot.quorums.fast } else { slot.quorums.classic }
  })
}

pub fn has_split(slot: Slot) -> Bool {
  var rivals = Set<Value>()
  for message in slot.sent {
    if message is :voted(_, vote) and vote.round == 0 { rivals.add(vote.value) }
  }

  rivals.size >= 2 and winning_votes(slot).all(vote => vote.round != 0)
}

fn slots_won_by(run: Run, value: Value) -> List<Int> {
  List
    .filled_by(run.slots.size, id => id)
    .filter(id => winning_votes(run.slots[id].state).any(vote => vote.value == value))
}

// A proposal whose client gave up may have been decided or not.
pub fn expect_none_decided_twice(run: Run) {
  for value, outcome in run.outcomes {
    won = slots_won_by(run, value)
    expect won.size <= 1
    if outcome.win is some(win) { expect won == [win.slot] }
  }
}

// Storms that never went wrong would show nothing, so a tenth of them have to have each ending.
pub fn expect_every_ending(runs: [Run]) {
  enough = runs.size / 10
  expect runs.count(run => run.outcomes.any(outcome => outcome.win is not none)) > enough
  expect runs.count(run => run.slots.any(record => winning_votes(record.state).is_empty())) > enough
  expect runs.count(has_unnoticed_win) > enough
}

fn has_unnoticed_win(run: Run) -> Bool {
  any value, outcome in run.outcomes {
    outcome.win is none and not slots_won_by(run, value).is_empty()
  }
}

// Checks the clients' beliefs against the votes that were really cast.
pub fn expect_each_decided_once(run: Run) {
  decided = run.slots.map(record => record.state.decision()?.value)
  expect decided.size == run.outcomes.size
  for value, outcome in run.outcomes {
    expect outcome.win is some(win) and decided[win.slot] == value
  }
}
