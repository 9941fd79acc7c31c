// Tries a scenario's network on schedules of rising contention, in place of its own.
import random
import ./coordinator { RecoveryMode }
import ./fast_run
import ./latency { Comparison }
import ./leader_run
import ./scenario { PerSecond, Proposal, Scenario }
import ./slot { ClientId }

// The limit keeps the longest schedule within a Duration's range.
pub type SampleSize = Int where 1 <= it <= 100_000

// One seed gives an independent stream of random numbers to each of these.
const schedule_stream = 0
pub const network_stream = 1

pub data Level {
  mean_gap: Duration,  // between one proposal and the next
  slots: Size,
  split_slots: Int,
  recovered_slots: Int,
  latency: Comparison?,
}

// Every level has the same clients in the same order, so only the pace differs between them.
// `led` is the scenario for the leader's runs, which may have the leader in another office.
pub fn sweep(
  scenario: Scenario,
  mode: RecoveryMode,
  led: Scenario,
  samples: SampleSize,
  seed: Int,
) -> List<Level> {
  mean_gaps(scenario.traffic_round_trip()).map(mean_gap => {
    proposals = random_schedule(scenario, mean_gap, samples, seed)
    busy = with_schedule(scenario, proposals)
    fast = fast_run.run(busy, mode, random.stream(seed, network_stream))
    leader = leader_run.run(with_schedule(led, proposals), random.stream(seed, network_stream))
    Level {
      mean_gap,
      slots: fast.slots.size,
      split_slots: fast.slots.count(record => record.state.is_split()),
      recovered_slots: fast.slots.count(record => not record.recovery.is_empty()),
      latency: latency.compare(fast.outcomes, leader.outcomes),
    }
  })
}

// The outages were timed for the scenario's own schedule, so they go with it.
fn with_schedule(scenario: Scenario, take proposals: List<Proposal>) -> Scenario {
  Scenario { ..scenario, proposals, outages: [] }
}

// Round numbers from 100 round trips, where proposals seldom meet, down to a fifth of one.
fn mean_gaps(round_trip: Duration) -> List<Duration> {
  // No rate is under one in 100 round trips, or over 100,000 per second.
  claim every gap in result { 10us <= gap <= max(round_trip, 50us) * 100 }

  scale = max(round_trip, 50us)
  var gaps = List<Duration>(), power = 1us
  while power <= scale * 100 {
    gaps.extend([power, power * 2, power * 5])
    power = power * 10
  }

  gaps.filter(gap => scale / 5 <= gap <= scale * 100).reversed()
}

// At high rates, gaps in whole microseconds would skew the pace. So this draws a schedule at the
// lowest rate, one proposal in 1,000s, and speeds it up.
pub fn at_rate(
  scenario: Scenario,
  rate: PerSecond,
  count: SampleSize,
  seed: Int,
) -> List<Proposal> {
  claim result.size == count
  claim every proposal in result {
    scenario.rates.is_empty() or scenario.rates.has(proposal.client)
  }

  slowest = random_schedule(scenario, 1000s, count, seed)
  slowest.map(proposal => Proposal { ..proposal, at: proposal.at / rate.units })
}

// Proposals come independently of each other. They come from the clients in proportion to their
// rates, or from each alike if there are none.
fn random_schedule(
  scenario: Scenario,
  mean_gap: Duration,
  count: SampleSize,
  seed: Int,
) -> List<Proposal> {
  claim result.size == count
  claim every proposal in result {
    scenario.rates.is_empty() or scenario.rates.has(proposal.client)
  }

  tickets = List.filled_by(scenario.clients.size, client => tickets_of(scenario, client))
  total = tickets.sum()
  var rng = random.stream(seed, schedule_stream)
  var proposals = List<Proposal>(), at = 0ms
  for _ in 0..count {
    proposals.push(Proposal { at, client: holder(tickets, rng.below(total)), text: "" })
    seconds = -mean_gap.float_seconds() * (1.0 - rng.float()).ln()
    at += Duration.from_float_seconds(seconds) else panic("a gap is under 37 times the mean")
  }

  proposals
}

fn tickets_of(scenario: Scenario, client: ClientId) -> Size {
  if scenario.rates.is_empty() { 1 } else { scenario.rates.get(client)?.units else 0 }
}

// Tickets are numbered from 0, and dealt to the clients in order.
fn holder(tickets: [Size], drawn: Int) -> ClientId {
  require drawn >= 0
  claim 0 <= result < tickets.size
  claim 0 <= drawn - tickets[..result].sum() < tickets[result]

  var dealt = 0
  for client, held in tickets {
    dealt += held
    if drawn < dealt { return client }
  }

  panic("the ticket is one of those that were dealt")
}
