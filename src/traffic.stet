// What a run plays: the scenario's own schedule, or one that's drawn at random. This module alone
// turns a seed into random numbers, so the same traffic gets the same ones in a report and a plan.
import random
import ./scenario { PerSecond, Proposal, Scenario }
import ./slot { ClientId }

// The limit keeps the longest schedule within a Duration's range.
pub type SampleSize = Int where 1 <= it <= 100_000

// For a random schedule, one seed gives an independent stream of random numbers to each of these.
const schedule_stream = 0
const network_stream = 1

pub type Traffic {
  pub readonly scenario: Scenario,  // with the traffic as its schedule
  pub readonly rng: random.Rng,     // picks the jitter and the losses, from the start for each run
}

pub fn as_scheduled(scenario: Scenario, seed: Int) -> Traffic {
  Traffic { scenario, rng: random.new(seed) }
}

pub fn with_mean_gap(
  scenario: Scenario,
  mean_gap: Duration,
  count: SampleSize,
  seed: Int,
) -> Traffic {
  as_drawn(scenario, random_schedule(scenario, mean_gap, count, seed), seed)
}

// At high rates, gaps in whole microseconds would skew the pace. So this draws a schedule at the
// lowest rate, one proposal in 1,000s, and speeds it up.
pub fn at_rate(scenario: Scenario, rate: PerSecond, count: SampleSize, seed: Int) -> Traffic {
  claim result.scenario.proposals.size == count
  claim every proposal in result.scenario.proposals {
    scenario.rates.is_empty() or scenario.rates.has(proposal.client)
  }

  slowest = random_schedule(scenario, 1000s, count, seed)
  proposals = slowest.map(proposal => Proposal { ..proposal, at: proposal.at / rate.units })
  as_drawn(scenario, proposals, seed)
}

fn as_drawn(scenario: Scenario, take proposals: List<Proposal>, seed: Int) -> Traffic {
  Traffic { scenario: Scenario { ..scenario, proposals }, rng: random.stream(seed, network_stream) }
}

// Proposals come independently of each other. They come from the clients in proportion to their
// rates, or from each alike if there are none.
fn random_schedule(
  scenario: Scenario,
  mean_gap: Duration,
  count: SampleSize,
  seed: Int,
) -> List<Proposal> {
  claim result.size == count
  claim every proposal in result {
    scenario.rates.is_empty() or scenario.rates.has(proposal.client)
  }

  tickets = List.filled_by(scenario.clients.size, client => tickets_of(scenario, client))
  total = tickets.sum()
  var rng = random.stream(seed, schedule_stream)
  var proposals = List<Proposal>(), at = 0ms
  for _ in 0..count {
    proposals.push(Proposal { at, client: holder(tickets, rng.below(total)), text: "" })
    seconds = -mean_gap.float_seconds() * (1.0 - rng.float()).ln()
    at += Duration.from_float_seconds(seconds) else panic("a gap is under 37 times the mean")
  }

  proposals
}

fn tickets_of(scenario: Scenario, client: ClientId) -> Size {
  if scenario.rates.is_empty() { 1 } else { scenario.rates.get(client)?.units else 0 }
}

// Tickets are numbered from 0, and dealt to the clients in order.
fn holder(tickets: [Size], drawn: Int) -> ClientId {
  require drawn >= 0
  claim 0 <= result < tickets.size
  claim 0 <= drawn - tickets[..result].sum() < tickets[result]

  var dealt = 0
  for client, held in tickets {
    dealt += held
    if drawn < dealt { return client }
  }

  panic("the ticket is one of those that were dealt")
}
