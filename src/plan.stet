// Plays the same traffic in every allowed setup, and ranks them.
import random
import ./contention { Level, SampleSize }
import ./fast_run
import ./latency { Score }
import ./leader_run
import ./outcome { Run }
import ./quorums { Quorums }
import ./scenario { OfficeId, Scenario }
import ./setups { Setup }
import ./wording { rounded }

pub data Trial { setup: Setup, score: Score }

pub data Plan {
  proposals: Size,
  trials: List<Trial>,  // best first
  left_out: List<OfficeId>,
  best_fast: Trial,
  best_leader: Trial,
  growth: List<Level>?,  // the best two at rising rates, if the scenario has rates
}

pub type Refusal = no_traffic | cannot_survive(most: Size)

// `survive` is how many voters may be down. By default, it's the most that a majority survives.
pub fn make(scenario: Scenario, survive: Int?, samples: SampleSize, seed: Int) -> Plan {
  most = Quorums.usual(scenario.voters.size).survives()
  down = survive else most
  if down > most { fail Refusal.cannot_survive(most) }

  (busy, rng) = with_traffic(scenario, samples, seed)
  var trials = setups.allowed(scenario, down).map(setup => {
    Trial { setup, score: latency.score(play(busy, setup, rng).outcomes) }
  })

  trials.sort_by(trial => rank(trial))
  best_fast = trials.first_where(trial => trial.setup.protocol is :fast(_, _))
    else panic("the scenario's own office allows the usual quorums")
  best_leader = trials.first_where(trial => trial.setup.protocol is :leader)
    else panic("the scenario's own office allows a leader")

  var growth: List<Level>? = none
  if not scenario.rates.is_empty() and best_fast.setup.protocol is :fast(_, mode) {
    (fast, led) = (best_fast.setup.apply_to(scenario), best_leader.setup.apply_to(scenario))
    growth = contention.sweep(fast, mode, led, samples, seed)
  }

  offices = List.filled_by(scenario.offices.size, office => office)
  Plan {
    proposals: busy.proposals.size,
    trials,
    left_out: offices.filter(office => setups.is_left_out(scenario, office)),
    best_fast,
    best_leader,
    growth,
  }
}

// Returns the scenario with the plan's traffic as its schedule, and what picks the jitter and
// losses. Either is seeded as it would be in the report.
fn with_traffic(scenario: Scenario, samples: SampleSize, seed: Int) -> (Scenario, random.Rng) {
  if scenario.total_rate() is some(rate) {
    proposals = contention.at_rate(scenario, rate, samples, seed)
    return (Scenario { ..scenario, proposals }, random.stream(seed, contention.network_stream))
  }

  if scenario.proposals.is_empty() { fail Refusal.no_traffic }
  (scenario, random.new(seed))
}

fn play(scenario: Scenario, setup: Setup, take rng: random.Rng) -> Run {
  rewritten = setup.apply_to(scenario)
  match setup.protocol {
    :leader => leader_run.run(rewritten, rng)
    :fast(_, mode) => fast_run.run(rewritten, mode, rng)
  }
}

// Lower is better. A setup that won nothing has no times, and only ties with others that have none.
fn rank(trial: Trial) -> (Int, Duration, Duration, Bool, OfficeId, Int, Bool) {
  (gave_up, office) = (trial.score.gave_up, trial.setup.office)
  (mean, p95) =
    trial.score.latency.map(won => (rounded(won.mean), rounded(won.p95))) else (0ms, 0ms)
  match trial.setup.protocol {
    :leader => (gave_up, mean, p95, false, office, 0, false)
    :fast(quorums, mode) => (gave_up, mean, p95, true, office, quorums.fast, mode == :coordinated)
  }
}
