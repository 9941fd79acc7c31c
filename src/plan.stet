// Plays the same traffic in every allowed setup, and ranks them.
import random
import ./contention { Level }
import ./fast_run
import ./latency { Score, Summary, Verdict }
import ./leader_run
import ./outcome { Run }
import ./quorums { Quorums }
import ./scenario { OfficeId, Scenario }
import ./setups { Setup }
import ./traffic { SampleSize, Traffic }
import ./wording { rounded }

pub data Trial { setup: Setup, score: Score }

pub data Plan {
  proposals: Size,
  trials: List<Trial>,  // best first
  left_out: List<OfficeId>,
  later_outages: Int,  // those that begin after the last proposal, if the scenario has rates
  best_fast: Trial,
  best_leader: Trial,
  verdict: Verdict?,     // between those two, or none if neither won anything
  growth: List<Level>?,  // the best two at rising rates, if the scenario has rates
}

pub type Refusal = no_traffic | cannot_survive(most: Size)

spec fn tenths_of_ms(span: Duration) -> Int { (span.micros() + 50) / 100 }

// The order of a plan, one question at a time.
spec fn Trial.beats(self, other: Trial) -> Bool {
  if @score.gave_up != other.score.gave_up { return @score.gave_up < other.score.gave_up }

  nothing = Summary { mean: 0ms, p95: 0ms }
  (a, b) = (@score.latency else nothing, other.score.latency else nothing)
  if tenths_of_ms(a.mean) != tenths_of_ms(b.mean) { return a.mean < b.mean }
  if tenths_of_ms(a.p95) != tenths_of_ms(b.p95) { return a.p95 < b.p95 }

  match (@setup.protocol, other.setup.protocol) {
    (:leader, :fast(_, _)) => true
    (:fast(_, _), :leader) => false
    _ if @setup.office != other.setup.office => @setup.office < other.setup.office
    (:fast(ours, _), :fast(theirs, _)) if ours.fast != theirs.fast => ours.fast < theirs.fast
    (:fast(_, :classic), :fast(_, :coordinated)) => true
    else => false
  }
}

// `survive` is how many voters may be down. By default, it's the most that a majority survives.
pub fn make(scenario: Scenario, survive: Int?, samples: SampleSize, seed: Int) -> Plan {
  claim if succeeds {
    down = survive else (scenario.voters.size - 1) / 2
    every setup: Setup {
      result.trials.count(trial => trial.setup == setup)
        == Int(setups.is_allowed(scenario, down, setup))
    }
  }

  claim if succeeds { result.trials.sorted((a, b) => a.beats(b)) }
  claim if succeeds {
    result.trials.has(result.best_fast)
      and result.best_fast.setup.protocol is :fast(_, _)
      and result.trials.has(result.best_leader)
      and result.best_leader.setup.protocol is :leader
      and every trial in result.trials {
        not trial.beats(
          if trial.setup.protocol is :leader { result.best_leader } else { result.best_fast }
        )
      }
  }

  claim if succeeds and result.verdict is some(verdict) {
    verdict.respects(result.best_fast.score.gave_up, result.best_leader.score.gave_up)
  }

  // Nobody is offered a setup that couldn't recover with that many voters down.
  claim if succeeds and survive is some(down) {
    every trial in result.trials {
      needed = if trial.setup.protocol is :fast(quorums, _) {
        quorums.classic
      } else {
        scenario.voters.size / 2 + 1
      }

      needed + down <= scenario.voters.size
    }
  }

  claim fails
    == ((scenario.rates.is_empty() and scenario.proposals.is_empty())
      or 2 * (survive else 0) >= scenario.voters.size)

  most = Quorums.usual(scenario.voters.size).survives()
  down = survive else most
  if down > most { fail Refusal.cannot_survive(most) }

  busy = choose_traffic(scenario, samples, seed)
  var trials = setups.allowed(scenario, down).map(setup => {
    Trial { setup, score: latency.score(play(busy.scenario, setup, busy.rng).outcomes) }
  })

  trials.sort_by(trial => rank(trial))
  best_fast = trials.first_where(trial => trial.setup.protocol is :fast(_, _))
    else panic("the scenario's own office allows the usual quorums")
  best_leader = trials.first_where(trial => trial.setup.protocol is :leader)
    else panic("the scenario's own office allows a leader")

  var growth: List<Level>? = none
  if not scenario.rates.is_empty() and best_fast.setup.protocol is :fast(_, mode) {
    fast = best_fast.setup.apply_to(scenario)
    growth = contention.sweep(fast, mode, best_leader.setup.office, samples, seed)
  }

  offices = List.filled_by(scenario.offices.size, office => office)
  Plan {
    proposals: busy.scenario.proposals.size,
    trials,
    left_out: offices.filter(office => setups.is_left_out(scenario, office)),
    later_outages: count_later_outages(busy.scenario),
    best_fast,
    best_leader,
    verdict: latency.judge(best_fast.score, best_leader.score),
    growth,
  }
}

// Rates take the place of the schedule.
fn choose_traffic(scenario: Scenario, samples: SampleSize, seed: Int) -> Traffic {
  if scenario.total_rate() is some(rate) { return traffic.at_rate(scenario, rate, samples, seed) }
  if scenario.proposals.is_empty() { fail Refusal.no_traffic }
  traffic.as_scheduled(scenario, seed)
}

// The user chose where a schedule ends, but can't see where random traffic does.
fn count_later_outages(busy: Scenario) -> Int {
  claim result
    == if busy.rates.is_empty() {
      0
    } else {
      busy.outages.count(outage => busy.proposals.all(proposal => proposal.at < outage.from))
    }

  if busy.rates.is_empty() { return 0 }
  last = busy.proposals.max_by(proposal => proposal.at) else panic("a plan has traffic")
  busy.outages.count(outage => outage.from > last.at)
}

fn play(scenario: Scenario, setup: Setup, take rng: random.Rng) -> Run {
  rewritten = setup.apply_to(scenario)
  match setup.protocol {
    :leader => leader_run.run(rewritten, rng)
    :fast(_, mode) => fast_run.run(rewritten, mode, rng)
  }
}

// Lower is better. A setup that won nothing has no times, and only ties with others that have none.
fn rank(trial: Trial) -> (Int, Duration, Duration, Bool, OfficeId, Int, Bool) {
  (gave_up, office) = (trial.score.gave_up, trial.setup.office)
  (mean, p95) =
    trial.score.latency.map(won => (rounded(won.mean), rounded(won.p95))) else (0ms, 0ms)
  match trial.setup.protocol {
    :leader => (gave_up, mean, p95, false, office, 0, false)
    :fast(quorums, mode) => (gave_up, mean, p95, true, office, quorums.fast, mode == :coordinated)
  }
}
