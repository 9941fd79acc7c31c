// Tries a scenario's network on schedules of rising contention, in place of its own.
import ./coordinator { RecoveryMode }
import ./fast_run
import ./latency { Comparison }
import ./leader_run
import ./scenario { OfficeId, Scenario }
import ./setups { Setup }
import ./traffic { SampleSize }

// A round trip can take no time at all, so the rising rates count it as at least this. Five
// proposals in each is then 100,000 per second, which is also the most that a `rate` line can give.
const shortest_round_trip = 50us

pub data Level {
  mean_gap: Duration,  // between one proposal and the next
  slots: Size,
  split_slots: Int,
  recovered_slots: Int,
  latency: Comparison?,
}

// Every level has the same clients in the same order, so only the pace differs between them.
// The leader needn't be in the coordinator's office, but can't be in one that's left out of a plan.
pub fn sweep(
  scenario: Scenario,
  mode: RecoveryMode,
  leader_office: OfficeId,
  samples: SampleSize,
  seed: Int,
) -> List<Level> {
  // The outages were timed for the scenario's own schedule, so they're dropped along with it.
  network = Scenario { ..scenario, proposals: [], outages: [] }
  mean_gaps(scenario.traffic_round_trip()).map(mean_gap => {
    busy = traffic.with_mean_gap(network, mean_gap, samples, seed)
    led = Setup { office: leader_office, protocol: :leader }.apply_to(busy.scenario)
    fast = fast_run.run(busy.scenario, mode, busy.rng)
    leader = leader_run.run(led, busy.rng)
    Level {
      mean_gap,
      slots: fast.slots.size,
      split_slots: fast.slots.count(record => record.state.is_split()),
      recovered_slots: fast.slots.count(record => not record.recovery.is_empty()),
      latency: latency.compare(fast.outcomes, leader.outcomes),
    }
  })
}

// Round numbers from 100 round trips, where proposals seldom meet, down to a fifth of one.
fn mean_gaps(round_trip: Duration) -> List<Duration> {
  // No rate is under one in 100 round trips, or over 100,000 per second. The limits are written
  // out, so that a change to the constant can't move them.
  claim every gap in result { 10us <= gap <= max(round_trip, 50us) * 100 }

  scale = max(round_trip, shortest_round_trip)
  var gaps = List<Duration>(), power = 1us
  while power <= scale * 100 {
    gaps.extend([power, power * 2, power * 5])
    power = power * 10
  }

  gaps.filter(gap => scale / 5 <= gap <= scale * 100).reversed()
}
