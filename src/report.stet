// Runs a scenario and lays out the results.
import ./contention
import ./coordinator { RecoveryMode }
import ./fast_run
import ./latency_report
import ./leader_run
import ./lone
import ./scenario { Scenario }
import ./slot_report
import ./traffic { SampleSize }
import ./wording { time }

pub data Settings { recovery: RecoveryMode, seed: Int, samples: SampleSize, shows_slots: Bool }

pub fn write(scenario: Scenario, settings: Settings) -> Text {
  var sections: List<Text> = [setup(scenario, settings.recovery)]
  own = traffic.as_scheduled(scenario, settings.seed)
  fast = fast_run.run(own.scenario, settings.recovery, own.rng)
  if settings.shows_slots {
    for id, record in fast.slots { sections.push(slot_report.describe(scenario, id, record)) }
  }

  if not scenario.proposals.is_empty() {
    leader = leader_run.run(own.scenario, own.rng)
    sections.push(latency_report.schedule(scenario, fast.outcomes, leader.outcomes))
  }

  sections.push(latency_report.no_contention(scenario, lone.outcomes(scenario, settings.recovery)))
  levels = contention.sweep(
    scenario, settings.recovery, scenario.coordinator, settings.samples, settings.seed,
  )
  sections.push(latency_report.rising_contention(levels, settings.samples))
  sections.join("\n")
}

fn setup(scenario: Scenario, recovery: RecoveryMode) -> Text {
  quorums = scenario.quorums
  voters = quorums.voters.with_noun("voter", "voters")
  """
    With {voters}, a fast quorum is {quorums.fast} and a classic quorum is {quorums.classic}.
    The coordinator is in {scenario.offices[scenario.coordinator]}, and uses {recovery.name} recovery.
    Clients time out after {time(scenario.waits().timeout)}.

    """
}
