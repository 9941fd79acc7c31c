// How one proposal fares by itself, on a network with no jitter, loss or outage.
import random
import ./coordinator { RecoveryMode }
import ./fast_run
import ./leader_run
import ./outcome { Outcome }
import ./scenario { Proposal, Scenario }

// Returns a pair for each client: without a leader, and then with one.
pub fn outcomes(scenario: Scenario, mode: RecoveryMode) -> List<(Outcome, Outcome)> {
  var quiet = Scenario {
    ..scenario,
    jitter: 0ms,
    loss: 0.0,
    outages: [],
    given_timeout: scenario.waits().timeout,  // The default would shrink without the jitter.
    proposals: [],
  }

  rng = random.new(0)  // Nothing is left to chance, so any seed will do.
  List.filled_by(scenario.clients.size, client => {
    quiet.proposals = [Proposal { at: 0ms, client, text: "" }]
    (fast_run.run(quiet, mode, rng).outcomes[0], leader_run.run(quiet, rng).outcomes[0])
  })
}
